// The word on 3D form, which goes beside every verdict and above the table of whole lists.
import icons { Icon }
import ../words/sentences

pub view Caveat() {
  <p class="caveat muted"><Icon name={icons.box}/>{sentences.form_unchecked}</p>
}
