// The page's title, and the ways to put a pair on the bench.
import icons { Icon }
import ../bench { Bench }
import ../examples { Example }
import ./workbench

pub view Masthead() {
  <header id="top">
    <hgroup>
      <h1>"Two Molecules Compared"</h1>
      <p>"Is it another dye, or only another drawing?"</p>
    </hgroup>
    <button on.click={workbench.open(Bench {})}><Icon name={icons.plus}/>"New pair"</button>
    <nav aria-label="Examples">
      <span class="muted">"Try"</span>
      for example in Example.all {
        <button class="ghost small" on.click={workbench.open(example.bench())}>
          <span class="swatch" style.background-color={example.color}></span>
          {example.label}
        </button>
      }
      <button class="link" on.click={Window.scroll_into_view("lists")}>"Match whole lists"</button>
    </nav>
  </header>
}
