// Takes a molecule as SMILES, which is also the way to enter one from the keyboard.
import widgets/dialog
import ../bench { Side }
import ../chemistry/smiles
import ../drawing/drawing { Drawing }
import ../drawing/layout

pub view SmilesDialog(side: Side, on.draw: Drawing, on.close) {
  var text = ""
  var complaint: Text? = none

  fn submit() {
    molecule = smiles.read(@text) catch problem {
      @complaint = problem.why
      return
    }

    on.draw(layout.draw(molecule))
  }

  <dialog.Dialog aria-label="SMILES for the {side.noun}" on.close={on.close()}>
    <form on.submit={submit()}>
      <h2>"Draw the {side.noun}'s molecule from SMILES"</h2>
      <label>
        "SMILES"
        <input
          autofocus
          autocomplete="off"
          autocapitalize="off"
          spellcheck="false"
          placeholder="c1ccccc1N=Nc1ccc(N)cc1"
          aria-invalid={@complaint is not none}
          value={edit @text}
          on.input={@complaint = none}
        />
        <small>
          "This replaces what's on the sheet. Marks for 3D form (@, / and \\) are ignored."
        </small>
      </label>
      if @complaint is some(why) { <p class="alert danger" role="alert">{why}</p> }
      <footer>
        <button type="button" on.click={on.close()}>"Cancel"</button>
        <button class="primary">"Draw it"</button>
      </footer>
    </form>
  </dialog.Dialog>
}
