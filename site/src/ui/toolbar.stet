// The controls above the sheets.
import icons { Icon }
import ./workbench

pub view UndoButtons() {
  <div class="undo">
    <button
      class="ghost icon"
      aria-label="Undo"
      data-tip="Undo"
      disabled={not workbench.can_undo}
      on.click={workbench.undo()}
    >
      <Icon name={icons.undo_2}/>
    </button>
    <button
      class="ghost icon"
      aria-label="Redo"
      data-tip="Redo"
      disabled={not workbench.can_redo}
      on.click={workbench.redo()}
    >
      <Icon name={icons.redo_2}/>
    </button>
  </div>
}
