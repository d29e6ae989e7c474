// The controls above the sheets.
import icons { Icon }
import widgets/tabs
import ./display { Mode }
import ./palette { Palette }
import ./pins { PinBar }
import ./steps
import ./workbench

pub view Toolbar() {
  <div class="toolbar">
    <tabs.Tabs
      id="mode"
      aria-label="Mode"
      items={Mode.all}
      selected={display.mode}
      disabled={if workbench.comparison is none { [Int(Mode.compare)].list() } else { [] }}
      on.select={display.show(value)}
    >
      view label(mode) {
        <Icon name={if mode == :sketch { icons.pencil } else { icons.scan_search }}/>
        {mode.label}
      }
    </tabs.Tabs>
    <div class="controls">
      if display.mode == :sketch {
        <Palette/>
      } else if workbench.comparison is some(comparison) and workbench.account is some(account) {
        <PinBar comparison={comparison} account={account}/>
      }
    </div>
    <UndoButtons/>
  </div>
}

view UndoButtons() {
  <div class="undo">
    <button
      class="ghost icon"
      aria-label="Undo"
      data-tip="Undo"
      disabled={not steps.can_undo}
      on.click={steps.undo()}
    >
      <Icon name={icons.undo_2}/>
    </button>
    <button
      class="ghost icon"
      aria-label="Redo"
      data-tip="Redo"
      disabled={not steps.can_redo}
      on.click={steps.redo()}
    >
      <Icon name={icons.redo_2}/>
    </button>
  </div>
}
