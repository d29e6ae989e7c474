// A page that matches two drawings of dye molecules atom by atom.
import widgets/toasts
import widgets/tooltips
import ./bench { Side }
import ./ui/commands
import ./ui/pins { PinBar }
import ./ui/toolbar { UndoButtons }
import ./ui/entry { EntryCard }
import ./ui/masthead { Masthead }
import ./ui/matched { MatchedSheet }
import ./ui/report { Report }
import ./ui/workbench

view Page() {
  <main on.keydown={commands.press(event)}>
    <Masthead/>
    <div class="toolbar">
      if workbench.comparison is some(comparison) and workbench.account is some(account) {
        <PinBar comparison={comparison} account={account}/>
      }
      <UndoButtons/>
    </div>
    <div class="sheets" key={workbench.openings}>
      for side in Side.all {
        <EntryCard side={side}>
          if workbench.account is some(account) { <MatchedSheet side={side} account={account}/> }
        </EntryCard>
      }
    </div>
    <Report/>
    <toasts.ToastList/>
    <tooltips.Tooltips/>
  </main>
}
