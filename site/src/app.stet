// A page that matches two drawings of dye molecules atom by atom.
import extra/zoomable { Zoom }
import widgets/dialog
import widgets/tabs
import widgets/toasts
import widgets/tooltips
import ./bench { Side }
import ./ui/commands
import ./ui/display
import ./ui/entry { EntryCard }
import ./ui/lists { Lists }
import ./ui/logbook { Logbook }
import ./ui/masthead { Masthead }
import ./ui/matched { MatchedSheet }
import ./ui/matches { Matches }
import ./ui/palette
import ./ui/report { Report }
import ./ui/sketcher { SketchSheet }
import ./ui/toolbar { Toolbar }
import ./ui/workbench

view Page() {
  <main on.keydown={commands.press(event)}>
    <Masthead/>
    <Toolbar/>
    <tabs.Panel id="mode"><Sheets key={display.openings}/></tabs.Panel>
    <Report/>
    <Lists><Matches/></Lists>
    <Logbook/>
    <dialog.ConfirmDialog/>
    <toasts.ToastList/>
    <tooltips.Tooltips/>
  </main>
}

view Sheets() {
  var close_up = Zoom()

  <div class="sheets">
    for side in Side.all {
      <EntryCard side={side}>
        if display.mode == :compare and workbench.account is some(account) {
          <MatchedSheet side={side} account={account} close_up={edit @close_up}/>
        } else {
          <SketchSheet side={side}/>
        }
      </EntryCard>
    }
  </div>
  if display.mode == :sketch {
    <p class="instructions muted">{palette.instructions(palette.tool)}</p>
  }
}
