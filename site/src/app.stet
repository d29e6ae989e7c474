// A page that matches two drawings of dye molecules atom by atom.
import ./bench { Side }
import ./ui/entry { EntryCard }
import ./ui/masthead { Masthead }
import ./ui/matched { MatchedSheet }
import ./ui/report { Report }
import ./ui/workbench

view Page() {
  <main>
    <Masthead/>
    <div class="sheets" key={workbench.openings}>
      for side in Side.all {
        <EntryCard side={side}>
          if workbench.account is some(account) { <MatchedSheet side={side} account={account}/> }
        </EntryCard>
      }
    </div>
    <Report/>
  </main>
}
