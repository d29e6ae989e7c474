// The verdict, with what it rests on and what it leaves out.
import ../compare/account { Account }
import ../compare/comparison { Comparison }
import ../words/sentences
import ./caveat { Caveat }
import ./decision { DecisionForm }
import ./display
import ./ledger { Ledger }
import ./workbench

pub view Report() {
  <section class="report sheet" aria-label="Comparison">
    if workbench.comparison is some(comparison) and workbench.account is some(account) {
      <VerdictCard comparison={comparison} account={account}/>
      <div class="account">
        <Ledger account={account}/>
        if display.mode == :sketch {
          <button class="primary" on.click={display.show(:compare)}>
            "Show this on the drawings"
          </button>
        }
      </div>
      <DecisionForm comparison={comparison}/>
    } else {
      <div class="verdict" role="status">
        <h2>"Nothing to compare yet"</h2>
        <p>"Sketch a molecule on each sheet, or try one of the examples above."</p>
      </div>
    }
  </section>
}

view VerdictCard(comparison: Comparison, account: Account) {
  <div class="verdict is-{comparison.verdict.name}" role="status">
    <h2>{comparison.verdict.title}</h2>
    <p class="reason">{sentences.reason(comparison.verdict, account.matching)}</p>
    <Caveat/>
    for caution in sentences.cautions(comparison, account) {
      <p class="alert warning">{caution}</p>
    }
  </div>
}
