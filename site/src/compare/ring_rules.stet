// The rules on alternated rings, as they're proved of every account that's shown.
import ./account { Account, Description, is_named }
import ./alternation { can_be_reconciled, leaves_none_out, reconciles }
import ./matching { Ends }
import ./overlay { Overlay, Span, span_at }
import ./redrawing { Redrawing }
import ./shifts { name_each_difference }

part proofs/ring_rules

pub spec fn keeps_the_ring_rules(account: Account) -> Bool {
  opaque
  names_each_difference_once(account)
    and passes_nothing_off(account)
    and reports_nothing_needlessly(account)
}

// The bonds that are drawn differently, and no others, are named as alternated or as something
// else.
spec fn names_each_difference_once(account: Account) -> Bool {
  as_drawn = Redrawing { left: account.matching.left, right: account.matching.right }
  every to, later in account.matching.places {
    every from, earlier in account.matching.places {
      ends = (earlier, later)
      (alternated, real) = (account.names(ends, true), account.names(ends, false))
      not (alternated and real)
        and (alternated or real) == (from < to and as_drawn.differs_at(ends))
    }
  }
}

// A change of bond order that no alternation removes is never passed off as alternation.
spec fn passes_nothing_off(account: Account) -> Bool {
  any redrawn: Redrawing { leaves_only_the_real(redrawn, account) }
}

// A difference that alternating would remove is never reported as a real one. No alternation takes
// one of those bonds away without making another differ.
spec fn reports_nothing_needlessly(account: Account) -> Bool {
  every redrawn: Redrawing {
    if leaves_only_the_real(redrawn, account) { leaves_all_the_real(redrawn, account) }
  }
}

spec fn leaves_all_the_real(redrawn: Redrawing, account: Account) -> Bool {
  every later in account.matching.places {
    every earlier in account.matching.places {
      if account.names((earlier, later), false) { redrawn.differs_at((earlier, later)) }
    }
  }
}

// Whether an alternation makes every matched bond agree, apart from those named on other lines.
spec fn leaves_only_the_real(redrawn: Redrawing, account: Account) -> Bool {
  redrawn.alternates(account.matching) and every to, later in account.matching.places {
    every from, earlier in account.matching.places {
      if from < to and redrawn.differs_at((earlier, later)) {
        account.names((earlier, later), false)
      }
    }
  }
}
