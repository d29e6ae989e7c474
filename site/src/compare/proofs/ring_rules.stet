// Carries what's proved of an overlay's spans over to the bonds that an account's lines name.
part of ring_rules

// Whether the account names just the spans that differ, and calls just some of them alternated.
spec fn names_by_span(account: Account, overlay: Overlay, alternated: [Span]) -> Bool {
  account.matching == overlay.matching and every to in 0..overlay.places.size {
    every from in 0..overlay.places.size { names_span(account, overlay, alternated, from, to) }
  }
}

spec fn names_span(
  account: Account,
  overlay: Overlay,
  alternated: [Span],
  from: Size,
  to: Size,
) -> Bool {
  span = span_at(overlay.matching, from, to)
  ends = (overlay.places[from], overlay.places[to])
  account.names(ends, true) == (from < to and span.differs() and alternated.has(span))
    and account.names(ends, false) == (from < to and span.differs() and not alternated.has(span))
}

proof fn named_by_span(
  descriptions: [Description],
  overlay: Overlay,
  alternated: [Span],
  from: Size,
  to: Size,
  as_alternated: Bool,
) {
  require name_each_difference(descriptions, overlay, alternated)
  require from < overlay.places.size and to < overlay.places.size

  spec span = span_at(overlay.matching, from, to)
  claim is_named(descriptions, (overlay.places[from], overlay.places[to]), as_alternated)
    == (from < to and span.differs() and alternated.has(span) == as_alternated)

  prove every at, place in overlay.places {
    (place == overlay.places[from]) == (at == from) and (place == overlay.places[to]) == (at == to)
  }
}

pub proof fn rules_follow(
  account: Account,
  descriptions: [Description],
  overlay: Overlay,
  alternated: [Span],
) {
  require account.matching == overlay.matching
  require every ends: Ends {
    every as_alternated: Bool {
      account.names(ends, as_alternated) == is_named(descriptions, ends, as_alternated)
    }
  }

  require name_each_difference(descriptions, overlay, alternated)
  require can_be_reconciled(overlay, alternated) and leaves_none_out(overlay, alternated)
  claim keeps_the_ring_rules(account)

  prove every to in 0..overlay.places.size {
    every from in 0..overlay.places.size { names_span(account, overlay, alternated, from, to) }
  } by {
    named_by_span(descriptions, overlay, alternated, from, to, true)
    named_by_span(descriptions, overlay, alternated, from, to, false)
  }

  each_is_named_once(account, overlay, alternated)
  prove every redrawn: Redrawing {
    if reconciles(redrawn, overlay, alternated) { leaves_only_the_real(redrawn, account) }
  } by {
    reconciling_leaves_the_real(redrawn, account, overlay, alternated)
  }

  prove every redrawn: Redrawing {
    if leaves_only_the_real(redrawn, account) { leaves_all_the_real(redrawn, account) }
  } by {
    the_real_cannot_go(redrawn, account, overlay, alternated)
  }
}

proof fn the_real_cannot_go(
  redrawn: Redrawing,
  account: Account,
  overlay: Overlay,
  alternated: [Span],
) {
  require names_by_span(account, overlay, alternated) and leaves_none_out(overlay, alternated)
  require leaves_only_the_real(redrawn, account)
  claim leaves_all_the_real(redrawn, account)

  prove every span in overlay.spans { names_span(account, overlay, alternated, span.from, span.to) }
  prove reconciles(redrawn, overlay, alternated)
  prove every to, later in account.matching.places {
    every from, earlier in account.matching.places {
      if account.names((earlier, later), false) { redrawn.differs_at((earlier, later)) }
    }
  } by {
    prove overlay.spans.has(span_at(overlay.matching, from, to))
  }
}

proof fn each_is_named_once(account: Account, overlay: Overlay, alternated: [Span]) {
  require names_by_span(account, overlay, alternated)
  claim names_each_difference_once(account)
}

proof fn reconciling_leaves_the_real(
  redrawn: Redrawing,
  account: Account,
  overlay: Overlay,
  alternated: [Span],
) {
  require names_by_span(account, overlay, alternated) and reconciles(redrawn, overlay, alternated)
  claim leaves_only_the_real(redrawn, account)

  prove every to, later in account.matching.places {
    every from, earlier in account.matching.places {
      if from < to and redrawn.differs_at((earlier, later)) {
        account.names((earlier, later), false)
      }
    }
  } by {
    differs_only_at_spans(redrawn, overlay, from, to)
  }
}

proof fn differs_only_at_spans(redrawn: Redrawing, overlay: Overlay, from: Size, to: Size) {
  require redrawn.alternates(overlay.matching) and from < to < overlay.places.size
  require redrawn.differs_at((overlay.places[from], overlay.places[to]))
  claim overlay.spans.has(span_at(overlay.matching, from, to))

  redrawing.links_stay(overlay.matching.left, redrawn.left)
}
