// Why the search misses no alternation: each is one of the plans that its first draft allows.
part of alternation

spec fn left_unlike(redrawn: Redrawing, overlay: Overlay) -> List<Span> {
  overlay.spans.filter(span => stays_unlike(redrawn, overlay, span))
}

spec fn stays_unlike(redrawn: Redrawing, overlay: Overlay, span: Span) -> Bool {
  overlay.places.get(span.from) is some(from)
    and overlay.places.get(span.to) is some(to)
    and redrawn.differs_at((from, to))
}

spec fn leaves_at_most(redrawn: Redrawing, overlay: Overlay, unlike: [Span]) -> Bool {
  redrawn.alternates(overlay.matching)
    and every span in overlay.spans { unlike.has(span) or not stays_unlike(redrawn, overlay, span) }
}

spec fn atom_at(overlay: Overlay, at: Size, on_left: Bool) -> Size? {
  place = try overlay.places.get(at)
  if on_left { place.left } else { place.right }
}

spec fn shift_by(redrawn: Redrawing, overlay: Overlay, span: Span) -> Shift {
  Shift {
    left: order_change(
      overlay.matching.left,
      redrawn.left,
      atom_at(overlay, span.from, true),
      atom_at(overlay, span.to, true),
    ),
    right: order_change(
      overlay.matching.right,
      redrawn.right,
      atom_at(overlay, span.from, false),
      atom_at(overlay, span.to, false),
    ),
  }
}

spec fn plan_of(redrawn: Redrawing, overlay: Overlay) -> Plan {
  opaque

  claim every span in overlay.spans { shift_in(result, span) == shift_by(redrawn, overlay, span) }

  overlay.spans.map(span => (span, shift_by(redrawn, overlay, span)))
}

spec fn misses_no_shift(choice: Choice, overlay: Overlay, may_differ: Bool) -> Bool {
  every redrawn: Redrawing {
    if redrawn.alternates(overlay.matching)
        and (may_differ or not stays_unlike(redrawn, overlay, choice.span)) {
      choice.shifts.has(shift_by(redrawn, overlay, choice.span))
    }
  }
}

// An alternation that leaves as many spans unlike as some, and no others, leaves all of those.
proof fn fewest_are_all(redrawn: Redrawing, overlay: Overlay, fewest: [Span]) {
  require leaves_at_most(redrawn, overlay, fewest)
    and left_unlike(redrawn, overlay).size >= fewest.size
  claim every span in fewest { left_unlike(redrawn, overlay).has(span) }

  pigeonhole(left_unlike(redrawn, overlay), span => span, fewest)
}

proof fn is_a_plan(redrawn: Redrawing, overlay: Overlay, may_differ: [Span], start: Draft) {
  require leaves_at_most(redrawn, overlay, may_differ)
  require start.choices.size == overlay.spans.size and every at, choice in start.choices {
    choice.span == overlay.spans[at]
      and misses_no_shift(choice, overlay, may_differ.has(choice.span))
  }

  require start.surpluses.size == overlay.places.size and start.surpluses.all(it => it == Shift {})

  spec plan = plan_of(redrawn, overlay)
  claim start.allows(plan) and start.cost(plan) == left_unlike(redrawn, overlay).size

  prove every at in 0..overlay.places.size { start.is_balanced(plan, at) } by {
    gains_cancel(redrawn, overlay, start.choices, at, true)
    gains_cancel(redrawn, overlay, start.choices, at, false)
  }

  prove every span in overlay.spans {
    is_left_unlike(plan, span) == stays_unlike(redrawn, overlay, span)
  } by {
    judged_alike(redrawn, overlay, span)
  }

  costs_alike(redrawn, overlay, plan, start.choices, overlay.spans)
}

proof fn costs_alike(
  redrawn: Redrawing,
  overlay: Overlay,
  plan: Plan,
  choices: [Choice],
  spans: [Span],
) {
  require choices.size == spans.size and every at, span in spans {
    is_left_unlike(plan, choices[at].span) == stays_unlike(redrawn, overlay, span)
  }

  claim choices.count(choice => is_left_unlike(plan, choice.span))
    == spans.filter(span => stays_unlike(redrawn, overlay, span)).size

  if spans.size > 0 {
    costs_alike(redrawn, overlay, plan, choices[..spans.size - 1], spans[..spans.size - 1])
  }
}

proof fn judged_alike(redrawn: Redrawing, overlay: Overlay, span: Span) {
  require redrawn.alternates(overlay.matching) and overlay.spans.has(span)

  spec shift = shift_by(redrawn, overlay, span)
  claim stays_unlike(redrawn, overlay, span)
    == (span.is_shared() and span.left_order + shift.left != span.right_order + shift.right)

  redrawing.links_stay(overlay.matching.left, redrawn.left)
  redrawing.links_stay(overlay.matching.right, redrawn.right)
}

// A change to the bond that leads to a neighbor.
spec data Term { neighbor: Size?, change: Int }

spec fn are_among(terms: [Term], others: [Term]) -> Bool {
  every at, term in terms {
    term.change == 0
      or (any other in others { other == term } and every earlier in terms[..at] {
        earlier.change == 0 or earlier.neighbor != term.neighbor
      })
  }
}

proof fn same_terms_add_up_alike(ours: [Term], theirs: [Term]) {
  require are_among(ours, theirs) and are_among(theirs, ours)
  claim ours.sum(term => term.change) == theirs.sum(term => term.change)

  last = ours.last() else return
  if last.change != 0 and theirs.find_where(term => term == last) is some(at) {
    same_terms_add_up_alike(ours[..ours.size - 1], theirs.without(at))
  } else {
    same_terms_add_up_alike(ours[..ours.size - 1], theirs)
  }
}

spec fn span_term(
  drawn: Molecule,
  other: Molecule,
  overlay: Overlay,
  span: Span,
  at: Size,
  on_left: Bool,
) -> Term {
  neighbor = atom_at(overlay, if span.from == at { span.to } else { span.from }, on_left)
  Term {
    neighbor,
    change: if span.touches(at) {
      order_change(drawn, other, atom_at(overlay, at, on_left), neighbor)
    } else {
      0
    },
  }
}

spec fn bond_term(drawn: Molecule, other: Molecule, bond: Bond, atom: Size) -> Term {
  Term { neighbor: bond.other_end(atom), change: change_at(drawn, other, bond, atom) }
}

// The spans at a place are its atom's bonds, so what an alternation does to them cancels too.
proof fn gains_cancel(
  redrawn: Redrawing,
  overlay: Overlay,
  choices: [Choice],
  at: Size,
  on_left: Bool,
) {
  require redrawn.alternates(overlay.matching) and at < overlay.places.size
  require choices.size == overlay.spans.size
    and every index, choice in choices { choice.span == overlay.spans[index] }
  claim gains(plan_of(redrawn, overlay), choices, at, on_left) == 0

  drawn = if on_left { overlay.matching.left } else { overlay.matching.right }
  other = if on_left { redrawn.left } else { redrawn.right }
  plan = plan_of(redrawn, overlay)
  prove every span in overlay.spans {
    gain(plan, span, at, on_left) == span_term(drawn, other, overlay, span, at, on_left).change
  }

  of_spans = overlay.spans.map(span => span_term(drawn, other, overlay, span, at, on_left))
  prove every n in 0..=choices.size {
    gains(plan, choices[..n], at, on_left) == of_spans[..n].sum(term => term.change)
  }

  atom = atom_at(overlay, at, on_left) else {
    prove every term in of_spans { term.change == 0 }
    return
  }

  of_bonds = drawn.bonds.map(bond => bond_term(drawn, other, bond, atom))
  spans_are_bonds(drawn, other, overlay, at, atom, on_left)
  bonds_are_spans(drawn, other, overlay, at, atom, on_left)
  same_terms_add_up_alike(of_spans, of_bonds)
  redrawing.changes_cancel(drawn, other, atom)
  prove of_bonds.sum(term => term.change)
    == drawn.bonds.sum(bond => change_at(drawn, other, bond, atom))
  prove gains(plan, choices, at, on_left) == of_spans.sum(term => term.change)
}

proof fn spans_are_bonds(
  drawn: Molecule,
  other: Molecule,
  overlay: Overlay,
  at: Size,
  atom: Size,
  on_left: Bool,
) {
  require drawn == if on_left { overlay.matching.left } else { overlay.matching.right }
  require is_alternation(drawn, other) and atom_at(overlay, at, on_left) == atom
  claim are_among(
    overlay.spans.map(span => span_term(drawn, other, overlay, span, at, on_left)),
    drawn.bonds.map(bond => bond_term(drawn, other, bond, atom)),
  )

  prove every span in overlay.spans {
    term = span_term(drawn, other, overlay, span, at, on_left)
    term.change == 0
      or (term.neighbor is not none
        and any bond in drawn.bonds { bond_term(drawn, other, bond, atom) == term })
  } by {
    redrawing.only_rings_change(
      drawn,
      other,
      atom,
      span_term(drawn, other, overlay, span, at, on_left).neighbor,
    )
  }
}

proof fn bonds_are_spans(
  drawn: Molecule,
  other: Molecule,
  overlay: Overlay,
  at: Size,
  atom: Size,
  on_left: Bool,
) {
  require drawn == if on_left { overlay.matching.left } else { overlay.matching.right }
  require is_alternation(drawn, other) and atom_at(overlay, at, on_left) == atom
  claim are_among(
    drawn.bonds.map(bond => bond_term(drawn, other, bond, atom)),
    overlay.spans.map(span => span_term(drawn, other, overlay, span, at, on_left)),
  )

  prove every bond in drawn.bonds {
    term = bond_term(drawn, other, bond, atom)
    term.change == 0
      or any span in overlay.spans { span_term(drawn, other, overlay, span, at, on_left) == term }
  } by {
    bond_is_a_span(drawn, other, overlay, at, atom, on_left, bond)
  }
}

proof fn bond_is_a_span(
  drawn: Molecule,
  other: Molecule,
  overlay: Overlay,
  at: Size,
  atom: Size,
  on_left: Bool,
  bond: Bond,
) {
  require drawn == if on_left { overlay.matching.left } else { overlay.matching.right }
  require is_alternation(drawn, other)
    and atom_at(overlay, at, on_left) == atom
    and drawn.bonds.has(bond)

  spec term = bond_term(drawn, other, bond, atom)
  claim term.change == 0
    or any span in overlay.spans { span_term(drawn, other, overlay, span, at, on_left) == term }

  if term.change == 0 { return }
  redrawing.only_rings_change(drawn, other, bond.from, bond.to)
  neighbor = bond.other_end(atom)
  there = place_of(overlay, neighbor, on_left)
  span = span_at(overlay.matching, min(at, there), max(at, there))
  prove overlay.spans.has(span)
}

spec fn place_of(overlay: Overlay, atom: Size, on_left: Bool) -> Size {
  require atom
    < if on_left { overlay.matching.left.atoms.size } else { overlay.matching.right.atoms.size }
  claim result < overlay.places.size and atom_at(overlay, result, on_left) == atom

  if on_left {
    atom
  } else {
    Size(overlay.matching.places.find_where(place => place.right == atom) else 0)
  }
}
