// Finds which differences in bond order go away when double bonds are shifted round rings. That may
// take a shift in each drawing, and through atoms that have no partner, so the two drawings are
// searched together.
import ../chemistry/molecule { Bond, Molecule }
import ./draft { Choice, Draft, Outcome, Plan, Shift, gain, gains, is_left_unlike, shift_in }
import ./overlay { Overlay, Span, span_at }
import ./redrawing { Redrawing, change_at, is_alternation, order_change }
import ./skeleton { Node, describes }

part proofs/alternation

// The matched bonds that are drawn differently, but agree once the drawings are alternated. Bonds
// that are drawn alike stay alike, since a difference that has only gone elsewhere isn't removed.
pub fn reconciled(overlay: Overlay) -> List<Span> {
  claim every span in result { overlay.spans.has(span) and span.differs() }
  claim can_be_reconciled(overlay, result) and leaves_none_out(overlay, result)

  best = best_outcome(overlay)
  alternated = overlay.spans.filter(span => span.differs() and not best.unlike.has(span))
  prove leaves_none_out(overlay, alternated)
  if not bears_out(shifted(overlay, best.shifts), overlay, alternated) {
    panic("the search only finds alternations")
  }

  alternated
}

// Whether an alternation makes some spans agree, and leaves alike those that are drawn alike.
pub spec fn reconciles(redrawn: Redrawing, overlay: Overlay, spans: [Span]) -> Bool {
  redrawn.alternates(overlay.matching) and every span in overlay.spans {
    if spans.has(span) or not span.differs() { not redrawn.differs_at(overlay.ends_of(span)) }
  }
}

pub spec fn can_be_reconciled(overlay: Overlay, spans: [Span]) -> Bool {
  opaque
  any redrawn: Redrawing { reconciles(redrawn, overlay, spans) }
}

// Whether no alternation that reconciles some spans reconciles any more.
pub spec fn leaves_none_out(overlay: Overlay, spans: [Span]) -> Bool {
  opaque
  every redrawn: Redrawing {
    if reconciles(redrawn, overlay, spans) {
      every span in overlay.spans {
        redrawn.differs_at(overlay.ends_of(span)) or spans.has(span) or not span.differs()
      }
    }
  }
}

// Checks the search's answer on the molecules themselves.
fn bears_out(redrawn: Redrawing, overlay: Overlay, alternated: [Span]) -> Bool {
  claim if result {
    reconciles(redrawn, overlay, alternated) and can_be_reconciled(overlay, alternated)
  }

  redrawing.is_allowed(overlay.matching.left, overlay.left, redrawn.left)
    and redrawing.is_allowed(overlay.matching.right, overlay.right, redrawn.right)
    and overlay.spans.all(span => {
      (span.differs() and not alternated.has(span)) or not redrawn.differs_at(overlay.ends_of(span))
    })
}

// A ring that agrees by itself is settled first, so that it's never traded for a longer stretch.
fn best_outcome(overlay: Overlay) -> Outcome {
  claim every redrawn: Redrawing {
    if leaves_at_most(redrawn, overlay, result.unlike) {
      every span in result.unlike { left_unlike(redrawn, overlay).has(span) }
    }
  }

  drawn = overlay.spans.filter(span => span.differs())
  var separate = Outcome {}
  for positions in overlay.clusters(drawn) {
    stretch = drawn.filter(span => positions.has(span.from))
    if stretch.is_empty() { continue }
    separate.absorb(fewest_unlike(overlay, stretch, [], 1) else Outcome { unlike: stretch })
  }

  in_doubt = copy separate.unlike
  best = fewest_unlike(overlay, overlay.spans, in_doubt, in_doubt.size) else separate
  real = in_doubt.filter(span => best.unlike.has(span))
  prove every redrawn: Redrawing {
    if leaves_at_most(redrawn, overlay, real) {
      every span in best.unlike { left_unlike(redrawn, overlay).has(span) }
    }
  } by {
    prove leaves_at_most(redrawn, overlay, in_doubt)
    fewest_are_all(redrawn, overlay, best.unlike)
  }

  Outcome { shifts: best.shifts, unlike: real }
}

fn shifted(overlay: Overlay, shifts: Plan) -> Redrawing {
  var left = copy overlay.matching.left, right = copy overlay.matching.right
  for (span, shift) in shifts {
    (from, to) = overlay.ends_of(span)
    if from.left is some(a) and to.left is some(b) and shift.left != 0 {
      left.set_bond(a, b, span.left_order + shift.left)
    }

    if from.right is some(a) and to.right is some(b) and shift.right != 0 {
      right.set_bond(a, b, span.right_order + shift.right)
    }
  }

  Redrawing { left, right }
}

// Shifts `spans` so as to leave the fewest of them unlike, and none but those that may differ. This
// is none if it can't leave fewer than `limit`.
fn fewest_unlike(overlay: Overlay, spans: [Span], may_differ: [Span], limit: Int) -> Outcome? {
  claim every redrawn: Redrawing {
    if spans == overlay.spans and leaves_at_most(redrawn, overlay, may_differ) {
      left_unlike(redrawn, overlay).size >= (result?.unlike.size else limit)
    }
  }

  if limit == 0 { return none }
  start = Draft {
    choices: spans.map(span => choice_for(overlay, span, may_differ.has(span))),
    surpluses: List.filled(overlay.places.size, Shift {}),
  }

  prove every redrawn: Redrawing {
    if spans == overlay.spans and leaves_at_most(redrawn, overlay, may_differ) {
      start.allows(plan_of(redrawn, overlay))
        and start.cost(plan_of(redrawn, overlay)) == left_unlike(redrawn, overlay).size
    }
  } by {
    is_a_plan(redrawn, overlay, may_differ, start)
  }

  start.finish(List.filled_by(overlay.places.size, Size), limit)
}

fn choice_for(overlay: Overlay, span: Span, may_differ: Bool) -> Choice {
  claim result.span == span
  claim if overlay.spans.has(span) { misses_no_shift(result, overlay, may_differ) }

  (from, to) = overlay.ends_of(span)
  lefts = order_changes(overlay.left, from.left, to.left)
  rights = order_changes(overlay.right, from.right, to.right)
  shifts = shifts_from(lefts, rights, span, may_differ)
  prove every redrawn: Redrawing {
    if overlay.spans.has(span) and redrawn.alternates(overlay.matching) {
      shift = shift_by(redrawn, overlay, span)
      lefts.has(shift.left)
        and rights.has(shift.right)
        and shift.leaves_unlike(span) == stays_unlike(redrawn, overlay, span)
    }
  } by {
    judged_alike(redrawn, overlay, span)
  }

  Choice { span, shifts }
}

// The shifts that pair a change on the left with one on the right, the most promising first.
pub fn shifts_from(lefts: [Int], rights: [Int], span: Span, may_differ: Bool) -> List<Shift> {
  claim every shift: Shift {
    if lefts.has(shift.left)
        and rights.has(shift.right)
        and (may_differ or not shift.leaves_unlike(span)) {
      result.has(shift)
    }
  }

  lefts
    .flat_map(left => rights.map(right => Shift { left, right }))
    .filter(shift => may_differ or not shift.leaves_unlike(span))
    .sorted_by(shift => (shift.leaves_unlike(span), shift.left.abs() + shift.right.abs()))
}

// Only a bond in a ring can change.
fn order_changes(nodes: [Node], from: Size?, to: Size?) -> List<Int> {
  claim every drawn: Molecule {
    every other: Molecule {
      if describes(nodes, drawn) and is_alternation(drawn, other) {
        result.has(order_change(drawn, other, from, to))
      }
    }
  } by {
    redrawing.only_rings_change(drawn, other, from, to)
  }

  link = nodes[from else return [0]].link_to(to else return [0]) else return [0]
  if link.is_in_ring { [1, 2, 3].map(order => order - link.order) } else { [0] }
}
