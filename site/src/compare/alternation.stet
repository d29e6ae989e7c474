// Finds which differences in bond order go away when double bonds are shifted round rings. That may
// take a shift in each drawing, and through atoms that have no partner, so the two drawings are
// searched together.
import ./draft { Choice, Draft, Outcome, Plan, Shift }
import ./overlay { Overlay, Span }
import ./redrawing { Redrawing }
import ./skeleton { Node }

// The matched bonds that are drawn differently, but agree once the drawings are alternated. Bonds
// that are drawn alike stay alike, since a difference that has only gone elsewhere isn't removed.
pub fn reconciled(overlay: Overlay) -> List<Span> {
  claim every span in result { overlay.spans.has(span) and span.differs() }
  claim can_be_reconciled(overlay, result)

  best = best_outcome(overlay)
  alternated = overlay.spans.filter(span => span.differs() and not best.unlike.has(span))
  if not bears_out(shifted(overlay, best.shifts), overlay, alternated) {
    panic("the search only finds alternations")
  }

  alternated
}

// Whether an alternation makes some spans agree, and leaves alike those that are drawn alike.
pub spec fn reconciles(redrawn: Redrawing, overlay: Overlay, spans: [Span]) -> Bool {
  redrawn.alternates(overlay.matching) and every span in overlay.spans {
    if spans.has(span) or not span.differs() { not redrawn.differs_at(overlay.ends_of(span)) }
  }
}

pub spec fn can_be_reconciled(overlay: Overlay, spans: [Span]) -> Bool {
  opaque
  any redrawn: Redrawing { reconciles(redrawn, overlay, spans) }
}

// Checks the search's answer on the molecules themselves.
fn bears_out(redrawn: Redrawing, overlay: Overlay, alternated: [Span]) -> Bool {
  claim if result {
    reconciles(redrawn, overlay, alternated) and can_be_reconciled(overlay, alternated)
  }

  redrawing.is_allowed(overlay.matching.left, overlay.left, redrawn.left)
    and redrawing.is_allowed(overlay.matching.right, overlay.right, redrawn.right)
    and overlay.spans.all(span => {
      (span.differs() and not alternated.has(span)) or not redrawn.differs_at(overlay.ends_of(span))
    })
}

// A ring that agrees by itself is settled first, so that it's never traded for a longer stretch.
fn best_outcome(overlay: Overlay) -> Outcome {
  drawn = overlay.spans.filter(span => span.differs())
  var separate = Outcome {}
  for positions in overlay.clusters(drawn) {
    stretch = drawn.filter(span => positions.has(span.from))
    if stretch.is_empty() { continue }
    separate.absorb(fewest_unlike(overlay, stretch, [], 1) else Outcome { unlike: stretch })
  }

  fewest_unlike(overlay, overlay.spans, separate.unlike, separate.unlike.size) else separate
}

fn shifted(overlay: Overlay, shifts: Plan) -> Redrawing {
  var left = copy overlay.matching.left, right = copy overlay.matching.right
  for (span, shift) in shifts {
    (from, to) = overlay.ends_of(span)
    if from.left is some(a) and to.left is some(b) and shift.left != 0 {
      left.set_bond(a, b, span.left_order + shift.left)
    }

    if from.right is some(a) and to.right is some(b) and shift.right != 0 {
      right.set_bond(a, b, span.right_order + shift.right)
    }
  }

  Redrawing { left, right }
}

// Shifts `spans` so as to leave the fewest of them unlike, and none but those that may differ. This
// is none if it can't leave fewer than `limit`.
fn fewest_unlike(overlay: Overlay, spans: [Span], may_differ: [Span], limit: Int) -> Outcome? {
  if limit == 0 { return none }
  start = Draft {
    choices: spans.map(span => choice_for(overlay, span, may_differ.has(span))),
    surpluses: List.filled(overlay.places.size, Shift {}),
  }

  start.finish(List.filled_by(overlay.places.size, Size), limit)
}

fn choice_for(overlay: Overlay, span: Span, may_differ: Bool) -> Choice {
  (from, to) = (overlay.places[span.from], overlay.places[span.to])
  rights = order_changes(overlay.right, from.right, to.right)
  shifts = order_changes(overlay.left, from.left, to.left)
    .flat_map(left => rights.map(right => Shift { left, right }))
    .filter(shift => may_differ or not shift.leaves_unlike(span))
    .sorted_by(shift => (shift.leaves_unlike(span), shift.left.abs() + shift.right.abs()))
  Choice { span, shifts }
}

// Only a bond in a ring can change.
fn order_changes(nodes: [Node], from: Size?, to: Size?) -> List<Int> {
  link = nodes[from else return [0]].link_to(to else return [0]) else return [0]
  if link.is_in_ring { [1, 2, 3].map(order => order - link.order) } else { [0] }
}
