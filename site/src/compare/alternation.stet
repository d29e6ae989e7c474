// Finds which differences in bond order go away when double bonds are shifted round rings. That may
// take a shift in each drawing, and through atoms that have no partner, so the two drawings are
// searched together, by branch and bound.
import ./overlay { Overlay, Span }
import ./redrawing { Redrawing }
import ./skeleton { Node }

// The matched bonds that are drawn differently, but agree once the drawings are alternated. Bonds
// that are drawn alike stay alike, since a difference that has only gone elsewhere isn't removed.
pub fn reconciled(overlay: Overlay) -> List<Span> {
  claim every span in result { overlay.spans.has(span) and span.differs() }
  claim can_be_reconciled(overlay, result)

  best = best_outcome(overlay)
  alternated = overlay.spans.filter(span => span.differs() and not best.unlike.has(span))
  if not bears_out(best.applied_to(overlay), overlay, alternated) {
    panic("the search only finds alternations")
  }

  alternated
}

// Whether an alternation makes some spans agree, and leaves alike those that are drawn alike.
pub spec fn reconciles(redrawn: Redrawing, overlay: Overlay, spans: [Span]) -> Bool {
  redrawn.alternates(overlay.matching) and every span in overlay.spans {
    if spans.has(span) or not span.differs() { not redrawn.differs_at(overlay.ends_of(span)) }
  }
}

pub spec fn can_be_reconciled(overlay: Overlay, spans: [Span]) -> Bool {
  opaque
  any redrawn: Redrawing { reconciles(redrawn, overlay, spans) }
}

// Checks the search's answer on the molecules themselves.
fn bears_out(redrawn: Redrawing, overlay: Overlay, alternated: [Span]) -> Bool {
  claim if result {
    reconciles(redrawn, overlay, alternated) and can_be_reconciled(overlay, alternated)
  }

  redrawing.is_allowed(overlay.matching.left, overlay.left, redrawn.left)
    and redrawing.is_allowed(overlay.matching.right, overlay.right, redrawn.right)
    and overlay.spans.all(span => {
      (span.differs() and not alternated.has(span)) or not redrawn.differs_at(overlay.ends_of(span))
    })
}

// A ring that agrees by itself is settled first, so that it's never traded for a longer stretch.
fn best_outcome(overlay: Overlay) -> Outcome {
  drawn = overlay.spans.filter(span => span.differs())
  var separate = Outcome {}
  for positions in overlay.clusters(drawn) {
    stretch = drawn.filter(span => positions.has(span.from))
    if stretch.is_empty() { continue }
    separate.absorb(fewest_unlike(overlay, stretch, [], 1) else Outcome { unlike: stretch })
  }

  fewest_unlike(overlay, overlay.spans, separate.unlike, separate.unlike.size) else separate
}

// The shifts that have been settled on, and the bonds that they leave unlike.
data Outcome { shifts: List<(Span, Shift)> = [], unlike: List<Span> = [] }

fn Outcome.absorb(edit self, other: Outcome) {
  @shifts.extend(other.shifts)
  @unlike.extend(other.unlike)
}

fn Outcome.applied_to(self, overlay: Overlay) -> Redrawing {
  var left = copy overlay.matching.left, right = copy overlay.matching.right
  for (span, shift) in @shifts {
    (from, to) = overlay.ends_of(span)
    if from.left is some(a) and to.left is some(b) and shift.left != 0 {
      left.set_bond(a, b, span.left_order + shift.left)
    }

    if from.right is some(a) and to.right is some(b) and shift.right != 0 {
      right.set_bond(a, b, span.right_order + shift.right)
    }
  }

  Redrawing { left, right }
}

// Shifts `spans` so as to leave the fewest of them unlike, and none but those that may differ. This
// is none if it can't leave fewer than `limit`.
fn fewest_unlike(overlay: Overlay, spans: [Span], may_differ: [Span], limit: Int) -> Outcome? {
  if limit == 0 { return none }
  draft = Draft {
    choices: spans.map(span => Choice(overlay, span, may_differ.has(span))),
    surpluses: List.filled(overlay.places.size, Shift {}),
  }

  draft.finish(overlay, List.filled_by(overlay.places.size, Size), limit)
}

// A change to a bond's order, or to an atom's number of bonds, in each drawing.
data Shift { left: Int = 0, right: Int = 0 }

fn Shift.plus(self, other: Shift) -> Shift {
  Shift { left: @left + other.left, right: @right + other.right }
}

fn Shift.leaves_unlike(self, span: Span) -> Bool {
  span.is_shared() and span.left_order + @left != span.right_order + @right
}

// A bond and the shifts that are still open to it, with the most promising first.
data Choice { span: Span, shifts: List<Shift> }

fn Choice.new(overlay: Overlay, span: Span, may_differ: Bool) -> Choice {
  (from, to) = (overlay.places[span.from], overlay.places[span.to])
  rights = order_changes(overlay.right, from.right, to.right)
  shifts = order_changes(overlay.left, from.left, to.left)
    .flat_map(left => rights.map(right => Shift { left, right }))
    .filter(shift => may_differ or not shift.leaves_unlike(span))
    .sorted_by(shift => (shift.leaves_unlike(span), shift.left.abs() + shift.right.abs()))
  Choice { span, shifts }
}

// Only a bond in a ring can change.
fn order_changes(nodes: [Node], from: Size?, to: Size?) -> List<Int> {
  link = nodes[from else return [0]].link_to(to else return [0]) else return [0]
  if link.is_in_ring { [1, 2, 3].map(order => order - link.order) } else { [0] }
}

// An alternation that's under way. The bonds that are settled have left a surplus at each place,
// which those still to be chosen have to cancel. Then every atom has as many bonds as it was drawn
// with, and so keeps its hydrogens.
data Draft { choices: List<Choice>, surpluses: List<Shift> }

// Leaves the fewest of a draft's bonds unlike, or returns none if that's not below `limit`.
fn Draft.finish(take self, overlay: Overlay, changed: [Size], limit: Int) -> Outcome? {
  if not @narrow(changed.list()) { return none }
  var outcome = @settle()
  if outcome.unlike.size >= limit { return none }

  // Bonds that aren't joined have no say in one another, so each system is searched by itself.
  for positions in overlay.clusters(@choices.map(choice => choice.span)) {
    choices = @choices.filter(choice => positions.has(choice.span.from))
    if choices.is_empty() { continue }
    system = Draft { choices, surpluses: copy @surpluses }
    outcome.absorb(try system.branch(overlay, limit - outcome.unlike.size))
  }

  outcome
}

// Tries each shift of one bond. If none differs and there's no surplus, all can stay as drawn.
fn Draft.branch(self, overlay: Overlay, take limit: Int) -> Outcome? {
  index = @next_choice() else return Outcome {}
  Choice { span, shifts } = @choices[index]
  var best: Outcome? = none
  for shift in shifts {
    var draft = copy self
    draft.choices[index].shifts = [shift]
    outcome = draft.finish(overlay, span.ends(), limit) else continue
    if outcome.unlike.is_empty() { return outcome }
    limit = outcome.unlike.size
    best = outcome
  }

  best
}

// The bonds that differ come first, since once they're settled any way of finishing will do.
fn Draft.next_choice(self) -> Int? {
  if @choices.find_where(choice => choice.span.differs()) is some(index) { return index }
  @choices.find_where(choice => choice.span.ends().any(at => @surpluses[at] != Shift {}))
}

// Takes out the bonds that have only one shift left.
fn Draft.settle(edit self) -> Outcome {
  var outcome = Outcome {}
  for choice in @choices {
    [shift] = choice.shifts else continue
    for at in choice.span.ends() { @surpluses[at] = @surpluses[at].plus(shift) }
    if shift != Shift {} { outcome.shifts.push((choice.span, shift)) }
    if shift.leaves_unlike(choice.span) { outcome.unlike.push(choice.span) }
  }

  @choices.retain(choice => choice.shifts.size > 1)
  outcome
}

// Spreading from the places that have changed, drops each shift that an atom's other bonds couldn't
// make up for. Returns false if that leaves a bond with none.
fn Draft.narrow(edit self, take changed: List<Size>) -> Bool {
  while changed.pop() is some(at) {
    here = List.filled_by(@choices.size, Size).filter(index => @choices[index].span.touches(at))
    for index in here {
      totals = @possible_surpluses(at, here.filter(other => other != index))
      edit choice = @choices[index]
      shifts = choice.shifts.filter(shift => totals.any(total => total.plus(shift) == Shift {}))
      if shifts.is_empty() { return false }
      if shifts.size == choice.shifts.size { continue }
      choice.shifts = shifts
      changed.push_unique(if choice.span.from == at { choice.span.to } else { choice.span.from })
    }
  }

  true
}

// What a place's surplus could come to, once some of its bonds are settled.
fn Draft.possible_surpluses(self, at: Size, indexes: [Size]) -> List<Shift> {
  var totals = [@surpluses[at]].list()
  for index in indexes {
    for total in replace(edit totals, []) {
      for shift in @choices[index].shifts { totals.push_unique(total.plus(shift)) }
    }
  }

  totals
}
