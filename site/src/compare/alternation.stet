// Finds which differences in bond order go away when double bonds are shifted round rings. That may
// take a shift in each drawing, and through atoms that have no partner, so the two drawings are
// searched together, by branch and bound.
import ./overlay { Overlay, Span }
import ./skeleton { Node }

// The matched bonds that are drawn differently, but agree once the drawings are alternated. Bonds
// that are drawn alike stay alike, since a difference that has only gone elsewhere isn't removed.
pub fn reconciled(overlay: Overlay) -> List<Span> {
  drawn = overlay.spans.filter(span => span.differs())

  // A ring that agrees by itself is settled first, so that it's never traded for a longer stretch.
  in_doubt = overlay.clusters(drawn).flat_map(positions => {
    stretch = drawn.filter(span => positions.has(span.from))
    if fewest_unlike(overlay, stretch, stretch).is_empty() { [] } else { stretch }
  })

  real = fewest_unlike(overlay, overlay.spans, in_doubt)
  drawn.filter(span => not real.has(span))
}

// The fewest of the `unlike` bonds that can be left so by shifting `spans`, while the others agree.
fn fewest_unlike(overlay: Overlay, spans: [Span], unlike: [Span]) -> List<Span> {
  if unlike.is_empty() { return [] }
  draft = Draft {
    choices: spans.map(span => Choice(overlay, span, unlike.has(span))),
    surpluses: List.filled(overlay.places.size, Shift {}),
  }

  draft.finish(overlay, List.filled_by(overlay.places.size, Size), unlike.size) else unlike
}

// A change to a bond's order, or to an atom's number of bonds, in each drawing.
data Shift { left: Int = 0, right: Int = 0 }

fn Shift.plus(self, other: Shift) -> Shift {
  Shift { left: @left + other.left, right: @right + other.right }
}

fn Shift.leaves_unlike(self, span: Span) -> Bool {
  span.is_shared() and span.left_order + @left != span.right_order + @right
}

// A bond and the shifts that are still open to it, with the most promising first.
data Choice { span: Span, shifts: List<Shift> }

fn Choice.new(overlay: Overlay, span: Span, may_differ: Bool) -> Choice {
  (from, to) = (overlay.places[span.from], overlay.places[span.to])
  rights = order_changes(overlay.right, from.right, to.right)
  shifts = order_changes(overlay.left, from.left, to.left)
    .flat_map(left => rights.map(right => Shift { left, right }))
    .filter(shift => may_differ or not shift.leaves_unlike(span))
    .sorted_by(shift => (shift.leaves_unlike(span), shift.left.abs() + shift.right.abs()))
  Choice { span, shifts }
}

// Only a bond in a ring can change.
fn order_changes(nodes: [Node], from: Size?, to: Size?) -> List<Int> {
  link = nodes[from else return [0]].link_to(to else return [0]) else return [0]
  if link.is_in_ring { [1, 2, 3].map(order => order - link.order) } else { [0] }
}

// An alternation that's under way. The bonds that are settled have left a surplus at each place,
// which those still to be chosen have to cancel. Then every atom has as many bonds as it was drawn
// with, and so keeps its hydrogens.
data Draft { choices: List<Choice>, surpluses: List<Shift> }

// The fewest of a draft's bonds that can be left unlike, or none if that's not below `limit`.
fn Draft.finish(take self, overlay: Overlay, changed: [Size], limit: Int) -> List<Span>? {
  if not @narrow(changed.list()) { return none }
  var unlike = @settle()
  if unlike.size >= limit { return none }

  // Bonds that aren't joined have no say in one another, so each system is searched by itself.
  for positions in overlay.clusters(@choices.map(choice => choice.span)) {
    choices = @choices.filter(choice => positions.has(choice.span.from))
    if choices.is_empty() { continue }
    system = Draft { choices, surpluses: copy @surpluses }
    unlike.extend(try system.branch(overlay, limit - unlike.size))
  }

  unlike
}

// Tries each shift of one bond. If none differs and there's no surplus, all can stay as drawn.
fn Draft.branch(self, overlay: Overlay, take limit: Int) -> List<Span>? {
  index = @next_choice() else return some([])
  Choice { span, shifts } = @choices[index]
  var best: List<Span>? = none
  for shift in shifts {
    var draft = copy self
    draft.choices[index].shifts = [shift]
    unlike = draft.finish(overlay, span.ends(), limit) else continue
    if unlike.is_empty() { return unlike }
    limit = unlike.size
    best = unlike
  }

  best
}

// The bonds that differ come first, since once they're settled any way of finishing will do.
fn Draft.next_choice(self) -> Int? {
  if @choices.find_where(choice => choice.span.differs()) is some(index) { return index }
  @choices.find_where(choice => choice.span.ends().any(at => @surpluses[at] != Shift {}))
}

// Takes out the bonds that have only one shift left, and returns those of them that stay unlike.
fn Draft.settle(edit self) -> List<Span> {
  var unlike = List<Span>()
  for choice in @choices {
    [shift] = choice.shifts else continue
    for at in choice.span.ends() { @surpluses[at] = @surpluses[at].plus(shift) }
    if shift.leaves_unlike(choice.span) { unlike.push(choice.span) }
  }

  @choices.retain(choice => choice.shifts.size > 1)
  unlike
}

// Spreading from the places that have changed, drops each shift that an atom's other bonds couldn't
// make up for. Returns false if that leaves a bond with none.
fn Draft.narrow(edit self, take changed: List<Size>) -> Bool {
  while changed.pop() is some(at) {
    here = List.filled_by(@choices.size, Size).filter(index => @choices[index].span.touches(at))
    for index in here {
      totals = @possible_surpluses(at, here.filter(other => other != index))
      edit choice = @choices[index]
      shifts = choice.shifts.filter(shift => totals.any(total => total.plus(shift) == Shift {}))
      if shifts.is_empty() { return false }
      if shifts.size == choice.shifts.size { continue }
      choice.shifts = shifts
      changed.push_unique(if choice.span.from == at { choice.span.to } else { choice.span.from })
    }
  }

  true
}

// What a place's surplus could come to, once some of its bonds are settled.
fn Draft.possible_surpluses(self, at: Size, indexes: [Size]) -> List<Shift> {
  var totals = [@surpluses[at]].list()
  for index in indexes {
    for total in replace(edit totals, []) {
      for shift in @choices[index].shifts { totals.push_unique(total.plus(shift)) }
    }
  }

  totals
}
