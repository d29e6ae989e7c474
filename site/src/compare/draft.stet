// Chooses a shift for each bond, so that every atom keeps its number of bonds and the fewest bonds
// are left unlike. It's a branch and bound, and is proved to do as well as any plan could.
import ./overlay { Span, labels_of }

part proofs/draft

// A change to a bond's order, or to an atom's number of bonds, in each drawing.
pub data Shift { left: Int = 0, right: Int = 0 }

fn Shift.plus(self, other: Shift) -> Shift {
  Shift { left: @left + other.left, right: @right + other.right }
}

pub fn Shift.leaves_unlike(self, span: Span) -> Bool {
  span.is_shared() and span.left_order + @left != span.right_order + @right
}

// A bond that isn't in a plan stays as it's drawn.
pub type Plan = List<(Span, Shift)>

// The shifts that have been settled on, and the bonds that they leave unlike.
pub data Outcome { shifts: Plan = [], unlike: List<Span> = [] }

pub fn Outcome.absorb(edit self, other: Outcome) {
  @shifts.extend(other.shifts)
  @unlike.extend(other.unlike)
}

// A bond and the shifts that are still open to it, with the most promising first.
pub data Choice { span: Span, shifts: List<Shift> }

// An alternation that's under way. The bonds that are settled have left a surplus at each place,
// which those still to be chosen have to cancel. Then every atom has as many bonds as it was drawn
// with, and so keeps its hydrogens.
pub data Draft { choices: List<Choice>, surpluses: List<Shift> }

pub spec fn shift_in(plan: Plan, span: Span) -> Shift {
  opaque
  plan.first_where(it => it.0 == span)?.1 else Shift {}
}

// How many bonds a plan adds at a place, in one of the drawings, by shifting one span.
pub spec fn gain(plan: Plan, span: Span, at: Size, on_left: Bool) -> Int {
  if not span.touches(at) {
    0
  } else if on_left {
    shift_in(plan, span).left
  } else {
    shift_in(plan, span).right
  }
}

pub spec fn is_left_unlike(plan: Plan, span: Span) -> Bool {
  shift = shift_in(plan, span)
  span.is_shared() and span.left_order + shift.left != span.right_order + shift.right
}

// Whether a plan is one of the ways to finish a draft.
pub spec fn Draft.allows(self, plan: Plan) -> Bool {
  every choice in @choices {
    choice.span.from != choice.span.to
      and choice.shifts.has(shift_in(plan, choice.span))
      and @is_balanced(plan, choice.span.from)
      and @is_balanced(plan, choice.span.to)
  }
}

pub spec fn Draft.is_balanced(self, plan: Plan, at: Size) -> Bool {
  at < @surpluses.size
    and @surpluses[at].left + gains(plan, @choices, at, true) == 0
    and @surpluses[at].right + gains(plan, @choices, at, false) == 0
}

pub spec fn gains(plan: Plan, choices: [Choice], at: Size, on_left: Bool) -> Int {
  choices.sum(choice => gain(plan, choice.span, at, on_left))
}

pub spec fn Draft.cost(self, plan: Plan) -> Int {
  @choices.count(choice => is_left_unlike(plan, choice.span))
}

// Whether no plan leaves fewer bonds unlike than the outcome does, or than `limit` if there's none.
pub spec fn Draft.cannot_beat(self, outcome: Outcome?, limit: Int) -> Bool {
  every plan: Plan {
    if @allows(plan) { @cost(plan) >= (outcome?.unlike.size else limit) }
  }
}

// Leaves the fewest of a draft's bonds unlike, or returns none if that's not below `limit`.
pub fn Draft.finish(take self, changed: [Size], limit: Int) -> Outcome? {
  claim (old self).cannot_beat(result, limit)
  claim if result is some(it) { it.unlike.size < limit }

  if not @narrow(changed.list()) { return none }
  var outcome = @settle()
  if outcome.unlike.size >= limit { return none }

  // Bonds that aren't joined have no say in one another, so each system is searched by itself.
  labels = labels_of(@choices.map(choice => choice.span), @surpluses.size)
  while not @choices.is_empty() {
    invariant every plan: Plan {
      if (old self).allows(plan) {
        @allows(plan) and outcome.unlike.size + @cost(plan) <= (old self).cost(plan)
      }
    }

    system = @take_system(labels)
    outcome.absorb(try system.branch(limit - outcome.unlike.size))
  }

  outcome
}

spec fn keep_apart(labels: [Size], choices: [Choice]) -> Bool {
  every choice in choices {
    choice.span.from < labels.size
      and choice.span.to < labels.size
      and labels[choice.span.from] == labels[choice.span.to]
  }
}

// Takes out the first bond, and all that are joined to it.
fn Draft.take_system(edit self, labels: [Size]) -> Draft {
  proved require keep_apart(labels, @choices)
  claim keep_apart(labels, @choices)
  claim every plan: Plan {
    if (old self).allows(plan) {
      @allows(plan)
        and result.allows(plan)
        and @cost(plan) + result.cost(plan) == (old self).cost(plan)
    }
  }

  label = labels[@choices[0].span.from]
  system = Draft {
    choices: @choices.filter(choice => has_label(labels, choice, label)),
    surpluses: copy @surpluses,
  }

  @choices.retain(choice => not has_label(labels, choice, label))
  prove every plan: Plan {
    if (old self).allows(plan) { @allows(plan) and system.allows(plan) }
  } by {
    systems_are_apart(old self, system, self, labels, label, plan)
  }

  system
}

fn has_label(labels: [Size], choice: Choice, label: Size) -> Bool {
  labels.get(choice.span.from) == label
}

// Tries each shift of one bond. If none differs and there's no surplus, all can stay as drawn.
fn Draft.branch(self, limit: Int) -> Outcome? {
  proved require limit > 0
  claim @cannot_beat(result, limit)
  claim if result is some(it) { it.unlike.size < limit }

  index = @next_choice() else return Outcome {}
  Choice { span, shifts } = @choices[index]
  var best: Outcome? = none
  for at, shift in shifts {
    invariant every plan: Plan {
      if @allows(plan) and shifts[..at].has(shift_in(plan, span)) {
        @cost(plan) >= (best?.unlike.size else limit)
      }
    }

    var draft = copy self
    draft.keep_only(index, [shift])
    outcome = draft.finish(span.ends(), best?.unlike.size else limit) else continue
    if outcome.unlike.is_empty() { return outcome }
    best = outcome
  }

  best
}

fn Draft.keep_only(edit self, index: Size, take shifts: List<Shift>) {
  claim @surpluses == old @surpluses and @choices.size == old @choices.size
  claim every at, choice in @choices { choice.span == old @choices[at].span }
  claim every plan: Plan {
    if (old self).allows(plan) and (old shifts).has(shift_in(plan, old @choices[index].span)) {
      @allows(plan) and @cost(plan) == (old self).cost(plan)
    }
  }

  @choices[index].shifts = shifts
}

// The bonds that differ come first, since once they're settled any way of finishing will do.
fn Draft.next_choice(self) -> Int? {
  if @choices.find_where(choice => choice.span.differs()) is some(index) { return index }
  @choices.find_where(choice => choice.span.ends().any(at => @surpluses[at] != Shift {}))
}

// Takes out the bonds that have only one shift left.
fn Draft.settle(edit self) -> Outcome {
  claim every plan: Plan {
    if (old self).allows(plan) {
      @allows(plan) and result.unlike.size + @cost(plan) == (old self).cost(plan)
    }
  }

  settled = @choices.filter(choice => choice.shifts.size <= 1)
  @choices.retain(choice => choice.shifts.size > 1)
  var outcome = Outcome {}
  for done, choice in settled {
    invariant every plan: Plan {
      if (old self).allows(plan) {
        outcome.unlike.size == settled[..done].count(it => is_left_unlike(plan, it.span))
          and are_raised(@surpluses, old @surpluses, plan, settled[..done])
      }
    }

    [shift] = choice.shifts else continue
    (from, to) = (choice.span.from, choice.span.to)
    @surpluses[from] = @surpluses[from].plus(shift)
    @surpluses[to] = @surpluses[to].plus(shift)
    if shift != Shift {} { outcome.shifts.push((choice.span, shift)) }
    if shift.leaves_unlike(choice.span) { outcome.unlike.push(choice.span) }
  }

  prove every plan: Plan {
    if (old self).allows(plan) {
      @allows(plan) and outcome.unlike.size + @cost(plan) == (old self).cost(plan)
    }
  } by {
    settling_keeps_balance(old self, self, settled, plan)
  }

  outcome
}

spec fn are_raised(after: [Shift], before: [Shift], plan: Plan, settled: [Choice]) -> Bool {
  after.size == before.size and every at, surplus in after {
    surplus.left == before[at].left + gains(plan, settled, at, true)
      and surplus.right == before[at].right + gains(plan, settled, at, false)
  }
}

// Spreading from the places that have changed, drops each shift that an atom's other bonds couldn't
// make up for. Returns false if that leaves a bond with none.
fn Draft.narrow(edit self, take changed: List<Size>) -> Bool {
  claim every plan: Plan {
    if (old self).allows(plan) {
      result and @allows(plan) and @cost(plan) == (old self).cost(plan)
    }
  }

  while changed.pop() is some(at) {
    invariant every plan: Plan {
      if (old self).allows(plan) { @allows(plan) and @cost(plan) == (old self).cost(plan) }
    }

    here = List.filled_by(@choices.size, Size).filter(index => @choices[index].span.touches(at))
    for index in here {
      shifts = @viable_shifts(at, here, index)
      if shifts.is_empty() { return false }
      if shifts.size == @choices[index].shifts.size { continue }
      @keep_only(index, shifts)
      span = @choices[index].span
      changed.push_unique(if span.from == at { span.to } else { span.from })
    }
  }

  true
}

// Whether some indexes are those of the choices at a place, each once.
spec fn are_all_at(indexes: [Size], choices: [Choice], at: Size) -> Bool {
  indexes.all_distinct(it => it)
    and every index in indexes { index < choices.size and choices[index].span.touches(at) }
    and every index, choice in choices {
      if choice.span.touches(at) {
        any it in indexes { it == index }
      }
    }
}

// The shifts of one of the bonds at a place that the others there could make up for.
fn Draft.viable_shifts(self, at: Size, here: [Size], index: Size) -> List<Shift> {
  proved require are_all_at(here, @choices, at) and here.has(index)
  claim every plan: Plan {
    if @allows(plan) { result.has(shift_in(plan, @choices[index].span)) }
  }

  others = here.filter(other => other != index)
  totals = @possible_surpluses(at, others)
  prove every plan: Plan {
    if @allows(plan) {
      any total in totals {
        total.left + shift_in(plan, @choices[index].span).left == 0
          and total.right + shift_in(plan, @choices[index].span).right == 0
      }
    }
  } by {
    gains_by_index(plan, @choices, here, index, at, true)
    gains_by_index(plan, @choices, here, index, at, false)
  }

  @choices[index].shifts.filter(shift => totals.any(total => total.plus(shift) == Shift {}))
}

// What a place's surplus could come to, once some of its bonds are settled.
fn Draft.possible_surpluses(self, at: Size, indexes: [Size]) -> List<Shift> {
  proved require every index in indexes {
    index < @choices.size and @choices[index].span.touches(at)
  }

  claim every plan: Plan {
    if @allows(plan) { @has_total(result, plan, at, indexes) }
  }

  var totals = [@surpluses[at]].list()
  for done, index in indexes {
    invariant every plan: Plan {
      if @allows(plan) { @has_total(totals, plan, at, indexes[..done]) }
    }

    totals = sums_of(totals, @choices[index].shifts)
  }

  totals
}

spec fn Draft.has_total(self, totals: [Shift], plan: Plan, at: Size, indexes: [Size]) -> Bool {
  at < @surpluses.size and any total in totals {
    total.left
        == @surpluses[at].left + indexes.sum(index => gain_by(plan, @choices, index, at, true))
      and total.right
        == @surpluses[at].right + indexes.sum(index => gain_by(plan, @choices, index, at, false))
  }
}

spec fn gain_by(plan: Plan, choices: [Choice], index: Int, at: Size, on_left: Bool) -> Int {
  if choices.get(index) is some(choice) { gain(plan, choice.span, at, on_left) } else { 0 }
}

fn sums_of(totals: [Shift], shifts: [Shift]) -> List<Shift> {
  claim every total in totals {
    every shift in shifts { has_sum(result, total, shift) }
  }

  var sums = List<Shift>()
  for total in totals {
    for shift in shifts { sums.push_unique(total.plus(shift)) }
  }

  sums
}

spec fn has_sum(sums: [Shift], a: Shift, b: Shift) -> Bool {
  any sum in sums {
    sum.left == a.left + b.left and sum.right == a.right + b.right
  }
}
