// Pinning: pick an atom on one sheet, and then its partner on the other.
import icons { Icon }
import widgets/toasts
import ../bench { Side }
import ../compare/account { Account }
import ../compare/comparison { Comparison }
import ../compare/matching { Matching, Pair, Place, Refusal }
import ../compare/search { max_ties }
import ../drawing/point { Point }
import ../words/sentences
import ./display
import ./workbench

data Pick { side: Side, atom: Size }

var picked: Pick? = none

// The place that the pointer or the focus is on, which lights up on both sheets.
var pointed_at: Place? = none

// The atoms on the other sheet that the picked one is paired with in some equally good match.
live likely_partners = @picked.map(partners_of) else []

fn partners_of(pick: Pick) -> List<Size> {
  (workbench.comparison?.accounts else [])
    .filter_map(account => place_of(account.matching, pick))
    .filter_map(place => pick.side.other().atom_at(place))
}

task forget_pick {
  restart on workbench.question, display.openings

  cancel()
}

pub live can_cancel = @picked is not none or @pointed_at is not none

pub fn cancel() {
  @picked = none
  @pointed_at = none
}

fn place_of(matching: Matching, pick: Pick) -> Place? {
  matching.places.first_where(place => pick.side.atom_at(place) == pick.atom)
}

fn pin_on(pick: Pick) -> Pair? {
  workbench.bench.pins.first_where(pin => pick.side.atom_in(pin) == pick.atom)
}

fn choose(pick: Pick) {
  if @picked is some(first) and first.side != pick.side {
    (left, right) = if pick.side == :right { (first, pick) } else { (pick, first) }
    pin(Pair { left: left.atom, right: right.atom })
  } else if pin_on(pick) is some(pair) {
    workbench.update(it => it.unpin(pair))
  } else {
    @picked = if @picked == pick { none } else { pick }
  }
}

fn pin(pair: Pair) {
  workbench.update(it => it.pin(pair)) catch refusal {
    return toasts.show(why_not(refusal), kind: :warning)
  }

  @picked = none
}

table why_not(refusal: Refusal) -> Str {
  :different_elements => "Only atoms of the same element can be pinned together."
  :linked_differently => "That clashes with another pin: the atoms are neighbors in only one drawing."
  :already_paired     => "One of those atoms is pinned already."
  :no_such_atom       => "That atom is no longer there."
}

// The atoms of one sheet, as buttons. Tab stops at one of them, and the arrows move to the others.
pub view AtomButtons(side: Side, matching: Matching, points: List<Point>) {
  var tab_stop = 0

  fn step_focus(event: KeyEvent, atom: Size) {
    step = match event.key {
      "ArrowRight" | "ArrowDown" => 1
      "ArrowLeft" | "ArrowUp" => -1
      else => return
    }

    event.prevent_default()
    @tab_stop = (atom + step).floor_mod(points.size)
    Window.focus("atom-{side.name}-{@tab_stop}")
  }

  for atom in 0..points.size {
    pick = Pick { side, atom }
    place = place_of(matching, pick) else continue
    is_pinned = pin_on(pick) is not none
    <g transform="translate({points[atom].x} {points[atom].y})">
      <circle
        class="target"
        id="atom-{side.name}-{atom}"
        r="16"
        role="button"
        tabindex={if atom == min(@tab_stop, points.size - 1) { 0 } else { -1 }}
        aria-label="{sentences.atom_name(matching, place)} in the {side.noun}"
        aria-pressed={is_pinned or @picked == pick}
        class.lit={@pointed_at == place}
        class.likely={@picked?.side == side.other() and @likely_partners.has(atom)}
        on.click={choose(pick)}
        on.keydown.enter={choose(pick)}
        on.keydown.space.prevent={choose(pick)}
        on.keydown={step_focus(event, atom)}
        on.pointerenter={@pointed_at = place}
        on.pointerleave={@pointed_at = none}
        on.focus={@pointed_at = place}
        on.blur={@pointed_at = none}
      />
      <circle class="ring" r="9.5"/>
      if is_pinned {
        <g class="pin"><line x1="6" y1="-7" x2="12" y2="-15"/><circle cx="13" cy="-16" r="4.5"/></g>
      }
    </g>
  }
}

pub view PinBar(comparison: Comparison, account: Account) {
  live pins = workbench.bench.pins
  live ties = comparison.accounts.size

  <div class="bar">
    for pin in @pins key pin.left {
      name = sentences.atom_name(account.matching, account.matching.places[pin.left])
      <button
        class="small chip"
        aria-label="Unpin {name}"
        on.click={workbench.update(it => it.unpin(pin))}
      >
        <Icon name={icons.pin}/>
        {name}
        <Icon name={icons.x}/>
      </button>
    }
    <p class="hint" role="status" class.warning={comparison.is_forced and @picked is none}>
      {hint(comparison, account.matching)}
    </p>
    if @ties > 1 {
      count = if @ties >= max_ties { "{@ties} or more" } else { "{@ties}" }
      <span class="ties">"Match {workbench.bench.choice % @ties + 1} of {count} equally good"</span>
      <button class="small" on.click={workbench.update(it => it.choice = (it.choice + 1) % @ties)}>
        "Next match"
      </button>
    }
  </div>
}

fn hint(comparison: Comparison, matching: Matching) -> Text {
  if @picked is some(pick) and place_of(matching, pick) is some(place) {
    name = sentences.atom_name(matching, place)
    return "Now choose the partner of {name} in the {pick.side.other().noun}."
  }

  if comparison.is_forced {
    return "These pins force a poorer match. The verdict is still from the best one."
  }

  "To pin two atoms together, choose one on each sheet."
}
