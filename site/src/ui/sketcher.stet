// A sheet to sketch on. A stroke shows what it would do while it's held, and is made when it's let
// go.
import icons { Icon }
import math { pi }
import widgets/toasts
import ../bench { Side }
import ../chemistry/molecule { max_atoms }
import ../drawing/camera { sheet_width }
import ../drawing/drawing { Change, Drawing }
import ../drawing/figure { Figure }
import ../drawing/point { Point }
import ../drawing/pose { Pose }
import ../drawing/tools { Stroke }
import ./display
import ./palette
import ./picture { Faults, Structure }
import ./sheet { Sheet }
import ./smiles_dialog { SmilesDialog }
import ./workbench

data Press { pointer: Int, stroke: Stroke }

pub fn apply(side: Side, change: Change) {
  display.show(:sketch)
  workbench.update(it => it.change(side, change)) catch _ {
    toasts.show("A drawing can have up to {max_atoms} atoms besides hydrogen.", kind: :warning)
  }
}

pub view SketchSheet(side: Side) {
  var press: Press? = none
  var hover: Point? = none

  live drawing = workbench.bench.entry(side).drawing
  live zoom = camera.for_sketching(@drawing).zoom
  live shown = @press.map(it => preview(@drawing, it.stroke)) else @drawing
  live figure = Figure(@shown.molecule)

  task cancel_on_escape {
    run while @press is not none

    await Window.wait_for_key("Escape")
    @press = none
  }

  fn point_of(event: PointerEvent) -> Point {
    from_middle = Point { x: event.x - event.width / 2.0, y: event.y - event.height / 2.0 }
    from_middle * (sheet_width / event.width / @zoom)
  }

  // A second finger gives up the stroke, since it's more likely a pinch or a palm.
  fn begin(event: PointerEvent) {
    if event.button != 0 or @press is not none {
      @press = none
      return
    }

    @press = Press {
      pointer: event.id,
      stroke: Stroke { from: point_of(event), to: point_of(event) },
    }
  }

  fn follow(event: PointerEvent) {
    point = point_of(event)
    @hover = if event.touch { none } else { point }
    if edit @press is some(held) and held.pointer == event.id { held.stroke.to = point }
  }

  fn finish() {
    held = @press.take() else return
    @hover = none
    if palette.tool.change(@drawing, held.stroke) is some(change) { apply(side, change) }
  }

  <Sheet
    id={side.name}
    class="pad"
    role="img"
    aria-label="The {side.noun}'s drawing, to sketch on"
    zoom={@zoom}
    on.pointerdown={begin(event)}
    on.pointermove={follow(event)}
    on.pointerup={finish()}
    on.pointercancel={@press = none}
    on.pointerleave={@hover = none}
  >
    if @shown.is_empty() {
      <text class="invitation">"Sketch the {side.noun}'s molecule here"</text>
    }
    if @press is none and @hover is some(point) { <Aim drawing={@drawing} point={point}/> }
    <Faults molecule={@shown.molecule} points={@shown.points}/>
    <Structure figure={@figure} points={@shown.points}/>
  </Sheet>
  <SheetButtons side={side} drawing={@drawing}/>
}

fn preview(drawing: Drawing, stroke: Stroke) -> Drawing {
  drawing.after(palette.tool.change(drawing, stroke) else return drawing)
}

// Shows what's under the pointer, and faintly the bonds that a click would add.
view Aim(drawing: Drawing, point: Point) {
  match tools.target_at(drawing, point) {
    :atom(atom) => <circle
      class="aim"
      cx={drawing.points[atom].x}
      cy={drawing.points[atom].y}
      r="13"
    />
    :bond(bond) => {
      (from, to) = (drawing.points[bond.from], drawing.points[bond.to])
      <line class="aim" x1={from.x} y1={from.y} x2={to.x} y2={to.y}/>
    }
    :paper => {}
  }

  after = preview(drawing, Stroke { from: point, to: point })

  for at, bond in after.molecule.bonds key at {
    if at < drawing.molecule.bonds.size { continue }
    (from, to) = (after.points[bond.from], after.points[bond.to])
    <line class="foreseen" x1={from.x} y1={from.y} x2={to.x} y2={to.y}/>
  }
}

view SheetButtons(side: Side, drawing: Drawing) {
  var is_typing = false

  live other = workbench.bench.entry(side.other()).drawing

  if @is_typing {
    <SmilesDialog
      side={side}
      on.draw={
        apply(side, :replace(value))
        @is_typing = false
      }
      on.close={@is_typing = false}
    />
  }
  <footer>
    <button
      class="ghost small"
      aria-label="SMILES for the {side.noun}"
      on.click={@is_typing = true}
    >
      <Icon name={icons.keyboard}/>
      "SMILES"
    </button>
    <button
      class="ghost small"
      disabled={@other.is_empty()}
      on.click={apply(side, :replace(@other))}
    >
      <Icon name={icons.copy_icon}/>
      "Copy the {side.other().noun}'s"
    </button>
    <fieldset disabled={drawing.is_empty()}>
      <button
        class="ghost small"
        aria-label="Turn the {side.noun}'s drawing"
        on.click={apply(side, tools.reposed(drawing, Pose { angle: pi / 6.0 }))}
      >
        <Icon name={icons.rotate_cw}/>
        "Turn"
      </button>
      <button
        class="ghost small"
        aria-label="Mirror the {side.noun}'s drawing"
        on.click={apply(side, tools.reposed(drawing, Pose { flip: -1.0 }))}
      >
        <Icon name={icons.flip_horizontal_2}/>
        "Mirror"
      </button>
      <button
        class="ghost small"
        aria-label="Clear the {side.noun}'s drawing"
        on.click={apply(side, :replace(Drawing()))}
      >
        <Icon name={icons.trash_2}/>
        "Clear"
      </button>
    </fieldset>
  </footer>
}
