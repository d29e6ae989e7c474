// A drawing as it's compared: washed where it's shared or different, with its atoms numbered.
import extra/zoomable { Zoom, Zoomable }
import ../bench { Side }
import ../compare/account { Account }
import ../compare/excerpt { Excerpt }
import ../drawing/camera
import ../drawing/figure { Figure }
import ../drawing/point { Point }
import ../drawing/pose { Pose }
import ../marks { Mark, Patch }
import ../words/sentences
import ./display
import ./picture { Faults, Structure }
import ./pins { AtomButtons }
import ./sheet { GlidingSheet }
import ./workbench

var turns_to_face = true

// The two sheets share `close_up`, so that zooming in on one shows the same part of the other.
pub view MatchedSheet(side: Side, account: Account, edit close_up: Zoom) {
  live bench = workbench.bench
  live drawing = @bench.entry(side).drawing
  live figure = Figure(@drawing.molecule)
  live facing = marks.facing_pose(@bench, account.matching)
  live differences = marks.on(side, account)
  live excerpt = Excerpt.of(account, display.only_groups)
  live letter_spots = marks.letter_spots(@differences, @drawing.points)

  live cameras = camera.for_comparing(
    @bench.left.drawing,
    @bench.right.drawing,
    if @turns_to_face { @facing } else { Pose {} },
  )

  <Zoomable class="close-up" label="The {side.noun}'s drawing" zoom={edit @close_up} most={4.0}>
    <GlidingSheet
      id={side.name}
      role="group"
      aria-label="Atoms in the {side.noun}"
      camera={if side == :left { @cameras.0 } else { @cameras.1 }}
      start={camera.for_sketching(@drawing)}
    >
      view content(shown) {
        points = @drawing.points.map(point => shown.pose.apply(point))
        <g class="shared">
          <Wash patch={marks.shared_patch(side, account.matching)} points={points}/>
        </g>
        for at in @excerpt.listed {
          spot = @letter_spots[at].map(point => shown.pose.apply(point))
          <Difference index={at} mark={@differences[at]} points={points} letter_at={spot}/>
        }
        <Faults molecule={@drawing.molecule} points={points}/>
        <Structure figure={@figure} points={points}/>
        for at, place in account.matching.places key at {
          atom = side.atom_at(place) else continue
          spot = @figure.spot_beside(atom, points)
          <text class="number" x={spot.x} y={spot.y}>"{at + 1}"</text>
        }
        <AtomButtons side={side} matching={account.matching} points={points}/>
      }
    </GlidingSheet>
  </Zoomable>
  <footer>
    if side == :left {
      <span class="key"></span>
      <span class="tally">{sentences.shared_atoms(account.matching)}</span>
    } else {
      <label>
        <input type="checkbox" role="switch" checked={edit @turns_to_face}/>
        "Turn to face"
      </label>
      <span class="turn muted">{turn_caption(@facing)}</span>
    }
  </footer>
}

fn turn_caption(facing: Pose) -> Text {
  if not @turns_to_face { return "Shown as drawn" }
  turn = facing.description() else return "Already facing the catalog"
  "Shown {turn}"
}

view Wash(patch: Patch, points: List<Point>) {
  <g class="wash">
    for at, bond in patch.bonds key at {
      (from, to) = (points[bond.from], points[bond.to])
      <line x1={from.x} y1={from.y} x2={to.x} y2={to.y}/>
    }
    for atom in patch.atoms { <circle cx={points[atom].x} cy={points[atom].y}/> }
  </g>
}

view Difference(index: Size, mark: Mark, points: List<Point>, letter_at: Point?) {
  <g
    class="mark kind-{mark.kind.name}"
    class.faded={display.spotlight is some(other) and other != index}
  >
    <Wash patch={mark.patch} points={points}/>
    for atom in mark.sockets {
      <circle class="socket" cx={points[atom].x} cy={points[atom].y} r="7"/>
    }
    if letter_at is some(spot) {
      <g class="letter" transform="translate({spot.x} {spot.y})">
        <circle r="8.5"/>
        <text>{sentences.letter(index)}</text>
      </g>
    }
  </g>
}
