// How a drawing lies on the paper, and how to lay one so that it faces another.
import math { pi, tau }
import ./point { Point, centroid }

// A point is flipped, then turned, then shifted. `flip` is 1 as drawn and -1 when mirrored, and
// passes through the values between while a drawing is turning over.
pub data Pose { flip: F64 = 1.0, angle: F64 = 0.0, shift: Point = Point {} }

pub fn Pose.apply(self, point: Point) -> Point {
  Point { x: point.x * @flip, y: point.y }.turned(@angle) + @shift
}

pub fn Pose.is_mirrored(self) -> Bool { @flip < 0.0 }

// The pose that brings the first point of each pair as near as it can to the second.
pub fn facing(pairs: [(Point, Point)]) -> Pose {
  plain = best_turn(pairs, 1.0)
  mirrored = best_turn(pairs, -1.0)

  // A straight chain fits as well either way, and rounding shouldn't decide to mirror it.
  if misfit(mirrored, pairs) < misfit(plain, pairs) - 1.0 { mirrored } else { plain }
}

// The least-squares turn and shift, which in the plane have a closed form.
fn best_turn(pairs: [(Point, Point)], flip: F64) -> Pose {
  moving = pairs.map(pair => Pose { flip }.apply(pair.0))
  from = centroid(moving)
  to = centroid(pairs.map(pair => pair.1))
  var sine = 0.0, cosine = 0.0
  for at, (_, target) in pairs {
    sine += (moving[at] - from).cross(target - to)
    cosine += (moving[at] - from).dot(target - to)
  }

  angle = sine.atan2(cosine)
  Pose { flip, angle, shift: to - from.turned(angle) }
}

fn misfit(pose: Pose, pairs: [(Point, Point)]) -> F64 {
  pairs.sum(((point, target)) => pose.apply(point).distance_to(target).powi(2))
}

// The pose that's a share of the way to another, turning the short way round.
pub fn Pose.blend(self, other: Pose, share: F64) -> Pose {
  turn = (other.angle - @angle + pi).floor_mod(tau) - pi
  Pose {
    flip: @flip + (other.flip - @flip) * share,
    angle: @angle + turn * share,
    shift: @shift + (other.shift - @shift) * share,
  }
}

// What was done to a drawing, as in "mirrored and turned 30° clockwise". It's none if nothing was.
pub fn Pose.description(self) -> Text? {
  degrees = @angle.to_degrees().round().to_int_clamped(-180, 180)
  turn = match degrees.abs() {
    0 => return if @is_mirrored() { "mirrored" } else { none }
    180 => "turned 180°"
    else => "turned {degrees.abs()}° {if degrees > 0 { "clockwise" } else { "counterclockwise" }}"
  }

  if @is_mirrored() { "mirrored and {turn}" } else { turn }
}
