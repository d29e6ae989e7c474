// Fits drawings onto their sheets. A sheet has its origin in the middle.
import ./drawing { Drawing }
import ./point { Point, middle }
import ./pose { Pose }

pub const sheet_width = 600.0
pub const sheet_height = 360.0

// This leaves room for lettering, and for one more bond.
const margin = 48.0

pub data Camera { pose: Pose = Pose {}, zoom: F64 = 1.0 }

pub fn Camera.blend(self, other: Camera, share: F64) -> Camera {
  Camera { pose: @pose.blend(other.pose, share), zoom: @zoom + (other.zoom - @zoom) * share }
}

// While it's being sketched a drawing stays put, and only shrinks when it nears the edge.
pub fn for_sketching(drawing: Drawing) -> Camera {
  Camera { zoom: zoom_to_fit(drawing.points, 1.0) }
}

// Shows two drawings at one scale, each in the middle of its own sheet, with the right one posed.
pub fn for_comparing(left: Drawing, right: Drawing, pose: Pose) -> (Camera, Camera) {
  right_middle = middle(right.points.map(point => pose.apply(point)))
  left_pose = Pose { shift: middle(left.points) * -1.0 }
  right_pose = Pose { ..pose, shift: pose.shift - right_middle }
  shown = left.points.map(point => left_pose.apply(point))
    + right.points.map(point => right_pose.apply(point))
  zoom = zoom_to_fit(shown, 1.3)
  (Camera { pose: left_pose, zoom }, Camera { pose: right_pose, zoom })
}

fn zoom_to_fit(points: [Point], most: F64) -> F64 {
  var zoom = most
  for point in points {
    zoom = min(zoom, sheet_width / 2.0 / (point.x.abs() + margin))
    zoom = min(zoom, sheet_height / 2.0 / (point.y.abs() + margin))
  }

  zoom
}

expect zoom_to_fit([Point { x: 100.0 }], 1.0) == 1.0

expect zoom_to_fit([Point { x: -552.0 }], 1.0) == 0.5
  and zoom_to_fit([Point { y: 672.0 }], 1.0) == 0.25
