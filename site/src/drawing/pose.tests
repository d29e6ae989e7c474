const hook = [Point {}, Point { x: 40.0 }, Point { x: 80.0 }, Point { x: 80.0, y: 40.0 }]

fn pose_to(target: Pose) -> Pose { facing(hook.map(point => (point, target.apply(point)))) }

test "a shape is brought back from any pose" (degrees: u16, is_mirrored: Bool, x: i8, y: i8) {
  target = Pose {
    flip: if is_mirrored { -1.0 } else { 1.0 },
    angle: F64(degrees).to_radians(),
    shift: Point { x: F64(x), y: F64(y) },
  }

  found = pose_to(target)
  expect found.is_mirrored() == is_mirrored
  expect hook.all(point => found.apply(point).distance_to(target.apply(point)) < 0.001)
}

test "nothing, one point and a straight line aren't mirrored" {
  expect facing([]) == Pose {}
  expect facing([(hook[1], hook[3])]).apply(hook[1]) == hook[3]
  expect not facing(hook[..3].map(point => (point, point.turned(1.0)))).is_mirrored()
}

test "a pose is put into words" {
  expect pose_to(Pose {}).description() is none
  expect pose_to(Pose { flip: -1.0 }).description() == "mirrored"
  expect pose_to(Pose { angle: pi }).description() == "turned 180°"
  expect pose_to(Pose { angle: pi / 6.0 }).description() == "turned 30° clockwise"
  expect pose_to(Pose { flip: -1.0, angle: -pi / 2.0 }).description()
    == "mirrored and turned 90° counterclockwise"
}

test "a blend turns the short way round" {
  expect Pose { angle: 3.0 }.blend(Pose { angle: -3.0 }, 0.5).angle.is_near(pi, 0.001)
}
