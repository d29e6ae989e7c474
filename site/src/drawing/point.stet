// Points on the paper, with y pointing down. Angles are in radians, and run clockwise.
import json { Json }

pub data Point { x: F64 = 0.0, y: F64 = 0.0 }
pub Point is vector
pub Point is Json

pub fn Point.polar(angle: F64, length: F64) -> Point {
  Point { x: angle.cos() * length, y: angle.sin() * length }
}

pub fn Point.length(self) -> F64 { @x.hypot(@y) }
pub fn Point.distance_to(self, other: Point) -> F64 { (other - self).length() }
pub fn Point.angle_to(self, other: Point) -> F64 { (other.y - @y).atan2(other.x - @x) }
pub fn Point.dot(self, other: Point) -> F64 { @x * other.x + @y * other.y }

// This is positive if the other lies clockwise of this one.
pub fn Point.cross(self, other: Point) -> F64 { @x * other.y - @y * other.x }

pub fn Point.turned(self, angle: F64) -> Point {
  Point { x: @x * angle.cos() - @y * angle.sin(), y: @x * angle.sin() + @y * angle.cos() }
}

// The point that's a distance along the way to another.
pub fn Point.toward(self, other: Point, distance: F64) -> Point {
  self + Point.polar(@angle_to(other), distance)
}

pub fn Point.distance_to_segment(self, from: Point, to: Point) -> F64 {
  along = to - from
  if along.length() == 0.0 { return @distance_to(from) }
  share = ((self - from).dot(along) / along.dot(along)).clamp(0.0, 1.0)
  @distance_to(from + along * share)
}

// The average of some points, or the origin if there are none.
pub fn centroid(points: [Point]) -> Point {
  if points.is_empty() { return Point {} }
  Point { x: points.sum(point => point.x), y: points.sum(point => point.y) } / F64(points.size)
}

// The middle of the box that just holds some points.
pub fn middle(points: [Point]) -> Point {
  Point { x: midrange(points.map(point => point.x)), y: midrange(points.map(point => point.y)) }
}

fn midrange(numbers: [F64]) -> F64 {
  var low = numbers.first() else return 0.0
  var high = low
  for number in numbers { (low, high) = (min(low, number), max(high, number)) }
  (low + high) / 2.0
}

expect middle([Point { x: 1.0, y: 8.0 }, Point { x: 2.0 }, Point { x: 9.0 }])
  == Point { x: 5.0, y: 4.0 }

expect Point { x: 7.0, y: 4.0 }.distance_to_segment(Point {}, Point { x: 4.0 }) == 5.0
expect Point { x: 1.0, y: 4.0 }.distance_to_segment(Point {}, Point { x: 4.0 }) == 4.0
