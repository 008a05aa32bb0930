// Points on the wall. As in SVG, y grows downward, so an angle grows clockwise.
import json { Json }
import math { tau }

pub data Point { x: F64, y: F64 }
pub Point is vector
pub Point is Json

pub fn Point.new(x: F64, y: F64) -> Point { Point { x, y } }

pub fn polar(angle: F64, radius: F64) -> Point { Point(angle.cos(), angle.sin()) * radius }

pub fn Point.dot(self, other: Point) -> F64 { @x * other.x + @y * other.y }

pub fn Point.length(self) -> F64 { @dot(self).sqrt() }

pub fn Point.angle(self) -> F64 { @y.atan2(@x) }

pub fn Point.distance(self, other: Point) -> F64 { (other - self).length() }

// Adds whole turns to `angle`, to bring it as close to `target` as it can be.
pub fn angle_near(angle: F64, target: F64) -> F64 { angle + tau * ((target - angle) / tau).round() }

pub data Line { from: Point, to: Point }

pub fn Line.new(from: Point, to: Point) -> Line { Line { from, to } }

pub fn Line.length(self) -> F64 { @from.distance(@to) }

pub fn Line.heading(self) -> F64 { (@to - @from).angle() }

pub fn Line.at(self, share: F64) -> Point { @from + (@to - @from) * share }

// This is positive for a point on the right of someone who walks the line, and it grows with the
// point's distance from it.
pub fn Line.rightness(self, point: Point) -> F64 {
  (along, out) = (@to - @from, point - @from)
  along.x * out.y - along.y * out.x
}

pub fn Line.nearest(self, point: Point) -> Point {
  along = @to - @from
  if along.dot(along) == 0.0 { return @from }
  share = (point - @from).dot(along) / along.dot(along)
  @at(share.clamp(0.0, 1.0))
}

pub fn Line.distance(self, point: Point) -> F64 { @nearest(point).distance(point) }

// The shortest way from this line to another that doesn't cross it.
pub fn Line.shortest_to(self, other: Line) -> Line {
  ways = [
    Line(@from, other.nearest(@from)),
    Line(@to, other.nearest(@to)),
    Line(@nearest(other.from), other.from),
    Line(@nearest(other.to), other.to),
  ]
  ways.min_by(way => way.length()) else panic("there are four ways")
}

pub fn Line.crosses(self, other: Line) -> Bool {
  @rightness(other.from) * @rightness(other.to) < 0.0
    and other.rightness(@from) * other.rightness(@to) < 0.0
}

// The sides of the closed loop that goes through `corners`.
pub fn edges(corners: [Point]) -> List<Line> {
  List.filled_by(corners.size, i => Line(corners[i], corners[(i + 1) % corners.size]))
}
