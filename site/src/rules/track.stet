// The line that a tight chain follows: an arc on a sprocket, a straight run, an arc, and so on.
import math { pi, tau }
import ./point { Line, Point, polar }
import ./sides { Pass }
import ./sprocket { Spin, Sprocket }

// The chain meets a sprocket at the angle `entry`, stays on it for `sweep` radians, and leaves
// along `run`.
pub data Leg {
  sprocket: Size,
  spin: Spin,
  center: Point,
  radius: F64,
  entry: F64,
  sweep: F64,
  run: Line,
}

pub fn Leg.new(wall: [Sprocket], pass: Pass, arriving: Line, sweep: F64, run: Line) -> Leg {
  (center, radius) = (wall[pass.sprocket].center(), wall[pass.sprocket].radius())
  entry = (arriving.to - center).angle()
  Leg { sprocket: pass.sprocket, spin: pass.spin, center, radius, entry, sweep, run }
}

pub fn Leg.arc_length(self) -> F64 { @radius * @sweep }

pub fn Leg.length(self) -> F64 { @arc_length() + @run.length() }

// The angle from the axle to a place on the arc, for a `share` of it from 0 to 1.
pub fn Leg.angle_at(self, share: F64) -> F64 { @entry + @spin.sign * @sweep * share }

pub fn Leg.on_arc(self, share: F64) -> Point { @center + polar(@angle_at(share), @radius) }

// Enough points of the arc to show on which side of the axle it goes.
pub fn Leg.corners(self) -> List<Point> { List.filled_by(5, i => @on_arc(F64(i) / 4.0)) }

pub data Track { legs: List<Leg> }

pub fn Track.length(self) -> F64 { @legs.sum(leg => leg.length()) }

pub fn Track.route(self) -> List<Pass> {
  @legs.map(leg => Pass { sprocket: leg.sprocket, spin: leg.spin })
}

// A sketch that tightens to this track.
pub fn Track.outline(self) -> List<Point> { @legs.flat_map(leg => leg.corners()) }

// The point that's `distance` along the track from the start of its first arc.
pub fn Track.at(self, distance: F64) -> Point {
  var left = distance
  for leg in @legs {
    if left < leg.arc_length() { return leg.on_arc(left / leg.arc_length()) }
    left -= leg.arc_length()
    if left < leg.run.length() { return leg.run.at(left / leg.run.length()) }
    left -= leg.run.length()
  }

  @legs[0].on_arc(0.0)
}

// The straight run from one sprocket to another, if both were `scale` times their real size.
pub fn tangent(wall: [Sprocket], from: Pass, to: Pass, scale: F64 = 1.0) -> Line {
  (first, second) = (wall[from.sprocket], wall[to.sprocket])
  axles = Line(first.center(), second.center())
  first_offset = first.radius() * from.spin.sign * scale
  second_offset = second.radius() * to.spin.sign * scale
  heading = axles.heading() + ((first_offset - second_offset) / axles.length()).asin()
  leftward = polar(heading - pi / 2.0, 1.0)
  Line(axles.from + leftward * first_offset, axles.to + leftward * second_offset)
}

// How far the chain bends between two runs, in the direction of `spin`, give or take whole turns.
pub fn bend(arriving: Line, leaving: Line, spin: Spin) -> F64 {
  (leaving.heading() - arriving.heading()) * spin.sign
}

// A sketch that goes by these sprockets in turn, and less than once around each.
pub fn sketch_along(wall: [Sprocket], route: [Pass]) -> List<Point> {
  var sketch = List<Point>()
  for i, pass in route {
    arriving = tangent(wall, route[(i + route.size - 1) % route.size], pass)
    leaving = tangent(wall, pass, route[(i + 1) % route.size])
    sweep = bend(arriving, leaving, pass.spin).floor_mod(tau)
    sketch.append(Leg(wall, pass, arriving, sweep, leaving).corners())
  }

  sketch
}
