// Changing a chain by pulling one piece of it somewhere else. The piece is lifted clear of the
// wall, so it can pass over sprockets.
import ./point { Point, angle_near, polar }
import ./track { Leg, Track }

// The loop with one piece taken out. It starts on one side of the gap and ends on the other.
pub data Opening { rest: List<Point> }

pub fn Opening.through(self, hand: Point) -> List<Point> { @rest + [hand] }

pub fn Opening.strands(self, hand: Point) -> List<Point> { [@rest[@rest.size - 1], hand, @rest[0]] }

// Takes hold of the nearest run or arc that's within reach. An arc comes away with both its runs.
pub fn grab(track: Track, at: Point, reach: F64) -> Opening? {
  legs = track.legs
  i = try List.filled_by(legs.size, n => n).min_by(n => distance_to_leg(legs[n], at))
  if distance_to_leg(legs[i], at) > reach { return none }

  is_on_run = legs[i].run.distance(at) < distance_to_arc(legs[i], at)
  kept = legs[i + 1..] + legs[..if is_on_run { i + 1 } else { i }]
  Opening { rest: kept.flat_map(leg => leg.corners()) }
}

fn distance_to_leg(leg: Leg, at: Point) -> F64 {
  min(leg.run.distance(at), distance_to_arc(leg, at))
}

fn distance_to_arc(leg: Leg, at: Point) -> F64 {
  middle = leg.angle_at(0.5)
  angle = angle_near((at - leg.center).angle(), middle)
  nearest = angle.clamp(middle - leg.sweep / 2.0, middle + leg.sweep / 2.0)
  at.distance(leg.center + polar(nearest, leg.radius))
}
