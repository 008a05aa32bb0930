// Changing a chain by pulling one piece of it somewhere else. The piece is lifted clear of the
// wall, so it can pass over sprockets.
import ./point { Line, Point, angle_near, polar }
import ./sides { encloses }
import ./sprocket { Sprocket }
import ./track { Leg, Track }

// A strand starts out at least this share of each sprocket's radius from its axle. That's 19 on the
// smallest, so a press that's a little off the chain is still on the same side of everything.
const clearance = 2.0 / 3.0

// The loop with one piece taken out. It starts on one side of the gap and ends on the other.
pub data Opening { rest: List<Point> }

pub fn Opening.through(self, hand: Point) -> List<Point> { @rest + [hand] }

pub fn Opening.strands(self, hand: Point) -> List<Point> { [@rest[@rest.size - 1], hand, @rest[0]] }

// Takes hold of the nearest run or arc that's within reach. A run comes away whole. With an arc, as
// much comes away as can go straight to the hand without jumping an axle.
pub fn grab(wall: [Sprocket], track: Track, at: Point, reach: F64) -> Opening? {
  leg = track.legs[nearest_leg(track, at)]
  if distance_to_leg(leg, at) > reach { return none }
  Opening { rest } = cut_out(track, at)
  if is_on_run(leg, at) { return Opening { rest } }

  angle = nearest_angle(leg, at)
  (held, corners) = (leg.center + polar(angle, leg.radius), leg.corners())
  share = (angle - leg.entry).abs() / leg.sweep
  split = (share * F64(corners.size - 1)).ceil().to_int_clamped(1, corners.size - 1)
  behind = left_in_place(wall, rest[rest.size - 1], corners[..split], held)
  ahead = left_in_place(wall, rest[0], corners[split..].reversed(), held)
  Opening { rest: ahead.reversed() + rest + behind }
}

// The chain goes from `start` by way of `corners` to `held`. These are the corners that must stay.
fn left_in_place(wall: [Sprocket], start: Point, corners: [Point], held: Point) -> List<Point> {
  way = [start] + corners + [held]
  for kept in 0..corners.size {
    if can_straighten(wall, way[kept..]) { return corners[..kept] }
  }

  corners
}

fn can_straighten(wall: [Sprocket], way: [Point]) -> Bool {
  strand = Line(way[0], way[way.size - 1])
  wall.all(sprocket => {
    axle = sprocket.center()
    strand.distance(axle) >= clearance * sprocket.radius() and not encloses(way, axle)
  })
}

// Takes out the nearest run, or the nearest arc with both its runs. That may jump axles.
pub fn cut_out(track: Track, at: Point) -> Opening {
  (legs, i) = (track.legs, nearest_leg(track, at))
  kept = legs[i + 1..] + legs[..if is_on_run(legs[i], at) { i + 1 } else { i }]
  Opening { rest: kept.flat_map(leg => leg.corners()) }
}

fn nearest_leg(track: Track, at: Point) -> Int {
  List.filled_by(track.legs.size, i => i).min_by(i => distance_to_leg(track.legs[i], at))
    else panic("a track has legs")
}

fn is_on_run(leg: Leg, at: Point) -> Bool { leg.run.distance(at) < distance_to_arc(leg, at) }

fn distance_to_leg(leg: Leg, at: Point) -> F64 {
  min(leg.run.distance(at), distance_to_arc(leg, at))
}

fn distance_to_arc(leg: Leg, at: Point) -> F64 {
  at.distance(leg.center + polar(nearest_angle(leg, at), leg.radius))
}

fn nearest_angle(leg: Leg, at: Point) -> F64 {
  middle = leg.angle_at(0.5)
  angle = angle_near((at - leg.center).angle(), middle)
  angle.clamp(middle - leg.sweep / 2.0, middle + leg.sweep / 2.0)
}
