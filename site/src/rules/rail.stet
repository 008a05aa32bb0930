// The rule that a chain never rubs itself, however far the crank has moved it. The rollers visit
// every place on the track, so it's the track that has to keep its distance.
//
// A rail is a track in whole hundredths of a unit: each run is one straight piece, and each arc is
// a row of short ones. Two pieces keep clear if a lane of the right width fits between them.
import ./point { Line, Point }
import ./rollers { Roller, precision, spread }
import ./sprocket { pitch }
import ./track { Leg, Track }

// An arc's pieces are so short that they stray from it by less than three hundredths.
const arc_step = pitch / 8.0

// Rollers keep 1600 apart at rest, and the rest of this covers the straying and the rounding. So
// where they happen to rest never decides whether a loop is refused.
const lane_width = 1605

// `start` and `end` are measured along the track.
pub data Piece { from: Roller, to: Roller, start: Size, end: Size }

pub data Rail { pieces: List<Piece>, length: Size }

pub fn Rail.new(track: Track) -> Rail {
  var stops = List<(Roller, Size)>(), along = 0.0
  for leg in track.legs {
    for distance in cuts(leg) {
      place = leg.on_arc(distance / leg.arc_length())
      stops.push((Roller.near(place), hundredths(along + distance)))
    }

    along += leg.length()
  }

  stops.push((stops[0].0, hundredths(along)))
  pieces = List.filled_by(stops.size - 1, i => {
    ((from, start), (to, end)) = (stops[i], stops[i + 1])
    Piece { from, to, start, end }
  })

  Rail { pieces, length: hundredths(along) }
}

fn hundredths(length: F64) -> Size {
  (length * precision).round().to_int_clamped(0, 1_000_000_000)
}

// Every arc on a sprocket is cut at the same angles, so a gap is judged the same in any chain.
fn cuts(leg: Leg) -> List<F64> {
  var distances: List<F64> = [0.0]
  var next = (-leg.spin.sign * leg.entry * leg.radius).floor_mod(arc_step)
  while next < leg.arc_length() {
    distances.push(next)
    next += arc_step
  }

  distances + [leg.arc_length()]
}

pub spec fn Rail.is_clear(self) -> Bool {
  opaque

  every a in @pieces {
    every b in @pieces { @keeps_clear(a, b) or @keeps_clear(b, a) }
  }
}

// Goes from left to right, so that each piece is only compared with those above and below it.
pub fn Rail.find_rub(self) -> Point? {
  claim if result is none { @is_clear() }

  pieces = @pieces.sorted_by(piece => piece.left())
  for i, a in pieces {
    invariant every done in 0..i {
      every j in done..pieces.size { @keeps_clear(pieces[done], pieces[j]) }
    }

    for j in i..pieces.size {
      invariant every done in i..j { @keeps_clear(a, pieces[done]) }

      b = pieces[j]
      if b.left() - a.right() >= lane_width { break }
      if not @keeps_clear(a, b) { return narrows(a, b).at(0.5) }
    }
  }

  none
}

fn Piece.left(self) -> Int { min(@from.x, @to.x) }

fn Piece.right(self) -> Int { max(@from.x, @to.x) }

fn Rail.keeps_clear(self, a: Piece, b: Piece) -> Bool {
  @are_within_a_link(a, b)
    or has_lane(a, b, downward)
    or has_lane(b, a, downward)
    or has_lane(a, b, rightward)
    or has_lane(a, b, across(a, b))
}

fn Rail.are_within_a_link(self, a: Piece, b: Piece) -> Bool {
  one_way = max(a.start, b.start) - min(a.end, b.end)
  other_way = @length - max(a.end, b.end) + min(a.start, b.start)
  min(one_way, other_way) < 1800
}

// The length of a direction.
const unit = 1_000_000

type Component = Int where -unit <= it <= unit

data Direction { x: Component, y: Component }

const rightward = Direction { x: unit, y: 0 }
const downward = Direction { x: 0, y: unit }

fn Direction.reach(self, place: Roller) -> Int { @x * place.x + @y * place.y }

// Both ends of b are a lane's width further this way than both ends of a.
fn has_lane(a: Piece, b: Piece, way: Direction) -> Bool {
  room = min(way.reach(b.from), way.reach(b.to)) - max(way.reach(a.from), way.reach(a.to))
  room >= lane_width * unit and way.x * way.x + way.y * way.y <= unit * unit
}

// This only proposes a direction. A poor one could refuse a good chain, but not pass a bad one.
fn across(a: Piece, b: Piece) -> Direction {
  gap = narrows(a, b)

  // It's a little short, so that rounding can't make it too long.
  way = (gap.to - gap.from) * (F64(unit - 1) / max(gap.length(), 1.0))
  Direction {
    x: way.x.round().to_int_clamped(-unit, unit),
    y: way.y.round().to_int_clamped(-unit, unit),
  }
}

fn narrows(a: Piece, b: Piece) -> Line { a.line().shortest_to(b.line()) }

fn Piece.line(self) -> Line { Line(@from.point(), @to.point()) }

// If there's a link's length of chain between two pieces, both ways around, then no place on one is
// within 16.05 units of any place on the other.
pub proof fn pieces_never_rub(rail: Rail, i: Int, j: Int, s: Int, t: Int, whole: Int) {
  require rail.is_clear(), 0 <= i < rail.pieces.size, 0 <= j < rail.pieces.size

  spec a = rail.pieces[i]
  spec b = rail.pieces[j]

  require b.start - a.end >= 1800, rail.length - b.end + a.start >= 1800
  require 0 <= s <= whole, 0 <= t <= whole

  claim spread(a.from, a.to, b.from, b.to, s, t, whole) >= 1605 * 1605 * whole * whole

  lane_keeps_apart(a, b, downward, s, t, whole)
  lane_keeps_apart(b, a, downward, t, s, whole)
  lane_keeps_apart(a, b, rightward, s, t, whole)
  lane_keeps_apart(a, b, across(a, b), s, t, whole)
  lane_keeps_apart(b, a, rightward, t, s, whole)
  lane_keeps_apart(b, a, across(b, a), t, s, whole)
}

proof fn lane_keeps_apart(a: Piece, b: Piece, way: Direction, s: Int, t: Int, whole: Int) {
  require 0 <= s <= whole, 0 <= t <= whole

  claim if has_lane(a, b, way) {
    spread(a.from, a.to, b.from, b.to, s, t, whole) >= lane_width * lane_width * whole * whole
  }

  if not has_lane(a, b, way) { return }
  x = (whole - t) * b.from.x + t * b.to.x - (whole - s) * a.from.x - s * a.to.x
  y = (whole - t) * b.from.y + t * b.to.y - (whole - s) * a.from.y - s * a.to.y

  // A place on a piece is no further into the lane than its ends are.
  curb = max(way.reach(a.from), way.reach(a.to))
  mul_monotonic(way.reach(a.from), curb, whole - s)

  // With its other end, that keeps all of a behind the curb.
  mul_monotonic(way.reach(a.to), curb, s)
  no_shorter_than_shadow(x, y, way.x, way.y, lane_width * whole)
}

// A step of (x, y) is at least as long as the distance that it covers in the direction (u, v).
proof fn no_shorter_than_shadow(x: Int, y: Int, u: Int, v: Int, least: Int) {
  require u * u + v * v <= unit * unit, 0 <= least * unit <= u * x + v * y
  claim x * x + y * y >= least * least

  (along, aside) = (u * x + v * y, u * y - v * x)

  // This is Pythagoras, on the parts of the step that go along the direction and aside from it.
  prove (u * u + v * v) * (x * x + y * y) == along * along + aside * aside
  squares_grow(least * unit, along)
  squares_grow(0, aside)
}

proof fn squares_grow(small: Int, large: Int) {
  require 0 <= small <= max(large, -large)
  claim small * small <= large * large
}
