import math { pi }
import random
import ./chain { tighten }
import ./helpers { any_wall, points, pulled_about, scribble, star }
import ./point { polar }
import ./sprocket { Sprocket }

fn saved_and_read(sketch: [Point]) -> List<Point> {
  json.decode<Sketch>(json.encode(Sketch { points: sketch })).points
}

test "any chain that's saved and read back is exactly the same chain" (seed: u32) {
  set_time_limit(2m)
  wall = any_wall(seed)
  for sketch in pulled_about(wall, seed, 12) + [star(seed), scribble(seed)] {
    chain = tighten(wall, sketch) catch refusal {
      expect refusal != :jumped
      continue
    }

    expect tighten(wall, saved_and_read(chain.track.outline())) == chain
  }
}

// A row of rims touches one slanted line, but for rounding, so each is barely held or barely
// missed.
test "a chain that only grazes its sprockets is the same when it's saved and read back" (
  seed: u32,
) {
  var rng = random.new(seed), wall: List<Sprocket> = [Sprocket { x: 400, y: 900, teeth: 20 }]
  slant = rng.float() * 0.3
  for i in 0..6 {
    size = Sprocket { x: 0, y: 0, teeth: 10 + rng.below(21) }
    axle = polar(slant, 240.0 * F64(i)) + polar(slant + pi / 2.0, size.radius())
    wall.push(Sprocket {
      ..size,
      x: axle.x.round().to_int_clamped(),
      y: axle.y.round().to_int_clamped(),
    })
  }

  rng.shuffle(edit wall)
  around = points([(-300, -300), (1600, -300), (1600, 1200), (-300, 1200)])
  chain = tighten(wall, each(around, around.reversed()))
  expect tighten(wall, saved_and_read(chain.track.outline())) == chain
}

// Storage can hold any number that JSON can, which leaves out only NaN and the infinities.
type Stored = F64 where it.is_finite()

test "no stored sketch, however wild, makes the tightening panic" (
  seed: u32,
  pairs: List<(Stored, Stored)>,
) {
  wall = any_wall(seed)
  sketch = saved_and_read(pairs.map(((x, y)) => Point(x, y)) + scribble(seed)[..2])
  chain = tighten(wall, sketch) catch _ { return }
  expect tighten(wall, chain.track.outline()) == chain
}

test "a number that's too large isn't read as infinity" {
  expect json.try_decode<Point>(`{"x":1e999,"y":0}`) is none
}

// Every loop wins. One may go over the upper idler, under the lower, or both, and the first two
// tie.
const diamond = Puzzle {
  wall: [
    Sprocket { x: 200, y: 300, teeth: 20, role: :crank },
    Sprocket { x: 600, y: 300, teeth: 20, role: :toy(:hen, :clockwise) },
    Sprocket { x: 400, y: 150, teeth: 10 },
    Sprocket { x: 400, y: 450, teeth: 10 },
  ],
  links: 99,
}

table Loop | top: Int | bottom: Int | links: Int {
  straight | 220      | 380         | 65
  over     | 50       | 380         | 69
  under    | 220      | 550         | 69
  both     | 50       | 550         | 72
}

fn Loop.chain(self) -> Chain {
  tighten(diamond.wall, points([(50, @top), (750, @top), (750, @bottom), (50, @bottom)]))
}

const first = Place.numbered(1)

// `known` is what the tab has heard of.
fn record(edit wins: Map<Text, Win>, known: Map<Text, Win>, place: Place, way: Loop, par: Int) {
  win = new_win(known, place, diamond, way.chain(), Score(way.links, par)) else return
  wins[win.key()] = json.decode<Win>(json.encode(win))
}

table Spot | place: Place {
  one      | :numbered(1)
  two      | :numbered(2)
  shared   | :shared("1")
}

test "a window's best chain is its first win with the fewest links, unless an old score has fewer" (
  old_score: Loop?,
  moves: List<(Spot, Loop)>,
) {
  set_time_limit(2m)
  var wins = Map<Text, Win>()
  if old_score is some(earlier) {
    wins["old"] = Win { place: first, score: Score(earlier.links, 65), sketch: [] }
  }

  for i, (spot, played) in moves {
    record(edit wins, copy wins, spot.place, played, 65)
    for it in Spot.all {
      ways = moves[..i + 1].filter(move => move.0 == it).map(move => move.1)
      earlier = if it == :one { old_score } else { none }
      fewest = (ways + [earlier].filter_map(way => way)).map(way => way.links).min()
      expect scores_from(wins).get(it.place)
        == fewest.map(n => Score { links: n, has_star: n == 65 })
      expect best_chain(wins, it.place, diamond)
        == ways.first_where(way => way.links == fewest)?.chain()
    }
  }
}

test "no score, star or best chain is lost, however little each tab has heard" (
  moves: List<(Loop, Bool, u8)>,
) {
  set_time_limit(2m)
  var wins = Map<Text, Win>(), history = [copy wins].list()
  for i, (way, earns_star, heard) in moves {
    record(edit wins, history[heard % history.size], first, way, if earns_star { 99 } else { 0 })
    history.push(wins)
    so_far = moves[..i + 1]
    links = so_far.map(move => move.0.links).min() else panic("there's one")
    expect scores_from(wins)[first] == Score { links, has_star: so_far.any(move => move.1) }
    expect best_chain(wins, first, diamond)?.links() == links
  }
}

test "a best chain that wouldn't earn its score counts as none, until the score is matched" {
  var wins = Map<Text, Win>()
  record(edit wins, copy wins, first, :over, 69)
  expect best_chain(wins, first, Puzzle { ..diamond, links: 68 }) is none

  // The first falls off, and the others win with more links than the score, and with fewer.
  wins["star/69/1"].sketch = each(
    points([(0, 0), (9, 0), (9, 9)]),
    Loop.both.chain().track.outline(),
    Loop.straight.chain().track.outline(),
  )
  expect best_chain(wins, first, diamond) is none
  record(edit wins, copy wins, first, :both, 69)
  expect best_chain(wins, first, diamond) is none
  record(edit wins, copy wins, first, :under, 69)
  expect best_chain(wins, first, diamond) == Loop.under.chain()
  expect scores_from(wins)[first] == Score { links: 69, has_star: true }
}
