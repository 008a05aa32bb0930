import math { pi }
import random
import ./chain { tighten }
import ./helpers { any_wall, points, pulled_about, scribble, star }
import ./point { polar }
import ./sprocket { Sprocket }

fn saved_and_read(sketch: [Point]) -> List<Point> {
  var progress = Progress()
  progress.keep_sketch(7, sketch)
  json.decode<Progress>(json.encode(progress)).sketches[7]
}

test "any chain that's saved and read back is exactly the same chain" (seed: u32) {
  set_time_limit(2m)
  wall = any_wall(seed)
  for sketch in pulled_about(wall, seed, 12) + [star(seed), scribble(seed)] {
    chain = tighten(wall, sketch) catch refusal {
      expect refusal != :jumped
      continue
    }

    expect tighten(wall, saved_and_read(chain.track.outline())) == chain
  }
}

// A row of rims touches one slanted line, but for rounding, so each is barely held or barely
// missed.
test "so is a chain that only grazes its sprockets" (seed: u32) {
  var rng = random.new(seed), wall: List<Sprocket> = [Sprocket { x: 400, y: 900, teeth: 20 }]
  slant = rng.float() * 0.3
  for i in 0..6 {
    size = Sprocket { x: 0, y: 0, teeth: 10 + rng.below(21) }
    axle = polar(slant, 240.0 * F64(i)) + polar(slant + pi / 2.0, size.radius())
    wall.push(Sprocket {
      ..size,
      x: axle.x.round().to_int_clamped(),
      y: axle.y.round().to_int_clamped(),
    })
  }

  rng.shuffle(edit wall)
  around = points([(-300, -300), (1600, -300), (1600, 1200), (-300, 1200)])
  chain = tighten(wall, each(around, around.reversed()))
  expect tighten(wall, saved_and_read(chain.track.outline())) == chain
}

// Storage can hold any number that JSON can, which leaves out only NaN and the infinities.
type Stored = F64 where it.is_finite()

test "no stored sketch, however wild, makes the tightening panic" (
  seed: u32,
  pairs: List<(Stored, Stored)>,
) {
  wall = any_wall(seed)
  sketch = saved_and_read(pairs.map(((x, y)) => Point(x, y)) + scribble(seed)[..2])
  chain = tighten(wall, sketch) catch _ { return }
  expect tighten(wall, chain.track.outline()) == chain
}

test "a number that's too large isn't read as infinity" {
  expect json.try_decode<Point>(`{"x":1e999,"y":0}`) is none
}

// Every loop wins. One may go over the upper idler, under the lower, or both, and the first two
// tie.
const diamond = Puzzle {
  wall: [
    Sprocket { x: 200, y: 300, teeth: 20, role: :crank },
    Sprocket { x: 600, y: 300, teeth: 20, role: :toy(:hen, :clockwise) },
    Sprocket { x: 400, y: 150, teeth: 10 },
    Sprocket { x: 400, y: 450, teeth: 10 },
  ],
  links: 99,
}

table Loop | top: Int | bottom: Int | links: Int {
  straight | 220      | 380         | 65
  over     | 50       | 380         | 69
  under    | 220      | 550         | 69
  both     | 50       | 550         | 72
}

fn Loop.chain(self) -> Chain {
  tighten(diamond.wall, points([(50, @top), (750, @top), (750, @bottom), (50, @bottom)]))
}

type Move = win(Loop) | fit(Loop) | win_elsewhere(Loop) | reload

test "the best chain is the first win with the fewest links, unless an old score has fewer" (
  old_score: Loop?,
  moves: List<Move>,
) {
  var progress = Progress(), wins = List<Loop>()
  if old_score is some(earlier) { progress.scores[1] = Score(earlier.links, 65) }
  for move in moves {
    match move {
      :win(way) => {
        progress.record(1, diamond, way.chain(), Score(way.links, 65))
        wins.push(way)
      }
      :fit(way) => progress.keep_sketch(1, way.chain().track.outline())
      :win_elsewhere(way) => progress.record(2, diamond, way.chain(), Score(way.links, 65))
      :reload => progress = json.decode<Progress>(json.encode(progress))
    }

    fewest = (wins + [old_score].filter_map(it => it)).map(way => way.links).min()
    best = wins.first_where(way => way.links == fewest)
    expect progress.scores.get(1)?.links == fewest
    expect progress.best_chain(1, diamond) == best?.chain()
  }
}

test "a best chain that wouldn't earn its score counts as none, until the score is matched" {
  var progress = Progress()
  progress.record(1, diamond, Loop.over.chain(), Score(69, 69))
  expect progress.best_chain(1, Puzzle { ..diamond, links: 68 }) is none

  // The first falls off, and the others win with more links than the score, and with fewer.
  progress.best_sketches[1] = each(
    points([(0, 0), (9, 0), (9, 9)]),
    Loop.both.chain().track.outline(),
    Loop.straight.chain().track.outline(),
  )
  expect progress.best_chain(1, diamond) is none
  progress.record(1, diamond, Loop.both.chain(), Score(72, 69))
  expect progress.best_chain(1, diamond) is none
  progress.record(1, diamond, Loop.under.chain(), Score(69, 69))
  expect progress.best_chain(1, diamond) == Loop.under.chain()
  expect progress.scores[1] == Score { links: 69, has_star: true }
}
