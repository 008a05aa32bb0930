import math { pi }
import random
import ./chain { tighten }
import ./helpers { any_wall, points, pulled_about, scribble, star }
import ./point { polar }
import ./sprocket { Sprocket }

fn saved_and_read(sketch: [Point]) -> List<Point> {
  json.decode<Sketch>(json.encode(Sketch { points: sketch })).points
}

test "any chain that's saved and read back is exactly the same chain" (seed: u32) {
  set_time_limit(2m)
  wall = any_wall(seed)
  for sketch in pulled_about(wall, seed, 12) + [star(seed), scribble(seed)] {
    chain = tighten(wall, sketch) catch refusal {
      expect refusal != :jumped
      continue
    }

    expect tighten(wall, saved_and_read(chain.track.outline())) == chain
  }
}

// A row of rims touches one slanted line, but for rounding, so each is barely held or barely
// missed.
test "a chain that only grazes its sprockets is the same when it's saved and read back" (
  seed: u32,
) {
  var rng = random.new(seed), wall: List<Sprocket> = [Sprocket { x: 400, y: 900, teeth: 20 }]
  slant = rng.float() * 0.3
  for i in 0..6 {
    size = Sprocket { x: 0, y: 0, teeth: 10 + rng.below(21) }
    axle = polar(slant, 240.0 * F64(i)) + polar(slant + pi / 2.0, size.radius())
    wall.push(Sprocket {
      ..size,
      x: axle.x.round().to_int_clamped(),
      y: axle.y.round().to_int_clamped(),
    })
  }

  rng.shuffle(edit wall)
  around = points([(-300, -300), (1600, -300), (1600, 1200), (-300, 1200)])
  chain = tighten(wall, each(around, around.reversed()))
  expect tighten(wall, saved_and_read(chain.track.outline())) == chain
}

// Storage can hold any number that JSON can, which leaves out only NaN and the infinities.
type Stored = F64 where it.is_finite()

test "no stored sketch, however wild, makes the tightening panic" (
  seed: u32,
  pairs: List<(Stored, Stored)>,
) {
  wall = any_wall(seed)
  sketch = saved_and_read(pairs.map(((x, y)) => Point(x, y)) + scribble(seed)[..2])
  chain = tighten(wall, sketch) catch _ { return }
  expect tighten(wall, chain.track.outline()) == chain
}

test "a number that's too large isn't read as infinity" {
  expect json.try_decode<Point>(`{"x":1e999,"y":0}`) is none
}

test "the keys that play is saved under never change" {
  (third, shared) = (Place.numbered(3), Place.shared("AE"))
  expect [key_for(third), key_for(shared), bench_key] == ["3", "shared/AE", "now"]
  expect [old_key_for(third), old_key_for(shared), old_bench_key]
    == ["old/3", "old/shared/AE", "old"]
  win = Win { place: shared, score: Score(151, 151), sketch: [Point(1, 1), Point(2, 2)] }
  expect win.key() == "star/151/shared/AE" and win.old_key() == "old/2/star/151/shared/AE"
  expect Win { ..win, place: third, score: Score(152, 151) }.key() == "done/152/3"
}
