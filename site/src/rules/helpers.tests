import math { tau }
import random
import ./chain { Chain, Draft, tighten }
import ./displays { high_street }
import ./point { Point, polar }
import ./pull { cut_out }
import ./sides { Pass }
import ./sprocket { Sprocket, Teeth, wall_height, wall_width }

pub fn points(pairs: [(Int, Int)]) -> List<Point> { pairs.map(((x, y)) => Point(F64(x), F64(y))) }

pub fn idlers(teeth: Teeth, places: [(Int, Int)]) -> List<Sprocket> {
  places.map(((x, y)) => Sprocket { x, y, teeth })
}

pub fn moved(wall: [Sprocket], i: Int, x: Int, y: Int) -> List<Sprocket> {
  wall.map(sprocket => if sprocket == wall[i] { Sprocket { ..sprocket, x, y } } else { sprocket })
}

pub fn cw(sprocket: Size) -> Pass { Pass { sprocket, spin: :clockwise } }

pub fn ccw(sprocket: Size) -> Pass { Pass { sprocket, spin: :counterclockwise } }

// Twelve sprockets of mixed sizes. For an even seed they're on an exact grid, which is full of
// ties.
pub fn random_wall(seed: u32) -> List<Sprocket> {
  var rng = random.new(seed), wall = List<Sprocket>()
  wobble = if seed % 2 == 0 { 1 } else { 40 }
  sizes: List<Teeth> = [10, 10, 20, 30]
  for i in 0..12 {
    x = 150 + i % 4 * 230 + rng.below(wobble)
    y = 120 + i / 4 * 230 + rng.below(wobble)
    wall.push(Sprocket { x, y, teeth: sizes[rng.below(4)] })
  }

  wall
}

// Points in no order, so that it nearly always crosses itself. Some fall on axles or plumb lines.
pub fn scribble(seed: u32) -> List<Point> {
  var rng = random.stream(seed, 1), corners = List<Point>()
  for _ in 0..3 + rng.below(16) {
    corners.push(Point(F64(35 + 115 * rng.below(9)), F64(5 + 23 * rng.below(31))))
  }

  corners
}

// A star-shaped loop, which never crosses itself.
pub fn star(seed: u32) -> List<Point> {
  var rng = random.stream(seed, 2), corners = List<Point>()
  count = 5 + rng.below(14)
  for i in 0..count {
    angle = tau * (F64(i) + rng.float() * 0.9) / F64(count)
    corners.push(Point(500, 350) + polar(angle, 60.0 + rng.float() * 520.0))
  }

  if rng.chance(0.5) { corners } else { corners.reversed() }
}

// One of the shop's own walls, or a random one.
pub fn any_wall(seed: u32) -> List<Sprocket> {
  if seed % 3 == 0 { random_wall(seed) } else { high_street[seed / 3 % 12].puzzle.wall }
}

// The sketches that come of pulling a loop about at random, including those that are refused. They
// weave more than a star does, and have more near misses.
pub fn pulled_about(wall: [Sprocket], seed: u32, pulls: Size) -> List<List<Point>> {
  var rng = random.stream(seed, 3), sketches = List<List<Point>>()
  var draft = Draft(wall, points([(0, 0), (1120, 0), (1120, 800), (0, 800)]))
  for _ in 0..pulls {
    place = draft.track.at(rng.float() * draft.track.length())
    opening = cut_out(draft.track, place)
    sketch = opening.through(Point(rng.float() * wall_width, rng.float() * wall_height))
    sketches.push(sketch)
    draft = Draft(wall, sketch) catch _ { continue }
  }

  sketches
}

// The chain that's on the wall after a dozen such pulls.
pub fn woven_chain(wall: [Sprocket], seed: u32) -> Chain? {
  for sketch in reverse pulled_about(wall, seed, 12) {
    return tighten(wall, sketch) catch _ { continue }
  }

  none
}

// Whether there's room to sketch all the way around each sprocket.
pub fn is_roomy(wall: [Sprocket]) -> Bool {
  wall.all(a => {
    (center, reach) = (a.center(), a.radius() + 30.0)
    reach <= center.x <= wall_width - reach
      and reach <= center.y <= wall_height - reach
      and wall.count(b => center.distance(b.center()) < a.radius() + b.radius() + 60.0) == 1
  })
}
