import random
import ./cases { chain_on, harbor, long_pinch, side_dip, top_dip, waist }
import ./chain { tighten }
import ./displays { high_street }
import ./helpers { any_wall, ccw, cw, idlers, is_roomy, moved, points, woven_chain }
import ./sides { passes }
import ./sprocket { Spin }
import ./taut { pull_tight }
import ./track { Track }

fn carried(wall: [Sprocket], places: [(Int, Int)], i: Int, x: Int, y: Int) -> Chain? {
  carry(chain_on(wall, places), wall, moved(wall, i, x, y))
}

test "a chain goes along with a nudge, and pulls tight again" {
  expect carried(harbor, top_dip, 4, 400, 100)?.links() == 152
  expect carried(harbor, top_dip, 2, 940, 530)?.links() == 153
  expect carried(harbor, top_dip, 1, 860, 170)?.links() == 150
  expect carried(harbor, side_dip, 1, 860, 170)?.links() == 169
  expect carried(harbor, top_dip, 0, 180, 350)?.links() == 153
  expect carried(harbor, top_dip, 3, 600, 350)?.links() == 150
}

test "a chain goes along with a sprocket that's moved far beyond it, even one that it meets twice" {
  expect carried(harbor, top_dip, 0, 90, 600)?.track.route() == [cw(0), cw(4), ccw(3), cw(1), cw(2)]
  expect carried(waist, long_pinch, 4, 1000, 350)?.track.route()
    == chain_on(waist, long_pinch).track.route()
}

test "a sprocket leaves one run behind, and pushes another that's in its way" {
  expect carried(harbor, top_dip, 4, 400, 620)?.track.route()
    == [cw(0), ccw(3), cw(1), cw(2), cw(4)]
}

test "a run that's swept across another sprocket catches on it" {
  wall = idlers(10, [(200, 200), (600, 200), (200, 600), (500, 450)])
  expect carried(wall, [(100, 100), (800, 100), (100, 800)], 1, 900, 500)?.track.route()
    == [cw(0), cw(1), ccw(3), cw(2)]
}

test "a chain that would run into itself doesn't go along" {
  expect carried(harbor, top_dip, 3, 540, 590) is none
}

test "a sprocket is lifted if sliding it would tangle the chain, and no side changes" {
  wall = idlers(10, [(200, 300), (600, 300), (400, 450)])
  top_two = [(100, 200), (100, 400), (700, 400), (700, 200)]
  expect carried(wall, top_two, 2, 400, 100) == chain_on(wall, top_two)
  expect carried(wall, top_two, 1, 450, 600)?.track.route() == [cw(0), cw(1)]
}

test "a sprocket that's put down exactly on a run stays on its side" {
  // A run from one side of a sprocket to the other side of its twin goes through their midpoint.
  wall = idlers(10, [(100, 300), (400, 300), (700, 100), (700, 600), (100, 600), (300, 100)])
  dip = [(20, 200), (250, 250), (400, 400), (700, 20), (800, 20), (800, 680), (20, 680)]
  expect chain_on(wall, dip).track.legs[0].run.distance(Point(250, 300)) < 1e-9
  expect carried(wall, dip, 5, 250, 300)?.grip(5)?.spin == Spin.counterclockwise
}

test "a chain that's pushed exactly through another axle goes by it, and comes back the same way" {
  (dx, dy) = (each(-4..=4) * 41, each(-4..=4) * 37)
  if max(dx.abs(), dy.abs()) < 100 { return }
  wall = idlers(10, [(0, 0), (2 * dx, 2 * dy), (-dy, dx), (dy, -dx), (-dx, -dy)])
  sketch = points([(dx - 2 * dy, dy + 2 * dx), (dx + 2 * dy, dy - 2 * dx), (-3 * dx, -3 * dy)])
  way = Line(wall[0].center(), Point(F64(3 * dx), F64(3 * dy)))
  there = pushed(sketch, way)
  expect encloses(there, way.to) and not encloses(there, wall[1].center())
  expect passes(wall, pushed(there, Line(way.to, way.from))) == passes(wall, sketch)
}

test "each of window 12's sprockets can be nudged, and back again" {
  (wall, chain) = (high_street[11].puzzle.wall, high_street[11].shopkeepers_chain())
  for i, sprocket in wall {
    after = moved(wall, i, sprocket.x + 3, sprocket.y - 2)
    there = carry(chain, wall, after) else panic("it has to go along")
    expect there.track.route() == chain.track.route() and carry(there, after, wall) == chain
  }
}

// A wall, a chain on it, and a move that leaves room around each sprocket. Half of the moves are by
// halves of the even walls' grid, so that they go exactly through other axles.
fn random_move(seed: u32) -> (List<Sprocket>, Chain, Int, List<Sprocket>)? {
  wall = any_wall(seed)
  chain = try woven_chain(wall, seed)
  var rng = random.stream(seed, 5)
  grid = if rng.chance(0.5) { 1 } else { 115 }
  for _ in 0..200 {
    i = rng.below(wall.size)
    x = wall[i].x + grid * (rng.below(1150 / grid + 1) - 575 / grid)
    y = wall[i].y + grid * (rng.below(920 / grid + 1) - 460 / grid)
    after = moved(wall, i, x, y)
    if is_roomy(after) { return (wall, chain, i, after) }
  }

  none
}

test "pushing changes no sprocket's side, and pushing back undoes it" (seed: u32) {
  set_time_limit(2m)
  (wall, chain, i, after) = random_move(seed) else return
  (from, to) = (wall[i].center(), after[i].center())
  there = pushed(chain.track.outline(), Line(from, to))
  for j, sprocket in after {
    expect encloses(there, sprocket.center()) == encloses(chain.points(), wall[j].center())
  }

  tight = tighten(after, there) catch refusal {
    expect refusal is :tangled(_)
    return
  }

  expect carry(chain, wall, after) == tight and tighten(after, tight.track.outline()) == tight
  expect carry(tight, after, wall) == chain
}

// The model slides the sprocket a little at a time, so that the chain is never left behind its
// axle. It's none if another sprocket is in the way.
fn slid(wall: [Sprocket], start: Track, i: Int, to: Sprocket) -> Track? {
  from = wall[i]
  steps = max(1, ((to.x - from.x).abs() + (to.y - from.y).abs()).ceil_div(10))
  var track = start
  for step in 1..=steps {
    x = from.x + (to.x - from.x) * step / steps
    y = from.y + (to.y - from.y) * step / steps
    now = moved(wall, i, x, y)
    overlaps = now.count(it => it.center().distance(now[i].center()) < it.radius() + to.radius())
    if overlaps > 1 { return none }
    track = pull_tight(now, track.outline()) else panic("it can't fall off")
  }

  track
}

test "a move gives the chain that sliding the sprocket there would" (seed: u32) {
  set_time_limit(2m)
  (wall, chain, i, after) = random_move(seed) else return
  track = slid(wall, chain.track, i, after[i]) else return
  found = carry(chain, wall, after)
  expected = tighten(after, track.outline()) catch _ {
    expect found is none or found == tighten(after, sketch_along(after, chain.track.route()))
    return
  }

  expect found == expected
}
