import ./helpers { ccw, cw, idlers, points, random_wall, scribble }
import ./point { edges }

const box = points([(0, 0), (900, 0), (900, 600), (0, 600)])

fn route(wall: [Sprocket], sketch: [Point]) -> List<Pass> {
  track = pull_tight(wall, sketch) else return []
  track.legs.map(leg => Pass { sprocket: leg.sprocket, spin: leg.spin })
}

test "a loop on two equal sprockets is two runs and one circumference" {
  track = pull_tight(idlers(20, [(200, 300), (600, 300)]), box) else panic("no track")
  expect track.length().is_near(2.0 * 400.0 + 20.0 * 18.0, 1e-6)
  expect track.legs.all(leg => leg.sweep.is_near(pi, 1e-9))
}

test "a loop has to hook two sprockets" {
  expect route(idlers(20, [(200, 300), (1000, 300)]), box) == []
  expect route(idlers(20, [(1000, 300)]), box) == []
}

test "a sprocket well inside the loop isn't touched, until the sketch dips around it" {
  wall = idlers(10, [(100, 100), (800, 100), (450, 550), (450, 250)])
  expect route(wall, box) == [cw(0), cw(1), cw(2)]
  dipping = points([(0, 0), (300, 0), (450, 350), (600, 0), (900, 0), (900, 600), (0, 600)])
  expect route(wall, dipping) == [cw(0), ccw(3), cw(1), cw(2)]
}

test "a large sprocket between two small ones is touched on both sides" {
  wall = idlers(10, [(100, 300), (800, 300)]) + idlers(30, [(450, 300)])
  expect route(wall, box) == [cw(0), cw(2), cw(1), cw(2)]
}

test "a small sprocket between two large ones isn't touched, though its axle sticks out" {
  wall = idlers(30, [(100, 300), (800, 300)]) + idlers(10, [(450, 270)])
  expect route(wall, box) == [cw(0), cw(1)]
}

test "a track doesn't show where its sketch began, or which way it went" {
  wall = idlers(10, [(100, 100), (800, 100), (450, 550)])
  expect pull_tight(wall, (box[2..] + box[..2]).reversed()) == pull_tight(wall, box)
}

// A second way to tell how a loop is threaded, which shares nothing with sides.stet. It lists the
// crossings of a slanted ray from just below each axle, and cancels opposite neighbors.
fn threading(wall: [Sprocket], corners: [Point]) -> List<Int> {
  var word = List<Int>()
  for edge in edges(corners) {
    var hits = List<(F64, Int)>()
    for i, sprocket in wall {
      start = sprocket.center() + Point(-1e-7, 1e-4)
      (a, b) = (edge.from - start, edge.to - start)
      (before, after) = (a.x - 0.31831 * a.y, b.x - 0.31831 * b.y)
      share = before / (before - after)
      if (before < 0.0) != (after < 0.0) and a.y + (b.y - a.y) * share > 0.0 {
        hits.push((share, if before < 0.0 { i + 1 } else { -i - 1 }))
      }
    }

    for (_, letter) in hits.sorted_by(hit => hit.0) {
      if word.last() == -letter { _ = word.pop() } else { word.push(letter) }
    }
  }

  while word.size >= 2 and word[0] == -word[word.size - 1] { word = word[1..word.size - 1] }
  word
}

fn is_rotation(a: [Int], b: [Int]) -> Bool {
  for i in 0..=a.size {
    if a[i..] + a[..i] == b { return true }
  }

  false
}

// Only the shortest loop with a given threading is smooth, clear of the sprockets and bent only
// around them. So these checks leave just one right answer.
test "any scribble tightens to the shortest loop that's threaded the same way" (seed: u32) {
  (wall, sketch) = (random_wall(seed), scribble(seed))
  drawn = threading(wall, sketch)
  track = pull_tight(wall, sketch) else {
    expect Set.of(drawn).size <= 1
    return
  }

  // The track may go around in the other direction from the sketch.
  tight = List.filled_by(2000, i => track.at(track.length() * F64(i) / 2000.0))
  expect is_rotation(threading(wall, tight), drawn)
    or is_rotation(threading(wall, tight.reversed()), drawn)
  for i, leg in track.legs {
    next = track.legs[(i + 1) % track.legs.size]
    expect leg.sweep >= 0.0
    expect leg.on_arc(1.0).distance(leg.run.from) < 1e-6
    expect next.on_arc(0.0).distance(leg.run.to) < 1e-6
    expect leg.run.rightness(leg.center) * leg.spin.sign > 0.0
    expect leg.run.rightness(next.center) * next.spin.sign > 0.0
    expect wall.all(sprocket => leg.run.distance(sprocket.center()) > sprocket.radius() - 0.01)
  }
}
