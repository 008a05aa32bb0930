import math { tau }
import ./helpers { ccw, cw, idlers, points, random_wall, scribble, star }

const pair = idlers(10, [(200, 200), (500, 200)])
const around_both = points([(100, 100), (600, 100), (600, 300), (100, 300)])

test "a loop passes over each axle inside it, and then under" {
  expect passes(pair, around_both) == [cw(0), cw(1), cw(1), cw(0)]
  expect passes(pair, around_both.reversed()) == [ccw(0), ccw(1), ccw(1), ccw(0)]
}

test "a detour that catches nothing is forgotten, even where the sketch begins" {
  sketch = points([(600, 50), (300, 100), (300, 300), (100, 300), (100, 50)])
  expect passes(pair, sketch) == [cw(0), cw(0)]
  expect passes(pair, points([(0, 0), (900, 0), (900, 90)])) == []
  expect passes(pair, []) == []
}

test "axles in a column are passed one after the other" {
  column = idlers(10, [(200, 250), (200, 150)])
  expect passes(column, around_both) == [cw(1), cw(0), cw(0), cw(1)]
}

test "a stroke through an axle and back catches nothing" {
  expect passes(pair, points([(100, 200), (600, 200)])) == []
}

test "winding counts clockwise turns" {
  expect winding(around_both, Point(200, 200)) == 1
  expect winding(around_both.reversed(), Point(200, 200)) == -1
  expect winding(around_both + around_both, Point(200, 200)) == 2
  expect winding(around_both, Point(200, 400)) == 0
}

// The claims about sides all rest on `encloses`, so this finds it another way.
test "an axle is enclosed if you'd turn right around, watching the sketch from it" (seed: u32) {
  sketch = each(star(seed), scribble(seed))
  for sprocket in random_wall(seed) {
    // A stroke through the axle counts as passing above it, or to its right if it's upright.
    eye = sprocket.center() + Point(-1e-7, 1e-4)
    var turned = 0.0
    for i, corner in sketch {
      (a, b) = (corner - eye, sketch[(i + 1) % sketch.size] - eye)
      turned += (a.x * b.y - a.y * b.x).atan2(a.x * b.x + a.y * b.y)
    }

    expect encloses(sketch, sprocket.center()) == (turned.abs() > tau / 2.0)
  }
}
