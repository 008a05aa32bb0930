// Takes a chain along with a sprocket that's moved.
import math { pi }
import ./chain { Chain, try_tighten }
import ./point { Line, Point, edges, polar }
import ./sides { encloses, spin_from }
import ./sprocket { Sprocket }
import ./track { sketch_along }

// A chain that's pushed goes around the axle at this distance, which is well inside any rim.
const berth = 2.0

// An axle that's exactly in the way is passed above, or else on its left, so a move back undoes the
// move. This is too little to matter for any other, since axles are at whole coordinates.
const sidestep = Point(-5e-8, -1e-4)

// The walls differ in the place of one sprocket. This is none if the chain would run into itself.
pub fn carry(chain: Chain, before: [Sprocket], after: [Sprocket]) -> Chain? {
  // No sprocket changes sides, so a move never reverses a toy.
  claim if result is some(carried) {
    every i, sprocket in after {
      encloses(carried.points(), sprocket.center()) == encloses(chain.points(), before[i].center())
    }
  }

  var sketch = chain.track.outline()
  for i, sprocket in after {
    if sprocket != before[i] {
      sketch = pushed(sketch, Line(before[i].center(), sprocket.center()))
    }
  }

  // If the straight way tangles the chain, the sprocket may as well have been lifted over it.
  on_same_sides(chain, before, after, sketch)
    else on_same_sides(chain, before, after, sketch_along(after, chain.track.route()))
}

fn on_same_sides(chain: Chain, before: [Sprocket], after: [Sprocket], sketch: [Point]) -> Chain? {
  carried = try try_tighten(after, sketch)
  (was, now) = (chain.points(), carried.points())
  for i, sprocket in after {
    if encloses(now, sprocket.center()) != encloses(was, before[i].center()) { return none }
  }

  carried
}

// The sketch after an axle has gone along `way`. Each edge that it met makes a detour around it,
// which goes out and back by the same lane, and so takes in no other axle.
fn pushed(sketch: [Point], way: Line) -> List<Point> {
  ahead = polar(way.heading(), berth)
  lane = Line(way.from + sidestep, way.to - ahead + sidestep)
  var corners = List<Point>()
  for edge in edges(sketch) {
    corners.push(edge.from)
    if not (parts(edge, way) and parts(way, edge)) { continue }

    (start, end) = (edge.rightness(way.from), edge.rightness(way.to))
    fork = lane.nearest(way.at(start / (start - end)))
    aside = polar(way.heading() + spin_from(way, edge.from).sign * pi / 2.0, berth)
    corners.extend([fork, lane.to, way.to + aside, way.to + ahead, way.to - aside, lane.to, fork])
  }

  corners
}

// Whether the ends of `other` are on opposite sides of `line`. Ties go as they do in a sketch.
fn parts(line: Line, other: Line) -> Bool {
  spin_from(line, other.from) != spin_from(line, other.to)
}
