// Reads from a sketch the one thing that matters about it: the side on which it passes each axle.
//
// Think of a plumb line through every axle. The sketch crosses those lines in some order, each time
// above or below the axle. No wobble changes that list, once we cancel each crossing that's taken
// straight back.
import ./point { Line, Point, edges }
import ./sprocket { Spin, Sprocket }

// The loop goes by a sprocket, on the side that would turn it with this spin.
pub data Pass { sprocket: Size, spin: Spin }

// A line that has the axle on its right turns the sprocket clockwise. One that goes exactly through
// the axle counts as passing above it.
pub fn spin_from(line: Line, axle: Point) -> Spin {
  rightness = line.rightness(axle)
  is_clockwise = if rightness == 0.0 { is_left_of(line.from, line.to) } else { rightness > 0.0 }
  if is_clockwise { :clockwise } else { :counterclockwise }
}

pub fn passes(wall: [Sprocket], sketch: [Point]) -> List<Pass> {
  claim if sketch.is_empty() { result.is_empty() }

  var found = List<Pass>()
  for pass in edges(sketch).flat_map(edge => crossings(wall, edge)) {
    if found.last() is some(last) and undoes(pass, last) {
      _ = found.pop()
    } else {
      found.push(pass)
    }
  }

  // The sketch is a loop, so its end can take back its start.
  while found.size >= 2 and undoes(found[0], found[found.size - 1]) {
    _ = found.pop()
    _ = found.remove(0)
  }

  found
}

pub fn encloses(corners: [Point], axle: Point) -> Bool { winding(corners, axle) != 0 }

// How many times a loop goes clockwise around an axle. That's 0 for an axle outside it.
fn winding(corners: [Point], axle: Point) -> Int {
  spins = edges(corners).filter(edge => crosses(edge, axle)).map(edge => spin_from(edge, axle))
  (spins.count(spin => spin == :clockwise) - spins.count(spin => spin != :clockwise)) / 2
}

// The plumb lines that one edge crosses, in the order that it meets them.
fn crossings(wall: [Sprocket], edge: Line) -> List<Pass> {
  var found = List<Pass>()
  for i, sprocket in wall {
    axle = sprocket.center()
    if crosses(edge, axle) {
      found.push(Pass { sprocket: i, spin: spin_from(edge, axle) })
    }
  }

  found.sort_by(pass => (wall[pass.sprocket].x, wall[pass.sprocket].y))
  if is_left_of(edge.to, edge.from) { found.reverse() }
  found
}

fn crosses(edge: Line, axle: Point) -> Bool {
  is_left_of(edge.from, axle) != is_left_of(edge.to, axle)
}

// Ties go by height, as if the wall leaned a little, so no two axles share a plumb line.
fn is_left_of(a: Point, b: Point) -> Bool { a.x < b.x or (a.x == b.x and a.y < b.y) }

fn undoes(a: Pass, b: Pass) -> Bool { a.sprocket == b.sprocket and a.spin != b.spin }
