// A string of beads that draws tight around the sprockets. It's only for show, since the real chain
// is worked out exactly before the first bead moves.
import ./point { Point, edges }
import ./sprocket { Sprocket }

const bead_gap = 20.0

// Takes up a little of the slack, by moving each bead to halfway between its neighbors.
pub fn take_up(wall: [Sprocket], string: [Point]) -> List<Point> {
  var beads = spaced(string)
  for i in 0..beads.size {
    between = (beads[(i + beads.size - 1) % beads.size] + beads[(i + 1) % beads.size]) / 2.0
    beads[i] = outside(wall, between)
  }

  beads
}

fn spaced(string: [Point]) -> List<Point> {
  var beads = List<Point>(), next = 0.0
  for edge in edges(string) {
    length = edge.length()
    while next < length {
      beads.push(edge.at(next / length))
      next += bead_gap
    }

    next -= length
  }

  beads
}

fn outside(wall: [Sprocket], bead: Point) -> Point {
  for sprocket in wall {
    offset = bead - sprocket.center()
    if 0.0 < offset.length() < sprocket.radius() {
      return sprocket.center() + offset * (sprocket.radius() / offset.length())
    }
  }

  bead
}
