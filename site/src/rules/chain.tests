import ./helpers { idlers, points, random_wall, scribble, star }
import ./point { Line, polar }

const box = points([(0, 0), (900, 0), (900, 600), (0, 600)])
const pair = idlers(20, [(200, 300), (600, 300)])

test "links are rounded up to a whole number" {
  // That's 800 of straight chain, or 44.4 links, and 20 links around the two halves.
  expect tighten(pair, box).links() == 65
  expect tighten(idlers(20, [(200, 300), (560, 300)]), box).links() == 60
}

test "each corner of a square is held by a quarter of its teeth, rounded down" {
  square = [(200, 100), (600, 100), (600, 500), (200, 500), (400, 300)]
  expect tighten(idlers(24, square), box).grip(2) == Grip { spin: :clockwise, teeth: 6 }
  expect tighten(idlers(23, square), box).grip(2) == Grip { spin: :clockwise, teeth: 5 }
  expect tighten(idlers(24, square), box).grip(4) is none
}

test "a sprocket that's met twice is held by both arcs" {
  // Each arc is 2 asin(57.3 / 160) of a radius of 85.9, which is 3.5 links.
  wall = idlers(10, [(290, 300), (610, 300)]) + idlers(30, [(450, 300)])
  expect tighten(wall, box).grip(2)?.teeth == 6
}

test "a figure of eight is refused, at its crossing" {
  eight = points([
    (50, 100), (250, 100), (550, 500), (750, 500), (750, 100), (550, 100), (250, 500), (50, 500),
  ])
  _ = tighten(pair, eight) catch refusal {
    expect refusal is :tangled(at) and at.distance(Point(400, 300)) < 30.0
    return
  }

  expect false
}

test "a loop that goes around twice is refused" {
  expect tighten(pair, box + box) fails Refusal.tangled(_)
}

test "a curl that catches nothing is pulled out" {
  curled = points([(0, 50), (450, 50), (400, 0), (350, 100), (900, 50), (900, 600), (0, 600)])
  expect tighten(pair, curled).links() == 65
}

test "a loop whose two sides would lie on the same teeth is refused" {
  wall = idlers(20, [(100, 500), (800, 500), (450, 400)])
  arch = points([(0, 600), (0, 100), (900, 100), (900, 600), (700, 600), (450, 200), (200, 600)])
  expect tighten(wall, arch) fails Refusal.tangled(_)
}

test "an empty sketch, a dot and a loop on one sprocket hook too little" {
  expect tighten(pair, []) fails Refusal.hooks_too_little
  expect tighten(pair, points([(200, 300)])) fails Refusal.hooks_too_little
  expect tighten(pair, points([(0, 0), (500, 300), (0, 600)])) fails Refusal.hooks_too_little
}

fn cross(a: Line, b: Line) -> Bool {
  a.rightness(b.from) * a.rightness(b.to) < -1.0 and b.rightness(a.from) * b.rightness(a.to) < -1.0
}

test "no sketch jumps a sprocket, and no chain's runs cross" (seed: u32, is_simple: Bool) {
  (wall, sketch) = (random_wall(seed), if is_simple { star(seed) } else { scribble(seed) })
  chain = tighten(wall, sketch) catch refusal {
    expect refusal != :jumped
    return
  }

  legs = chain.track.legs
  expect legs.all(a => legs.all(b => not cross(a.run, b.run)))

  // Two sprockets turn the same way just when they were drawn on the same side of the loop.
  for a in legs {
    for b in legs {
      expect (a.spin == b.spin) == (encloses(sketch, a.center) == encloses(sketch, b.center))
    }
  }
}

test "an arc that curls against its sketch is caught" {
  wall = idlers(10, [(100, 100), (800, 100), (450, 550), (450, 250)])
  dipping = points([(0, 0), (300, 0), (450, 350), (600, 0), (900, 0), (900, 600), (0, 600)])
  var track = copy tighten(wall, dipping).track
  expect wraps_as_drawn(wall, dipping, track) and not wraps_as_drawn(wall, box, track)

  i = each(0..4)
  track.legs[i].spin = track.legs[i].spin.reversed()
  expect not wraps_as_drawn(wall, dipping, track)
}

test "a loop around the whole wall is never refused" (seed: u32) {
  around = points([(0, 0), (1100, 0), (1100, 800), (0, 800)])
  expect tighten(random_wall(seed), around).links() > 100
}

test "a sprocket's tooth falls halfway between two rollers" (seed: u32) {
  chain = tighten(random_wall(seed), star(seed)) catch _ { return }
  for leg in chain.track.legs[..2] {
    if leg.arc_length() < 2.0 * pitch { continue }
    tooth = leg.center + polar(chain.tooth_angle(leg.sprocket) else 0.0, leg.radius)
    expect chain.points().map(roller => roller.distance(tooth)).min() is some(gap)
      and 8.0 < gap < 9.1
  }
}
