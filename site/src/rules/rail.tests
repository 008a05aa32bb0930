import math { tau }
import ./chain { Draft, Refusal, links_for, tighten }
import ./helpers { any_wall, ccw, cw, idlers, pulled_about, star }
import ./sides { Pass }
import ./sprocket { Sprocket, Teeth }
import ./taut { pull_tight }
import ./track { sketch_along }

fn wall_of(sprockets: [(Int, Int, Teeth)]) -> List<Sprocket> {
  sprockets.map(((x, y, teeth)) => Sprocket { x, y, teeth })
}

fn links_at_rest(wall: [Sprocket], sketch: [Point]) -> Int {
  links_for(Draft(wall, sketch).track.length())
}

// This was window 963, and its shopkeeper's chain.
test "a chain whose rollers miss at rest, but would hit once it moved, is refused where they would" {
  wall = wall_of([
    (361, 240, 20), (150, 312, 29), (736, 590, 25), (756, 144, 26), (600, 329, 29), (111, 126, 10),
    (888, 273, 10), (98, 546, 10),
  ])
  sketch = sketch_along(wall, [cw(0), ccw(2), cw(4), ccw(3), ccw(5), ccw(1)])
  expect links_at_rest(wall, sketch) == 167
  _ = tighten(wall, sketch) catch refusal {
    train = wall[4]
    expect refusal is :tangled(at)
      and at.distance(train.center()).is_near(train.radius() + 7.5, 1.0)
    return
  }

  expect false
}

// This was window 994, where only the shorter of the two was refused.
test "the same narrow gap is refused in two different loops" {
  wall = wall_of([
    (363, 245, 20), (840, 458, 26), (577, 433, 26), (135, 588, 26), (557, 123, 27), (382, 533, 28),
    (673, 590, 10), (935, 610, 10), (149, 333, 10),
  ])
  var route: List<Pass> = [cw(0), ccw(5), cw(2), ccw(6), ccw(1), ccw(4), ccw(8), ccw(3)]
  expect links_at_rest(wall, sketch_along(wall, route)) == 197
  expect tighten(wall, sketch_along(wall, route)) fails Refusal.tangled(_)
  route.retain(pass => pass.sprocket != 6)
  expect tighten(wall, sketch_along(wall, route)) fails Refusal.tangled(_)
}

// The loop dips under the middle sprocket, toward a level run. All three are the same size, so the
// gap is just how much higher the middle axle is.
test "a gap of 15 is refused and one of 17 passes, wherever the rollers come to rest" {
  (gap, stretch) = (each(13, 15, 17), each(0..18))
  wall = idlers(each(10, 30), [(100, 400), (500, 400 - gap), (900 + stretch, 400)])
  sketch = sketch_along(wall, [cw(0), ccw(1), cw(2)])
  if gap == 17 {
    expect tighten(wall, sketch) succeeds
  } else {
    expect tighten(wall, sketch) fails Refusal.tangled(_)
  }
}

// This run is tilted by 1 in 4000, which takes 0.05 from a gap of 16, or adds 0.1 to it.
test "the limit lies between a gap of 15.95 and one of 16.1" {
  teeth: Teeth = each(10, 30)
  narrow = idlers(teeth, [(100, 400), (300, 384), (4100, 399)])
  wide = idlers(teeth, [(100, 400), (500, 384), (4100, 401)])
  expect tighten(narrow, sketch_along(narrow, [cw(0), ccw(1), cw(2)])) fails Refusal.tangled(_)
  expect tighten(wide, sketch_along(wide, [cw(0), ccw(1), cw(2)])) succeeds
}

// A plain model, with no pieces or lanes. Sprockets stand well apart, and runs end on arcs, so
// unless a loop crosses itself, it's narrowest between an arc and some run that doesn't join that
// arc.
fn narrowest(track: Track) -> F64 {
  var least = F64.infinity()
  for i, leg in track.legs {
    if leg.sweep >= tau or track.legs.any(other => other.run.crosses(leg.run)) { return 0.0 }
    for j, other in track.legs {
      is_joined = j == i or (j + 1) % track.legs.size == i
      if is_joined or other.run.distance(leg.center) > leg.radius + 20.0 { continue }
      for step in 0..=1000 {
        least = min(least, other.run.distance(leg.on_arc(F64(step) / 1000.0)))
      }
    }
  }

  least
}

test "a loop is refused if it comes within 16 of itself, and never if it keeps 16.1 away" (
  seed: u32,
) {
  set_time_limit(2m)
  wall = any_wall(seed)
  for sketch in pulled_about(wall, seed, 8) {
    gap = narrowest(pull_tight(wall, sketch) else continue)
    _ = tighten(wall, sketch) catch refusal {
      expect refusal is :tangled(_) and gap < 16.1
      continue
    }

    expect gap >= 16.0
  }
}

test "a rail's pieces join up, and follow the track to three hundredths" (seed: u32) {
  track = pull_tight(any_wall(seed), star(seed)) else return
  Rail { pieces, length } = Rail(track)
  expect F64(length).is_near(track.length() * 100.0, 0.51)
  expect pieces[0].start == 0 and pieces[pieces.size - 1].end == length
  for i, piece in pieces {
    next = pieces[(i + 1) % pieces.size]
    expect piece.to == next.from and piece.end % length == next.start % length
    for share in [0.0, 0.5, 1.0] {
      along = (F64(piece.start) + F64(piece.end - piece.start) * share) / 100.0
      expect piece.line().at(share).distance(track.at(along)) < 0.03
    }
  }
}
