// Pulls a sketch tight, without letting it jump over any axle.
//
// The loop is first drawn tight on the bare axles, where it's a polygon. The sprockets then grow
// from their axles to full size, pushing it ahead of them. Each step is too small to carry a run
// past an axle, so the loop always knows on which side of a sprocket it belongs.
import math { pi }
import ./point { Line, Point, angle_near }
import ./sides { Pass, passes, spin_from }
import ./sprocket { Spin, Sprocket }
import ./track { Leg, Track, bend, tangent }

// Axles are at whole coordinates, so one that's off a line between two others misses it by more
// than any sprocket's radius at this scale.
const first_scale = 1e-6
const growth = 1.2

// Rounding could otherwise make a run that just grazes a sprocket catch and release it forever.
const graze = 1e-4

// A sprocket that the loop only grazes is always released, however the rounding falls.
const least_sweep = 1e-8

// The loop bends around a sprocket by `sweep` radians, which may be more than a turn.
data Hold { pass: Pass, sweep: F64 }

// This is none if the sketch doesn't hook two sprockets. The track may cross itself.
pub fn pull_tight(wall: [Sprocket], sketch: [Point]) -> Track? {
  claim if sketch.is_empty() { result is none }

  gates = merge_repeats(passes(wall, sketch))
  if gates.size < 2 { return none }

  var holds = on_axles(wall, gates)
  var scale = first_scale
  while scale < 1.0 {
    scale = min(scale * growth, 1.0)
    settle(wall, edit holds, scale)
  }

  standardize(edit holds)

  // Measuring the sweeps again makes even their rounding the same in both directions.
  settle(wall, edit holds, 1.0)
  Track { legs: List.filled_by(holds.size, i => leg(wall, holds, i)) }
}

// A track starts on its lowest-numbered sprocket and goes clockwise around it. So nothing that
// comes later can depend on where the sketch began, or which way it went.
fn standardize(edit holds: List<Hold>) {
  if holds.min_by(hold => hold.pass.sprocket)?.pass.spin == Spin.counterclockwise {
    holds.reverse()
    for edit hold in holds { hold.pass.spin = hold.pass.spin.reversed() }
  }

  numbers = holds.map(hold => hold.pass.sprocket)
  first = List.filled_by(holds.size, i => i).min_by(i => numbers[i..] + numbers[..i]) else return
  holds = holds[first..] + holds[..first]
}

// Each further pass of the same axle takes the loop about half a turn further around it.
fn merge_repeats(all: [Pass]) -> List<Hold> {
  claim result.size <= all.size

  var gates = List<Hold>()
  for pass in all {
    if gates.last()?.pass == pass {
      gates[gates.size - 1].sweep += pi
    } else {
      gates.push(Hold { pass, sweep: 0.0 })
    }
  }

  if gates.size >= 2 and gates[0].pass == gates[gates.size - 1].pass {
    last = gates.remove(gates.size - 1)
    gates[0].sweep += last.sweep + pi
  }

  gates
}

// The loop must touch each axle that it doubles back around. Between two of those it only goes left
// or only goes right, and touches just the axles that are in its way.
fn on_axles(wall: [Sprocket], gates: [Hold]) -> List<Hold> {
  first = gates.find_where(gate => gate.sweep > 0.0) else panic("a loop has to double back")
  lap = gates[first..] + gates[..first + 1]
  var holds = List<Hold>(), start = 0
  for end in 1..lap.size {
    if lap[end].sweep > 0.0 {
      holds.append(touched(wall, lap[start..end + 1]))
      start = end
    }
  }

  holds
}

// The gates that a tight string touches on its way from the first to the last, but for the last.
// The axle that's furthest on the wrong side of the straight line is sure to be one of them.
fn touched(wall: [Sprocket], gates: [Hold]) -> List<Hold> {
  axles = gates.map(gate => wall[gate.pass.sprocket].center())
  straight = Line(axles[0], axles[axles.size - 1])
  var worst: Int? = none, least_room = 0.0
  for i in 1..gates.size - 1 {
    room = straight.rightness(axles[i]) * gates[i].pass.spin.sign
    if room <= least_room {
      worst = i
      least_room = room
    }
  }

  middle = worst else return [gates[0]]
  touched(wall, gates[..middle + 1]) + touched(wall, gates[middle..])
}

// Lets go of the sprockets that the loop has lifted off, and takes hold of those that it has met.
fn settle(wall: [Sprocket], edit holds: List<Hold>, scale: F64) {
  loop {
    runs = List.filled_by(holds.size, i => run_after(wall, holds, i, scale))
    for i, edit hold in holds {
      arriving = runs[(i + runs.size - 1) % runs.size]
      hold.sweep = angle_near(bend(arriving, runs[i], hold.pass.spin), hold.sweep)
    }

    if first_snag(wall, runs, scale) is some((run, pass)) {
      holds.insert(run + 1, Hold { pass, sweep: 0.0 })
    } else if holds.find_where(hold => hold.sweep < least_sweep * scale) is some(lifted) {
      _ = holds.remove(lifted)
    } else {
      return
    }
  }
}

// Finds a run that cuts into a sprocket, and the side of that sprocket that it's on.
fn first_snag(wall: [Sprocket], runs: [Line], scale: F64) -> (Size, Pass)? {
  for run, line in runs {
    for i, sprocket in wall {
      if line.distance(sprocket.center()) < sprocket.radius() * scale * (1.0 - graze) {
        return (run, Pass { sprocket: i, spin: spin_from(line, sprocket.center()) })
      }
    }
  }

  none
}

fn run_after(wall: [Sprocket], holds: [Hold], i: Int, scale: F64) -> Line {
  tangent(wall, holds[i % holds.size].pass, holds[(i + 1) % holds.size].pass, scale: scale)
}

fn leg(wall: [Sprocket], holds: [Hold], i: Int) -> Leg {
  arriving = run_after(wall, holds, i + holds.size - 1, 1.0)
  Leg(wall, holds[i].pass, arriving, holds[i].sweep, run_after(wall, holds, i, 1.0))
}
