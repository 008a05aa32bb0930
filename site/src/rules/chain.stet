// A real chain: a tight track, made up in a whole number of links.
import ./point { Point }
import ./rail { Rail }
import ./rollers { Ring, Roller }
import ./sides { encloses }
import ./sprocket { Spin, Sprocket, pitch }
import ./taut { pull_tight }
import ./track { Track }

// A length that's a whole number of links, but for rounding, counts as that number.
const rounding = 1e-6

pub type Chain { pub readonly track: Track, pub readonly ring: Ring }
  // The runs and arcs that are drawn keep clear of each other, and the rollers lie along those.
  claim Rail(@track).is_clear()
  claim @ring.rollers == place_rollers(@track)

// `jumped` would mean that the tightening had a bug. No sketch is known to cause it.
pub type Refusal = hooks_too_little | tangled(at: Point) | jumped

// This is the only way to make a Chain.
pub fn tighten(wall: [Sprocket], sketch: [Point]) -> Chain {
  // What was drawn inside the loop is inside the chain, and what was drawn outside is outside.
  claim if succeeds {
    every sprocket in wall {
      encloses(result.points(), sprocket.center()) == encloses(sketch, sprocket.center())
    }
  }

  claim if succeeds { wraps_as_drawn(wall, sketch, result.track) }
  claim if succeeds { result.links() == links_for(result.track.length()) }

  Draft { track, ring } = Draft(wall, sketch)
  if Rail(track).find_rub() is some(at) { fail Refusal.tangled(at) }
  if not wraps_as_drawn(wall, sketch, track) { fail Refusal.jumped }
  Chain { track, ring }
}

// This is for when it doesn't matter why a sketch is refused.
pub fn try_tighten(wall: [Sprocket], sketch: [Point]) -> Chain? {
  tighten(wall, sketch) catch _ { return none }
}

// A loop that lies well while it's at rest. It's quick to make, but may rub once it moves.
pub type Draft { pub readonly track: Track, ring: Ring }

pub fn Draft.new(wall: [Sprocket], sketch: [Point]) -> Draft {
  track = pull_tight(wall, sketch) else fail Refusal.hooks_too_little
  ring = Ring(place_rollers(track)) catch clash { fail Refusal.tangled(clash.at) }
  points = ring.points()
  for sprocket in wall {
    axle = sprocket.center()
    if encloses(points, axle) != encloses(sketch, axle) { fail Refusal.jumped }
  }

  Draft { track, ring }
}

// Two arcs curl the same way just when their sprockets were drawn on the same side of the loop.
fn wraps_as_drawn(wall: [Sprocket], sketch: [Point], track: Track) -> Bool {
  spec is_inside = wall.map(sprocket => encloses(sketch, sprocket.center()))

  claim if result {
    every leg in track.legs { leg.sprocket < wall.size }
  }

  claim if result {
    every a in track.legs {
      every b in track.legs {
        (a.spin == b.spin) == (is_inside[a.sprocket] == is_inside[b.sprocket])
      }
    }
  }

  inner_spins = track.legs.map(leg => {
    if encloses(sketch, wall[leg.sprocket].center()) { leg.spin } else { leg.spin.reversed() }
  })

  inner_spins.all(spin => spin == inner_spins[0])
}

// The fewest whole links that reach around a loop of this length.
pub fn links_for(length: F64) -> Size {
  claim if 0.0 <= length <= 1e6 { length - 0.001 <= F64(result) * pitch < length + pitch }

  (length / pitch - rounding).ceil().to_int_clamped(0, 1_000_000)
}

// The slack, which is less than one link, is shared out evenly.
fn place_rollers(track: Track) -> List<Roller> {
  length = track.length()
  links = links_for(length)
  List.filled_by(links, i => Roller.near(track.at(length * F64(i) / F64(links))))
}

pub fn Chain.links(self) -> Size { @ring.rollers.size }

pub fn Chain.points(self) -> List<Point> { @ring.points() }

// How the chain holds one sprocket: which way it pulls it, and by how many teeth.
pub data Grip { spin: Spin, teeth: Int }

pub fn Chain.grip(self, sprocket: Int) -> Grip? {
  claim result == grip_on(@track, sprocket)

  grip_on(@track, sprocket)
}

// A sprocket that the chain meets twice is held by the teeth of both arcs.
pub fn grip_on(track: Track, sprocket: Int) -> Grip? {
  spec arcs = track.legs.filter(leg => leg.sprocket == sprocket)

  claim (result is none) == every leg in track.legs { leg.sprocket != sprocket }
  claim if result is some(grip) {
    any leg in track.legs { leg.sprocket == sprocket and leg.spin == grip.spin }
  }

  claim if result is some(grip) {
    grip.teeth == arcs.sum(leg => Int(teeth_under(leg.arc_length())))
  }

  legs = track.legs.filter(leg => leg.sprocket == sprocket)
  first = try legs.first()
  Grip { spin: first.spin, teeth: legs.sum(leg => Int(teeth_under(leg.arc_length()))) }
}

// Each whole link that lies on a sprocket has one tooth through it.
pub fn teeth_under(arc_length: F64) -> Size {
  claim if 0.0 <= arc_length <= 1e6 {
    arc_length - pitch < F64(result) * pitch <= arc_length + 0.001
  }

  (arc_length / pitch + rounding).floor().to_int_clamped(0, 1_000_000)
}

// An angle at which a sprocket should have a tooth, so that its teeth fall between the rollers.
pub fn Chain.tooth_angle(self, sprocket: Int) -> F64? {
  i = try @track.legs.find_where(leg => leg.sprocket == sprocket)
  leg = @track.legs[i]
  middle = @track.legs[..i].sum(earlier => earlier.length()) + leg.arc_length() / 2.0
  past_roller = (middle / @track.length() * F64(@links())).floor_mod(1.0)
  leg.angle_at(0.5) + leg.spin.sign * (0.5 - past_roller) * pitch / leg.radius
}
