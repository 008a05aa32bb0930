import math { tau }
import random
import ./chain { tighten }
import ./helpers { any_wall, random_wall, star, woven_chain }
import ./sides { encloses }

test "a run that's put back, or a chain that's saved and read, is the same chain" (seed: u32) {
  wall = random_wall(seed)
  chain = tighten(wall, star(seed)) catch _ { return }
  expect tighten(wall, chain.track.outline()).links() == chain.links()

  place = chain.track.legs[1].run.at(0.5)
  opening = grab(wall, chain.track, place, 1.0) else panic("the run is within reach")
  put_back = tighten(wall, opening.through(place))
  expect put_back.track.length().is_near(chain.track.length(), 1e-3)
  for i in 0..wall.size {
    expect (put_back.grip(i)?.teeth else 0) == (chain.grip(i)?.teeth else 0)
  }

  expect grab(wall, chain.track, Point(-100, -100), 20.0) is none
}

test "any run can be lifted and put back, anywhere along it, and nothing changes" (seed: u32) {
  set_time_limit(2m)
  wall = any_wall(seed)
  chain = woven_chain(wall, seed) else return
  var rng = random.new(seed)
  for leg in chain.track.legs {
    place = leg.run.at(0.01 + 0.98 * rng.float())
    opening = grab(wall, chain.track, place, 1.0) else panic("the run is within reach")
    expect tighten(wall, opening.through(place)) == chain
  }
}

// A press catches the chain from up to 18 away, which is too little to get over any axle.
test "a hand that stays within 18 of where it took hold changes nothing" (seed: u32) {
  set_time_limit(2m)
  wall = any_wall(seed)
  chain = woven_chain(wall, seed) else return
  var rng = random.new(seed)
  for leg in chain.track.legs {
    for place in [leg.on_arc(rng.float()), leg.run.at(rng.float())] {
      hand = place + polar(tau * rng.float(), 17.99)
      pressed = if rng.chance(0.5) { place } else { hand }
      opening = grab(wall, chain.track, pressed, 18.0) else panic("the chain is within reach")
      expect tighten(wall, opening.through(hand)) == chain
    }
  }
}

test "an arc changes sides when it's pulled across its sprocket, but not away from it" (seed: u32) {
  set_time_limit(2m)
  wall = any_wall(seed)
  chain = woven_chain(wall, seed) else return
  var rng = random.new(seed)
  for leg in chain.track.legs {
    place = leg.on_arc(0.01 + 0.98 * rng.float())
    opening = grab(wall, chain.track, place, 1.0) else panic("the arc is within reach")
    was_inside = encloses(chain.points(), leg.center)
    outward = (place - leg.center) * (0.1 + 3.0 * rng.float())
    expect encloses(opening.through(place + outward), leg.center) == was_inside
    expect encloses(opening.through(leg.center - outward), leg.center) != was_inside
  }
}
