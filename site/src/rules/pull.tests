import random
import ./chain { tighten }
import ./helpers { any_wall, random_wall, star, woven_chain }

test "a run that's put back, or a chain that's saved and read, is the same chain" (seed: u32) {
  wall = random_wall(seed)
  chain = tighten(wall, star(seed)) catch _ { return }
  expect tighten(wall, chain.track.outline()).links() == chain.links()

  place = chain.track.legs[1].run.at(0.5)
  opening = grab(chain.track, place, 1.0) else panic("the run is within reach")
  put_back = tighten(wall, opening.through(place))
  expect put_back.track.length().is_near(chain.track.length(), 1e-3)
  for i in 0..wall.size {
    expect (put_back.grip(i)?.teeth else 0) == (chain.grip(i)?.teeth else 0)
  }

  expect grab(chain.track, Point(-100, -100), 20.0) is none
}

test "any run can be lifted and put back, anywhere along it, and nothing changes" (seed: u32) {
  set_time_limit(2m)
  wall = any_wall(seed)
  chain = woven_chain(wall, seed) else return
  var rng = random.new(seed)
  for leg in chain.track.legs {
    place = leg.run.at(0.01 + 0.98 * rng.float())
    opening = grab(chain.track, place, 1.0) else panic("the run is within reach")
    expect tighten(wall, opening.through(place)) == chain
  }
}
