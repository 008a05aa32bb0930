import ./chain { tighten }
import ./helpers { random_wall, star }

test "a run that's put back, or a chain that's saved and read, is the same chain" (seed: u32) {
  wall = random_wall(seed)
  chain = tighten(wall, star(seed)) catch _ { return }
  expect tighten(wall, chain.track.outline()).links() == chain.links()

  place = chain.track.legs[1].run.at(0.5)
  opening = grab(chain.track, place, 1.0) else panic("the run is within reach")
  put_back = tighten(wall, opening.through(place))
  expect put_back.track.length().is_near(chain.track.length(), 1e-3)
  for i in 0..wall.size {
    expect (put_back.grip(i)?.teeth else 0) == (chain.grip(i)?.teeth else 0)
  }

  expect grab(chain.track, Point(-100, -100), 20.0) is none
}
