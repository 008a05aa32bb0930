import ./drive { Drive }
import ./helpers { random_wall, star }

fn pair(wants: Spin) -> List<Sprocket> {
  [
    Sprocket { x: 200, y: 300, teeth: 20, role: :crank },
    Sprocket { x: 600, y: 300, teeth: 20, role: :toy(:hen, wants) },
  ]
}

test "the shopkeeper finds the only chain, if there are links enough" {
  expect solve(Puzzle { wall: pair(:clockwise), links: 65 })?.links() == 65
  expect solve(Puzzle { wall: pair(:clockwise), links: 64 }) is none
}

test "a lone toy can't be reversed, since the chain would have to cross" {
  expect solve(Puzzle { wall: pair(:counterclockwise), links: 999 }) is none
}

test "the shopkeeper does as well as any sketch that meets each sprocket once" (seed: u32) {
  var wall: List<Sprocket> = random_wall(seed)[..7]
  wall.swap(0, 5)
  chain = try_tighten(wall, star(seed)) else return
  drive = Drive(Puzzle { wall, links: chain.links() }, chain)
  met = chain.track.legs.map(leg => leg.sprocket)
  if drive.stall() is not none or Set.of(met).size < met.size { return }

  for i, edit sprocket in wall {
    if drive.motion(i) is :turns(spin) { sprocket.role = :toy(:hen, spin) }
  }

  wall[crank_index].role = :crank
  found = solve(Puzzle { wall, links: 999 })

  // If only the crank turned, there's no toy, and so nothing to win.
  if wall.all(sprocket => sprocket.role is not :toy(_, _)) {
    expect found is none
  } else {
    expect found is some(best) and best.links() <= chain.links()
  }
}
