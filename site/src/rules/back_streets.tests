import ./helpers { is_roomy }

test "a made-up window has room to sketch in, and a chain that works" {
  set_time_limit(2m)
  puzzle = display_for(13 + 34 * each(0..30)).puzzle
  expect is_roomy(puzzle.wall)
  expect solve(puzzle) is some(chain) and puzzle.is_solved_by(chain)
}

test "a number always gives the same window, and the next gives another" {
  expect display_for(13) == display_for(13)
  expect display_for(13).puzzle != display_for(14).puzzle
  expect display_for(12).name == "Everything"
}

// Where the crank is, how many sprockets there are, and the supply of links.
fn summary(number: Number) -> (Int, Int, Int, Int) {
  Puzzle { wall, links } = display_for(number).puzzle
  (wall[0].x, wall[0].y, wall.size, links)
}

// Chains and scores are saved by number, and a small change to the rules can redraw a window.
test summary {
  13  => (727, 421, 8, 189)
  43  => (577, 319, 8, 178)
  49  => (139, 168, 9, 197)
  341 => (544, 243, 8, 172)
  500 => (857, 196, 8, 168)
  646 => (716, 538, 8, 144)
  772 => (930, 196, 9, 191)
  956 => (776, 226, 10, 240)
  999 => (738, 371, 9, 175)
}

// The shopkeeper's chain once came too close to itself in each of these.
test "no two rollers of the shopkeeper's chain come within 16 as the crank turns" {
  set_time_limit(2m)
  puzzle = display_for(each(177, 409, 646, 729, 901, 963, 994)).puzzle
  chain = solve(puzzle) else panic("no chain works")
  link = chain.track.length() / F64(chain.links())
  for moment in 0..20 {
    rollers =
      List.filled_by(chain.links(), i => chain.track.at((F64(i) + F64(moment) / 20.0) * link))
    for i, roller in rollers {
      expect rollers[..i].all(other => other.distance(roller) >= 16.0)
    }
  }
}
