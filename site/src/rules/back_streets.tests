import ./helpers { is_roomy }

test "a made-up window has room to sketch in, and a chain that works" {
  set_time_limit(2m)
  puzzle = display_for(13 + 34 * each(0..30)).puzzle
  expect is_roomy(puzzle.wall)
  expect solve(puzzle) is some(chain) and puzzle.is_solved_by(chain)
}

test "a number always gives the same window, and the next gives another" {
  expect display_for(13) == display_for(13)
  expect display_for(13).puzzle != display_for(14).puzzle
  expect display_for(12).name == "Everything"
}
