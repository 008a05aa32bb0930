import ./chain { tighten }
import ./drive { Drive }
import ./helpers { is_roomy, points }
import ./solver { solve }

const around_all = points([(0, 0), (1120, 0), (1120, 700), (0, 700)])

test "every window has room to sketch in, and can be solved with its links" {
  display = high_street[each(0..12)]
  puzzle = display.puzzle
  expect is_roomy(puzzle.wall)
  expect puzzle.wall.find_last_where(sprocket => sprocket.role == :crank) == 0
  expect solve(puzzle) is some(chain)
    and puzzle.is_solved_by(chain)
    and chain == display.shopkeepers_chain()
}

test "only the first window gives in to a plain loop" {
  for i, display in high_street {
    expect display.puzzle.is_solved_by(tighten(display.puzzle.wall, around_all)) == (i == 0)
  }
}

test "the hen skips in a plain loop, as the note on Get a Grip says" {
  puzzle = high_street[2].puzzle
  expect Drive(puzzle, tighten(puzzle.wall, around_all)).motion(1) == :skips
}

test "the easy way in Short Measure lacks nothing but links" {
  puzzle = high_street[3].puzzle
  sketch = points([
    (0, 300), (1120, 0), (1120, 250), (440, 310), (440, 390), (1120, 450), (1120, 700), (0, 400),
  ])
  chain = tighten(puzzle.wall, sketch)
  expect not puzzle.is_solved_by(chain)
  expect Puzzle { ..puzzle, links: 999 }.is_solved_by(chain)
}
