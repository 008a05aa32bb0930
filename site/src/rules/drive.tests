import ./chain { tighten }
import ./helpers { idlers, points, random_wall, star }
import ./sprocket { Teeth }

const wall: List<Sprocket> = [
  Sprocket { x: 150, y: 150, teeth: 20, role: :crank },
  Sprocket { x: 750, y: 150, teeth: 20, role: :toy(:drummer, :clockwise) },
  Sprocket { x: 450, y: 600, teeth: 24, role: :toy(:train, :clockwise) },
  Sprocket { x: 450, y: 300, teeth: 24, role: :toy(:teapot, :counterclockwise) },
]

const puzzle = Puzzle { wall, links: 200 }
const box = points([(0, 0), (900, 0), (900, 700), (0, 700)])
const dipping = points([(0, 0), (300, 0), (450, 450), (600, 0), (900, 0), (900, 700), (0, 700)])

test "a toy outside the loop turns against the crank, whichever way the loop was drawn" {
  for sketch in [dipping, dipping.reversed()] {
    chain = tighten(wall, sketch)
    drive = Drive(puzzle, chain)
    expect drive.motion(1) == :turns(:clockwise) and drive.motion(3) == :turns(:counterclockwise)
    expect puzzle.is_solved_by(chain)
  }
}

test "a toy that the chain misses stays idle, and spoils the window" {
  chain = tighten(wall, box)
  expect Drive(puzzle, chain).outcome(3, :counterclockwise) == :idle
  expect not puzzle.is_solved_by(chain)
}

test "a chain may use every link, and not one more" {
  chain = tighten(wall, dipping)
  expect Puzzle { wall, links: chain.links() }.is_solved_by(chain)
  expect Drive(Puzzle { wall, links: chain.links() - 1 }, chain).stall() == :too_short
}

test "any one toy that wants the other direction spoils the window" {
  i = each(1..4)
  :toy(toy, wants) = wall[i].role else panic("not a toy")
  var contrary = puzzle
  contrary.wall[i].role = :toy(toy, wants.reversed())
  expect not contrary.is_solved_by(tighten(wall, dipping))
}

test "a wall with no toy can't be won, though the crank turns" {
  bare = Puzzle { wall: wall[..1] + idlers(10, [(750, 150)]), links: 200 }
  chain = tighten(bare.wall, box)
  expect Drive(bare, chain).motion(crank_index) == :turns(:clockwise)
    and not bare.is_solved_by(chain)
}

// A corner of a square is held by a quarter of its teeth.
test "a crank on five teeth wins nothing, though every toy is held" {
  teeth: Teeth = each(23, 24)
  var square = idlers(24, [(200, 100), (600, 100), (600, 500), (200, 500)])
  for edit corner in square { corner.role = :toy(:hen, :clockwise) }
  square[crank_index] = Sprocket { ..square[crank_index], teeth, role: :crank }
  expect Puzzle { wall: square, links: 200 }.is_solved_by(tighten(square, box)) == (teeth == 24)
}

fn drive_of(take grips: List<Grip?>) -> Drive {
  Drive { grips, links_needed: 9, links_supplied: 9 }
}

fn held_by(teeth: Int) -> Grip? { Grip { spin: :counterclockwise, teeth } }

test "six teeth turn a toy, and five skip" {
  drive = drive_of([held_by(6), held_by(6), held_by(5)])
  expect drive.outcome(1, :clockwise) == :right
  expect drive.outcome(1, :counterclockwise) == :backward
  expect drive.outcome(2, :clockwise) == :skipping
}

test "nothing turns unless the crank has hold of the chain" {
  slipping = drive_of([held_by(5), held_by(9)])
  expect slipping.motion(crank_index) == :skips and slipping.motion(1) == :still
  expect drive_of([none, held_by(9)]).stall() == :misses_crank
}

test "it makes no difference where a sketch starts, or which way it goes" (seed: u32) {
  expect_same_both_ways(seed)
}

test "a sketch's start and direction make no difference when a run exactly grazes a sprocket" {
  expect_same_both_ways(2120387376)
}

fn expect_same_both_ways(seed: u32) {
  (sprockets, sketch) = (random_wall(seed), star(seed))
  roomy = Puzzle { wall: sprockets, links: 999 }
  first = Drive(roomy, tighten(sprockets, sketch) catch _ { return })
  second = Drive(roomy, tighten(sprockets, (sketch[2..] + sketch[..2]).reversed()))
  expect first.links_needed == second.links_needed
  for i in 0..sprockets.size { expect first.motion(i) == second.motion(i) }
}
