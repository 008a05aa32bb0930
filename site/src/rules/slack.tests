import ./chain { tighten }
import ./displays { high_street }
import ./helpers { points }

test "the string comes to rest where the chain is" {
  wall = high_street[1].puzzle.wall
  var string = points([
    (20, 20), (420, 20), (430, 430), (690, 430), (700, 20), (1100, 20), (1100, 680), (20, 680),
  ])
  rollers = tighten(wall, string).points()
  for _ in 0..450 { string = take_up(wall, string) }
  expect string.all(bead => rollers.any(roller => roller.distance(bead) < 12.0))
  expect rollers.all(roller => string.any(bead => roller.distance(bead) < 15.0))
}
