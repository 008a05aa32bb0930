// The window that's being played, and the chain that's on its wall.
import ../rules/chain { Chain, Refusal, tighten }
import ../rules/displays { high_street }
import ../rules/drive { Drive }
import ../rules/point { Point }

pub data Rejected { sketch: List<Point>, refusal: Refusal }

pub var number = 1
pub var fitted: Chain? = none

// The last sketch, if it couldn't be made into a chain.
pub var rejected: Rejected? = none

pub live display = high_street[@number - 1]
pub live wall = @display.puzzle.wall
pub live transmission = @fitted.map(it => Drive(@display.puzzle, it))

// A sketch that's refused leaves the old chain where it was.
pub fn thread(sketch: [Point]) {
  tight = tighten(@wall, sketch) catch refusal {
    @rejected = Rejected { sketch, refusal }
    return
  }

  @rejected = none
  @fitted = tight
}

pub fn forget_rejected() { @rejected = none }
