// The window that's being played, and the chain that's on its wall.
import ../rules/chain { Chain, Refusal, tighten }
import ../rules/displays { high_street }
import ../rules/drive { Drive, Outcome }
import ../rules/point { Point }
import ./crank

pub data Rejected { sketch: List<Point>, refusal: Refusal }

pub var number = 1
pub var fitted: Chain? = none

// The last sketch, if it couldn't be made into a chain.
pub var rejected: Rejected? = none

pub live display = high_street[@number - 1]
pub live wall = @display.puzzle.wall
pub live transmission = @fitted.map(it => Drive(@display.puzzle, it))
live is_solved = @fitted is some(it) and @display.puzzle.is_solved_by(it)
pub live is_won = @is_solved and crank.has_turned_once

// What a toy has been seen to do. Nobody knows until the crank has been turned.
pub fn outcome(sprocket: Int) -> Outcome? {
  if not crank.has_turned_once { return none }
  :toy(_, wants) = (try @wall.get(sprocket)).role else return none
  @transmission?.outcome(sprocket, wants)
}

// A sketch that's refused leaves the old chain where it was.
pub fn thread(sketch: [Point]) {
  tight = tighten(@wall, sketch) catch refusal {
    @rejected = Rejected { sketch, refusal }
    return
  }

  @rejected = none
  @fitted = tight
  crank.reset()
}

pub fn forget_rejected() { @rejected = none }
