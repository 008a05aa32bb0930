// What a turn of the crank shows, and saving a win.
//
// No other state may import this. Its task has to be checked after game's, which stop the crank
// when another tab changes the wall or the supply, and a file's tasks come after those of its
// imports.
import ../rules/drive { Outcome }
import ./crank
import ./current
import ./game
import ./saved
import ./shopkeeper

live is_solved = game.fitted is some(it) and current.puzzle.is_solved_by(it)
pub live is_won = @is_solved and crank.has_turned_once

// What a toy has been seen to do. Nobody knows until the crank has been turned.
pub fn outcome(sprocket: Int) -> Outcome? {
  if not crank.has_turned_once { return none }
  :toy(_, wants) = (try current.wall.get(sprocket)).role else return none
  game.transmission?.outcome(sprocket, wants)
}

task record_win {
  run while @is_won

  saved.keep_win(current.place, current.puzzle, game.fitted else return, shopkeeper.chain?.links())
}
