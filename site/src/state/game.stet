// The window that's being played.
import ../rules/displays { high_street }

pub var number = 1
pub live display = high_street[@number - 1]
pub live wall = @display.puzzle.wall
