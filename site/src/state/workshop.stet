// The player's bench, which is the same in every tab.
import storage
import ../rules/bench { Bench }
import ../rules/chain { Chain }
import ../rules/drive { Puzzle }
import ../rules/point { Point }
import ./game

// It's kept apart from the progress, so nothing that's done here can reach another window.
live saved = storage.slot("bench", Bench(), on.outside_change: follow_other_tab())

pub live bench = @saved.value
pub live is_unreadable = @saved.is_unreadable
pub live best_chain = @bench.best_chain()

fn follow_other_tab() { game.follow_saved_chain() }

pub fn keep_sketch(sketch: List<Point>) { @saved.change(it => it.keep_sketch(sketch)) }

pub fn record(won: Puzzle, winner: Chain) { @saved.change(it => it.record(won, winner)) }
