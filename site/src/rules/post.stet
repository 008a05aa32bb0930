// The shared windows that have come by their addresses, and the player's progress in them.
import json { Json }
import ./chain { Chain }
import ./drive { Puzzle }
import ./point { Point }
import ./progress { Progress, Score }

// A window is known by its code, and its number in `progress` is that code's position. The two are
// saved together, so a score can't be left behind for another window to inherit.
pub type Post { pub readonly codes: List<Text> = [], progress: Progress = Progress() }
  // A window keeps its place in the list, and so its number.
  claim every method { (old @codes).is_prefix_of(@codes) }

pub Post is Json

pub fn Post.new() -> Post { Post {} }

// Returns the window's number.
pub fn Post.receive(edit self, code: Str) -> Int {
  claim @codes.find(code) == result
  claim @codes == if (old @codes).has(code) { old @codes } else { old @codes + [code] }
  claim identical(@progress, old @progress)

  if @codes.find(code) is some(known) { return known }
  @codes.push(code)
  @codes.size - 1
}

pub fn Post.sketch(self, code: Str) -> List<Point>? {
  @progress.sketches.get(try @codes.find(code))
}

pub fn Post.score(self, code: Str) -> Score? { @progress.scores.get(try @codes.find(code)) }

pub fn Post.best_chain(self, code: Str, puzzle: Puzzle) -> Chain? {
  @progress.best_chain(try @codes.find(code), puzzle)
}

pub fn Post.done(self) -> Int { @progress.scores.size }

pub fn Post.keep_sketch(edit self, code: Str, sketch: List<Point>) {
  claim @sketch(code) is some(kept) and identical(kept, sketch)
  claim leaves_others(old self, self, code) and identical(@progress.scores, old @progress.scores)

  number = @receive(code)
  @progress.keep_sketch(number, sketch)
}

pub fn Post.record(edit self, code: Str, puzzle: Puzzle, winner: Chain, score: Score) {
  require puzzle.is_solved_by(winner), score.links == winner.links()

  claim @score(code) is some(best) and best.links <= score.links
  claim leaves_others(old self, self, code)

  number = @receive(code)
  @progress.record(number, puzzle, winner, score)
}

// Every other shared window keeps its chain, its score and its star.
spec fn leaves_others(earlier: Post, later: Post, code: Str) -> Bool {
  every other in earlier.codes {
    other == code
      or (later.score(other) == earlier.score(other)
        and identical(later.sketch(other), earlier.sketch(other)))
  }
}
