// What's remembered between visits.
import json { Json }
import ./chain { Chain, tighten }
import ./drive { Puzzle }
import ./point { Point }

pub type Number = Int where 1 <= it <= 999, "Windows are numbered from 1 to 999."

pub data Score { links: Int, has_star: Bool }
pub Score is Json

// A star is for using no more links than the shopkeeper does.
pub fn Score.new(links: Int, shopkeepers_links: Int) -> Score {
  claim result.links == links and result.has_star == (links <= shopkeepers_links)

  Score { links, has_star: links <= shopkeepers_links }
}

pub type Progress {
  pub readonly window: Number = 1,
  // A chain is kept as a sketch, so whatever is read back has to pass the rules again.
  pub readonly sketches: Map<Int, List<Point>> = Map(),
  pub readonly scores: Map<Int, Score> = Map(),
  // The chains that earned the scores. An old score may have none.
  best_sketches: Map<Int, List<Point>> = Map(),
}
  // Whatever a player does, no score is lost or made worse, and no star is taken away.
  claim every method { keeps_scores(old self, self) }

pub Progress is Json

spec fn keeps_scores(earlier: Progress, later: Progress) -> Bool {
  every number, before in earlier.scores {
    later.scores.get(number) is some(now)
      and now.links <= before.links
      and (now.has_star or not before.has_star)
  }
}

pub fn Progress.new() -> Progress { Progress {} }

pub fn Progress.visit(edit self, window: Number) {
  claim identical(self, Progress { ..old self, window })

  @window = window
}

pub fn Progress.keep_sketch(edit self, window: Int, sketch: List<Point>) {
  claim @sketches.get(window) is some(kept) and identical(kept, sketch)
  claim every other: Int {
    other == window or identical(@sketches.get(other), (old @sketches).get(other))
  }

  claim identical(self, Progress { ..old self, sketches: @sketches })

  @sketches[window] = sketch
}

// The chain that earned a window's score, if it would still earn it.
pub fn Progress.best_chain(self, window: Int, puzzle: Puzzle) -> Chain? {
  // Nobody is handed a chain that loses, or that has other links than their score shows.
  claim if result is some(chain) {
    puzzle.is_solved_by(chain) and @scores.get(window)?.links == chain.links()
  }

  chain = tighten(puzzle.wall, try @best_sketches.get(window)) catch _ { return none }
  has_scores_links = @scores.get(window)?.links == chain.links()
  if has_scores_links and puzzle.is_solved_by(chain) { chain } else { none }
}

pub fn Progress.record(edit self, window: Int, puzzle: Puzzle, winner: Chain, score: Score) {
  require puzzle.is_solved_by(winner), score.links == winner.links()

  claim @scores.get(window) is some(best) and best.links <= score.links

  // Playing on never loses a score, or makes one worse.
  claim every number, before in old @scores {
    @scores.get(number) is some(now) and now.links <= before.links
  }

  // A window shows its fewest links, and has a star just when one was earned, now or earlier.
  spec earlier = (old @scores).get(window) else score
  claim @scores.get(window) is some(best)
    and best.links == min(earlier.links, score.links)
    and best.has_star == (earlier.has_star or score.has_star)

  // A best chain gives way just to fewer links. Where there's none, matching the score is enough.
  spec takes_over = if (old self).best_chain(window, puzzle) is some(best) {
    winner.links() < best.links()
  } else {
    winner.links() <= earlier.links
  }

  claim if takes_over {
    @best_sketches.get(window) is some(kept) and identical(kept, winner.track.outline())
  } else {
    identical(@best_sketches, old @best_sketches)
  }

  // Other windows' scores and best chains, the saved chains and the open window are left alone.
  claim every other: Int {
    other == window or @scores.get(other) == (old @scores).get(other)
  }

  claim every other: Int {
    other == window or identical(@best_sketches.get(other), (old @best_sketches).get(other))
  }

  claim identical(self, Progress { ..old self, scores: @scores, best_sketches: @best_sketches })

  has_best = @best_chain(window, puzzle) is not none
  edit kept = @scores.get_or_insert(window, score)
  if score.links < kept.links or (score.links == kept.links and not has_best) {
    @best_sketches[window] = winner.track.outline()
  }

  kept.links = min(kept.links, score.links)
  kept.has_star = kept.has_star or score.has_star
}
