// What's remembered between visits.
import json { Json }
import ./point { Point }

pub type Number = Int where 1 <= it <= 999, "Windows are numbered from 1 to 999."

pub data Score { links: Int, has_star: Bool }
pub Score is Json

// A star is for using no more links than the shopkeeper does.
pub fn Score.new(links: Int, shopkeepers_links: Int) -> Score {
  claim result.links == links and result.has_star == (links <= shopkeepers_links)

  Score { links, has_star: links <= shopkeepers_links }
}

pub type Progress {
  pub readonly window: Number = 1,
  // A chain is kept as a sketch, so whatever is read back has to pass the rules again.
  pub readonly sketches: Map<Int, List<Point>> = Map(),
  pub readonly scores: Map<Int, Score> = Map(),
}
  // Whatever a player does, no score is lost or made worse, and no star is taken away.
  claim every method { keeps_scores(old self, self) }

pub Progress is Json

spec fn keeps_scores(earlier: Progress, later: Progress) -> Bool {
  every number, before in earlier.scores {
    later.scores.get(number) is some(now)
      and now.links <= before.links
      and (now.has_star or not before.has_star)
  }
}

pub fn Progress.new() -> Progress { Progress {} }

pub fn Progress.visit(edit self, window: Number) {
  claim identical(self, Progress { ..old self, window })

  @window = window
}

pub fn Progress.keep_sketch(edit self, window: Int, sketch: List<Point>) {
  claim @sketches.get(window) is some(kept) and identical(kept, sketch)
  claim every other: Int {
    other == window or identical(@sketches.get(other), (old @sketches).get(other))
  }

  claim identical(self, Progress { ..old self, sketches: @sketches })

  @sketches[window] = sketch
}

pub fn Progress.record(edit self, window: Int, score: Score) {
  claim @scores.get(window) is some(best) and best.links <= score.links

  // Playing on never loses a score, or makes one worse.
  claim every number, before in old @scores {
    @scores.get(number) is some(now) and now.links <= before.links
  }

  // A window shows its fewest links, and has a star just when one was earned, now or earlier.
  spec earlier = (old @scores).get(window) else score
  claim @scores.get(window) is some(best)
    and best.links == min(earlier.links, score.links)
    and best.has_star == (earlier.has_star or score.has_star)

  // Other windows' scores, the saved chains and the open window are left alone.
  claim every other: Int {
    other == window or @scores.get(other) == (old @scores).get(other)
  }

  claim identical(self, Progress { ..old self, scores: @scores })

  edit kept = @scores.get_or_insert(window, score)
  kept.links = min(kept.links, score.links)
  kept.has_star = kept.has_star or score.has_star
}
