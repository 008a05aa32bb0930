// What's remembered between visits.
import json { Json }
import ./point { Point }

pub type Number = Int where 1 <= it <= 999, "Windows are numbered from 1 to 999."

// A star is for using no more links than the shopkeeper does.
pub data Score { links: Int, has_star: Bool }
pub Score is Json

pub data Progress {
  window: Number = 1,
  // A chain is kept as a sketch, so whatever is read back has to pass the rules again.
  sketches: Map<Int, List<Point>> = Map(),
  scores: Map<Int, Score> = Map(),
}

pub Progress is Json

pub fn Progress.record(edit self, window: Int, score: Score) {
  claim @scores.get(window) is some(best) and best.links <= score.links

  // Playing on never loses a score, or makes one worse.
  claim every number, before in old @scores {
    @scores.get(number) is some(now) and now.links <= before.links
  }

  if @scores.get(window) is some(best) and best.links <= score.links { return }
  @scores[window] = score
}
