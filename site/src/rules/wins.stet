// The wins that are remembered between visits, and the scores and best chains that they give.
import json { Json }
import ./chain { Chain, try_tighten }
import ./drive { Puzzle }
import ./place { Place, key_for }
import ./point { Point }

pub data Score { links: Int, has_star: Bool }
pub Score is Json

// A star is for using no more links than the shopkeeper does.
pub fn Score.new(links: Int, shopkeepers_links: Int) -> Score {
  claim result.links == links and result.has_star == (links <= shopkeepers_links)

  Score { links, has_star: links <= shopkeepers_links }
}

// Wins are only ever added, and scores are worked out from them. An old one may have no sketch.
pub data Win { place: Place, score: Score, sketch: List<Point> }
pub Win is Json

pub fn Win.key(self) -> Text {
  "{if @score.has_star { "star" } else { "done" }}/{@score.links}/{key_for(@place)}"
}

// An older page that's still open may yet find a best chain for the same score, so this key has the
// sketch's size too.
pub fn Win.old_key(self) -> Text { "old/{@sketch.size}/{@key()}" }

// Whatever a tab has yet to hear of, its win can only replace one that's just as good.
pub proof fn only_ties_share_a_key(win: Win, other: Win) {
  claim if win.key() == other.key() { win.place == other.place and win.score == other.score }

  key_says_all(win)
  key_says_all(other)
}

proof fn key_says_all(win: Win) {
  claim win.key().cut('/') is (kind, some(rest))
    and (kind == "star") == win.score.has_star
    and rest.cut('/') is (links, some(place))
    and links.to_int() == win.score.links
    and place == key_for(win.place)
}

pub fn scores_from(wins: Map<Text, Win>) -> Map<Place, Score> {
  // No win is left out of its window's score, and no star is taken away.
  claim every _, win in wins {
    result.get(win.place) is some(best)
      and best.links <= win.score.links
      and (best.has_star or not win.score.has_star)
  }

  // A window's links and star were earned in that window.
  claim every place, best in result {
    (any _, win in wins { win.place == place and win.score.links == best.links })
      and (not best.has_star or any _, win in wins { win.place == place and win.score.has_star })
  }

  var scores = Map<Place, Score>()
  for _, win in wins {
    kept = scores.get(win.place) else win.score
    scores[win.place] = Score {
      links: min(kept.links, win.score.links),
      has_star: kept.has_star or win.score.has_star,
    }
  }

  scores
}

// While wins are only added or replaced by ties, no score is lost or made worse, and no star goes.
pub proof fn saving_costs_no_score(earlier: Map<Text, Win>, later: Map<Text, Win>) {
  require every key, was in earlier {
    later.get(key) is some(now) and now.place == was.place and now.score == was.score
  }

  claim every place, before in scores_from(earlier) {
    scores_from(later).get(place) is some(now)
      and now.links <= before.links
      and (now.has_star or not before.has_star)
  }
}

// The chain that earned a window's score, if it would still earn it.
pub fn best_chain(wins: Map<Text, Win>, place: Place, puzzle: Puzzle) -> Chain? {
  // Nobody is handed a chain that loses, or that has other links than their score shows.
  claim if result is some(chain) {
    puzzle.is_solved_by(chain) and scores_from(wins).get(place)?.links == chain.links()
  }

  links = (try scores_from(wins).get(place)).links

  // Every tab has to choose the same one of a tie.
  for key in wins.keys().filter(key => wins[key].place == place).sorted() {
    chain = try_tighten(puzzle.wall, wins[key].sketch) else continue
    if chain.links() == links and puzzle.is_solved_by(chain) { return chain }
  }

  none
}

// The win to add, if this one improves on those that are known.
pub fn new_win(
  wins: Map<Text, Win>,
  place: Place,
  puzzle: Puzzle,
  winner: Chain,
  score: Score,
) -> Win? {
  require puzzle.is_solved_by(winner), score.links == winner.links()

  spec earlier = scores_from(wins).get(place) else score

  // A best chain gives way just to fewer links. Where there's none, matching the score is enough.
  spec takes_over = if best_chain(wins, place, puzzle) is some(best) {
    winner.links() < best.links()
  } else {
    winner.links() <= earlier.links
  }

  claim (result is not none) == (takes_over or (score.has_star and not earlier.has_star))
  claim if result is some(win) { win.place == place and win.score == score }
  claim if takes_over {
    result is some(win) and identical(win.sketch, winner.track.outline())
  }

  claim if not takes_over and result is some(win) { win.sketch.is_empty() }

  kept = scores_from(wins).get(place) else score
  has_best = best_chain(wins, place, puzzle) is not none
  if score.links < kept.links or (score.links == kept.links and not has_best) {
    return Win { place, score, sketch: winner.track.outline() }
  }

  if score.has_star and not kept.has_star { Win { place, score, sketch: [] } } else { none }
}
