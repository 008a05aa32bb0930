// Which record holds each part of a window's play. The bench keeps both of its chains in its own
// record, and this is where that's told apart from the other windows.
import json { Json }
import ./bench { Bench }
import ./chain { Chain }
import ./drive { Puzzle }
import ./place { Place, key_for, old_key_for }
import ./point { Point }
import ./wins { Score, Win, best_chain, new_win }

// A chain is kept as a sketch, so whatever is read back has to pass the rules again. One that was
// cleared is kept as an empty sketch.
pub data Sketch { points: List<Point> }
pub Sketch is Json

pub const bench_key = "now"
pub const old_bench_key = "old"

// A record that's to be written. The bench goes under `bench_key`.
pub type Save = chain(key: Text, sketch: Sketch) | win(key: Text, win: Win) | bench(Bench)

pub fn bench_in(benches: Map<Text, Bench>) -> Bench {
  // An older page's bench never hides one that this page has saved.
  claim if benches.get(bench_key) is some(own) { identical(result, own) }

  benches.get(bench_key) else benches.get(old_bench_key) else Bench()
}

pub fn sketch_at(place: Place, chains: Map<Text, Sketch>, bench: Bench) -> List<Point> {
  if place == :bench { return bench.sketch }
  chains.get(key_for(place))?.points else chains.get(old_key_for(place))?.points else []
}

pub fn save_for_sketch(place: Place, points: List<Point>, bench: Bench) -> Save {
  // It never touches a win, or any part of the bench but its chain.
  claim result is not :win(_, _)
  claim if result is :bench(changed) { changed.differs_only_in_sketch(bench) }

  if place != :bench { return :chain(key_for(place), Sketch { points }) }
  var changed = copy bench
  changed.keep_sketch(points)
  :bench(changed)
}

// Each of an older page's chains is only taken once, since a crash can turn its text back.
pub fn save_for_old_sketch(place: Place, points: List<Point>, chains: Map<Text, Sketch>) -> Save? {
  claim (result is none) == chains.has(old_key_for(place))

  key = old_key_for(place)
  if chains.has(key) { none } else { :chain(key, Sketch { points }) }
}

pub fn best_chain_at(place: Place, puzzle: Puzzle, known: Map<Text, Win>, bench: Bench) -> Chain? {
  if place == :bench { bench.best_chain() } else { best_chain(known, place, puzzle) }
}

// `par` is the shopkeeper's count. The bench has none, and earns no score.
pub fn save_for_win(
  place: Place,
  won: Puzzle,
  winner: Chain,
  par: Int?,
  known: Map<Text, Win>,
  bench: Bench,
) -> Save? {
  if place == :bench {
    var changed = copy bench
    changed.record(won, winner)
    return :bench(changed)
  }

  score = Score(winner.links(), par else panic("every other window has a shopkeeper"))
  win = try new_win(known, place, won, winner, score)
  :win(win.key(), win)
}

// The records that chains are read from.
pub data Kept { chains: Map<Text, Sketch>, bench: Bench }

spec fn Kept.sketch(self, place: Place) -> [Point] { sketch_at(place, @chains, @bench) }

// Whether `later` is `earlier` with this one record written. That the browser's records work like
// that is only tested.
spec fn is_written(save: Save, earlier: Kept, later: Kept) -> Bool {
  match save {
    :chain(key, sketch) => identical(later.bench, earlier.bench)
      and identical(later.chains.get(key), some(sketch))
      and every other: Text {
        other == key or identical(later.chains.get(other), earlier.chains.get(other))
      }
    :bench(changed) => identical(later.bench, changed) and identical(later.chains, earlier.chains)
    :win(_, _) => identical(later, earlier)
  }
}

// A window's saved chain is the one given, and saving it leaves every other window's alone.
pub proof fn saves_just_that_chain(place: Place, points: List<Point>, earlier: Kept, later: Kept) {
  require is_written(save_for_sketch(place, points, earlier.bench), earlier, later)

  claim identical(later.sketch(place), points)
  claim every other: Place {
    other == place or identical(later.sketch(other), earlier.sketch(other))
  }
}

// An older page's chain shows just where this page has saved none, not even an empty one, and
// taking it in leaves every other window's alone.
pub proof fn takes_in_just_that_chain(
  place: Place,
  points: List<Point>,
  earlier: Kept,
  later: Kept,
) {
  require save_for_old_sketch(place, points, earlier.chains) is some(save)
    and is_written(save, earlier, later)

  claim if place == :bench or earlier.chains.has(key_for(place)) {
    identical(later.sketch(place), earlier.sketch(place))
  } else {
    identical(later.sketch(place), points)
  }

  claim every other: Place {
    other == place or identical(later.sketch(other), earlier.sketch(other))
  }
}
