// The browser's records, which outlast a crash. Of two tabs' saves to one record the later wins, so
// each chain, win and shared window has its own.
import json { Json }
import storage
import ../rules/arrivals { Arrival }
import ../rules/bench { Bench }
import ../rules/records { Sketch }
import ../rules/wins { Win }
import ./game
import ./workshop

pub live chains = storage.records<Sketch>("chains", on.outside_change: game.follow_saved_chain())
pub live wins = storage.records<Win>("wins")
pub live arrivals = storage.records<Arrival>("shared")
pub live benches = storage.records<Bench>("bench", on.outside_change: workshop.follow_other_tab())

// How one of the stores stands, whatever it holds.
pub data Condition {
  is_loading: Bool,
  is_saved: Bool,
  is_unavailable: Bool,
  unreadable_files: List<Text>,
}

pub live conditions = [
  condition_of("chains", @chains),
  condition_of("wins", @wins),
  condition_of("shared", @arrivals),
  condition_of("bench", @benches),
]

pub live is_loading = @conditions.any(store => store.is_loading)

fn condition_of<T: Json + Copy + Owned>(name: Str, store: storage.records<T>) -> Condition {
  Condition {
    is_loading: store.is_loading,
    is_saved: store.is_saved,
    is_unavailable: store.is_unavailable,
    unreadable_files: store.unreadable.map(key => "{name}/{key}"),
  }
}
