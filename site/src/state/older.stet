// Taking in what older pages saved, which was three texts. They're left where they are.
import storage
import ../rules/arrivals { unknown_time_ms }
import ../rules/bench { Bench }
import ../rules/older_saves { OlderPlay, OlderSharedPlay }
import ../rules/place { Number, Place }
import ../rules/records { old_bench_key, save_for_old_sketch }
import ../rules/wins { Win }
import ./game
import ./saved
import ./stores

pub const progress_key = "progress"
pub const shared_key = "shared"
pub const bench_key = "bench"

pub live progress = storage.slot(progress_key, OlderPlay {}, on.outside_change: follow_open_page())

pub live shared =
  storage.slot(shared_key, OlderSharedPlay {}, on.outside_change: follow_open_page())

pub live bench = storage.slot(bench_key, Bench(), on.outside_change: follow_open_page())

// Nothing is taken twice, since a crash can turn the texts back.
pub fn take_in() {
  sent = @shared.value
  for code in sent.codes { saved.list_shared(code, unknown_time_ms) }
  take_in_play(@progress.value, number => :numbered(try Number.of(number)))
  take_in_play(sent.progress, number => :shared(try sent.codes.get(number)))
  if @bench.found is some(found) and not stores.benches.all.has(old_bench_key) {
    stores.benches.set(old_bench_key, found)
  }
}

fn take_in_play(play: OlderPlay, place_of: fn(Int) -> Place?) {
  for number, points in play.sketches {
    place = place_of(number) else continue
    if save_for_old_sketch(place, points, stores.chains.all) is some(save) { saved.write(save) }
  }

  for number, score in play.scores {
    place = place_of(number) else continue
    win = Win { place, score, sketch: play.best_sketches.get(number) else [] }
    key = win.old_key()
    if not stores.wins.all.has(key) { saved.write(:win(key, win)) }
  }
}

// An older page may still be open in another tab.
fn follow_open_page() {
  if stores.is_loading { return }
  take_in()
  game.follow_saved_chain()
}
