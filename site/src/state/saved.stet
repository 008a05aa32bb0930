// All the play that's kept in the browser. It's in records, which outlast a crash. Of two tabs'
// saves to one record the later wins, so each chain, win and shared window has its own.
import browser
import storage
import ../rules/bench { Bench }
import ../rules/chain { Chain }
import ../rules/drive { Puzzle }
import ../rules/older_saves { OlderSharedPlay, OlderPlay }
import ../rules/place { Number, Place }
import ../rules/point { Point }
import ../rules/arrivals { Arrival, in_order, new_arrival, unknown_time_ms }
import ../rules/records {
  Save, Sketch, bench_in, bench_key, best_chain_at, old_bench_key, save_for_old_sketch,
  save_for_sketch, save_for_win, sketch_at,
}
import ../rules/wins { Win, scores_from }
import ./game
import ./game { Loss }
import ./workshop

live chains = storage.records<Sketch>("chains", on.outside_change: game.follow_saved_chain())
live wins = storage.records<Win>("wins")
live arrivals = storage.records<Arrival>("shared")
live benches = storage.records<Bench>("bench", on.outside_change: workshop.follow_other_tab())

// Older pages saved here.
live old_progress = storage.slot("progress", OlderPlay {}, on.outside_change: follow_older_page())
live old_shared = storage.slot("shared", OlderSharedPlay {}, on.outside_change: follow_older_page())
live old_bench = storage.slot("bench", Bench(), on.outside_change: follow_older_page())

pub live is_loading =
  @chains.is_loading or @wins.is_loading or @arrivals.is_loading or @benches.is_loading

pub live scores = scores_from(@wins.all)
pub live shared_codes = in_order(@arrivals.all)
pub live bench = bench_in(@benches.all)
pub live old_window = @old_progress.value.window

// Records miss another tab's save if one of their own ends at the same moment. So the tabs tell
// each other of saves too, and a storage event with no key has everything read again.
var channel: BroadcastChannel? = none

task hear_other_tabs {
  opened = BroadcastChannel("saves")
  opened.on_message(_ => read_again())
  @channel = opened
}

action read_again() {
  queue if running

  _ = await window.dispatch_event(StorageEvent("storage"))
}

task tell_other_tabs {
  restart on @chains.is_saved, @wins.is_saved, @arrivals.is_saved, @benches.is_saved

  @channel?.post_message(none)
}

pub fn sketch(place: Place) -> List<Point> { sketch_at(place, @chains.all, @bench) }

pub fn best_chain(place: Place, puzzle: Puzzle) -> Chain? {
  best_chain_at(place, puzzle, @wins.all, @bench)
}

pub fn visit(place: Place) {
  if place != :bench { set_aside_old(place) }
  if place is :shared(code) { receive(code, Clock.now().ms()) }
}

fn receive(code: Str, now_ms: Int) {
  if new_arrival(@arrivals.all, code, now_ms) is some(arrival) { @arrivals.set(code, arrival) }
}

pub fn keep_sketch(place: Place, points: List<Point>) {
  // A reload can return to a shared window that the list has lost.
  visit(place)
  write(save_for_sketch(place, points, @bench))
}

pub fn keep_win(place: Place, won: Puzzle, winner: Chain, par: Int?) {
  write(save_for_win(place, won, winner, par, @wins.all, @bench) else return)
}

pub fn change_bench<R: Owned, E>(make_change: fn(edit Bench) -> R fails E) -> R fails E {
  var changed = copy @bench
  outcome = make_change(edit changed)
  write(:bench(changed))
  outcome
}

fn write(take save: Save) {
  match take save {
    :chain(key, kept) => @chains.set(key, kept)
    :win(key, win) => @wins.set(key, win)
    :bench(changed) => {
      // Saving it unchanged would cost the other tabs their Undo.
      if changed == @bench { return }
      set_aside_old(:bench)
      @benches.set(bench_key, changed)
    }
  }
}

// Nothing is taken twice, since a crash can turn the slots back.
pub fn take_in_old() {
  shared = @old_shared.value
  for code in shared.codes { receive(code, unknown_time_ms) }
  take_in(@old_progress.value, number => :numbered(try Number.of(number)))
  take_in(shared.progress, number => :shared(try shared.codes.get(number)))
  if @old_bench.found is some(found) and not @benches.all.has(old_bench_key) {
    @benches.set(old_bench_key, found)
  }
}

fn follow_older_page() {
  if @is_loading { return }
  take_in_old()
  game.follow_saved_chain()
}

fn take_in(older: OlderPlay, place_of: fn(Int) -> Place?) {
  for number, points in older.sketches {
    write(save_for_old_sketch(place_of(number) else continue, points, @chains.all) else continue)
  }

  for number, score in older.scores {
    place = place_of(number) else continue
    win = Win { place, score, sketch: older.best_sketches.get(number) else [] }
    key = win.old_key()
    if not @wins.all.has(key) { @wins.set(key, win) }
  }
}

live unreadable_files = @chains.unreadable.map(key => "chains/{key}")
  + @wins.unreadable.map(key => "wins/{key}")
  + @arrivals.unreadable.map(key => "shared/{key}")
  + @benches.unreadable.map(key => "bench/{key}")

// Why the player may not have all that was saved.
pub fn losses() -> List<Loss> {
  is_unavailable = @chains.is_unavailable
    or @wins.is_unavailable
    or @arrivals.is_unavailable
    or @benches.is_unavailable

  causes: List<(Loss, Bool)> = [
    (:progress, @old_progress.is_unreadable),
    (:bench, @old_bench.is_unreadable),
    (:shared_list, @old_shared.is_unreadable),
    (:records, is_unavailable or not @unreadable_files.is_empty()),
  ]
  causes.filter(cause => cause.1).map(cause => cause.0)
}

// The next save may replace a record that can't be read.
task set_aside {
  restart on @unreadable_files

  for name in copy @unreadable_files {
    if await Storage.get_file(name) is :found(file) {
      _ = await Storage.set_file("unread/{name}", file)
    }
  }
}

// An older page's text that can't be read is reported at each visit until it's been moved.
fn set_aside_old(place: Place) {
  (key, is_unreadable) = match place {
    :numbered(_) => ("progress", @old_progress.is_unreadable)
    :shared(_) => ("shared", @old_shared.is_unreadable)
    :bench => ("bench", @old_bench.is_unreadable)
  }

  if is_unreadable and Storage.set(:local, "{key}.unread", Storage.get(:local, key)) {
    _ = Storage.set(:local, key, none)
  }
}
