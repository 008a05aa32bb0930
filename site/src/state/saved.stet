// Reading and saving play. rules/records.stet says which record each part of it goes in.
import ../rules/arrivals { in_order, new_arrival }
import ../rules/bench { Bench }
import ../rules/chain { Chain }
import ../rules/drive { Puzzle }
import ../rules/place { Place }
import ../rules/point { Point }
import ../rules/records {
  Save, bench_in, bench_key, best_chain_at, save_for_sketch, save_for_win, sketch_at,
}
import ../rules/wins { scores_from }
import ./stores
import ./tabs  // Its tasks tell the other tabs of each save.
import ./unreadable

pub live scores = scores_from(stores.wins.all)
pub live shared_codes = in_order(stores.arrivals.all)
pub live bench = bench_in(stores.benches.all)

pub fn sketch(place: Place) -> List<Point> { sketch_at(place, stores.chains.all, @bench) }

pub fn best_chain(place: Place, puzzle: Puzzle) -> Chain? {
  best_chain_at(place, puzzle, stores.wins.all, @bench)
}

pub fn visit(place: Place) {
  match place {
    :numbered(_) => unreadable.set_aside_older_progress()
    :shared(code) => {
      unreadable.set_aside_older_shared()
      list_shared(code, Clock.now().ms())
    }
    :bench => {}
  }
}

pub fn list_shared(code: Str, now_ms: Int) {
  stores.arrivals.set(code, new_arrival(stores.arrivals.all, code, now_ms) else return)
}

pub fn keep_sketch(place: Place, points: List<Point>) {
  // A reload can return to a shared window that the list has lost.
  visit(place)
  write(save_for_sketch(place, points, @bench))
}

pub fn keep_win(place: Place, won: Puzzle, winner: Chain, par: Int?) {
  write(save_for_win(place, won, winner, par, stores.wins.all, @bench) else return)
}

pub fn change_bench<R: Owned, E>(make_change: fn(edit Bench) -> R fails E) -> R fails E {
  var changed = copy @bench
  outcome = make_change(edit changed)
  write(:bench(changed))
  outcome
}

pub fn write(take save: Save) {
  match take save {
    :chain(key, kept) => stores.chains.set(key, kept)
    :win(key, win) => stores.wins.set(key, win)
    :bench(changed) => {
      // Saving it unchanged would cost the other tabs their Undo.
      if changed == @bench { return }
      unreadable.set_aside_older_bench()
      stores.benches.set(bench_key, changed)
    }
  }
}
