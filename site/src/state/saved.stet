// All the play that's kept in the browser. It's in records, which outlast a crash.
import storage
import ../rules/bench { Bench }
import ./game { Loss }
import ./workshop

live benches = storage.records<Bench>("bench", on.outside_change: workshop.follow_other_tab())

// Older pages saved here. What's taken in goes under keys that begin with "old", so that a tab
// that's slow to open can't put it over what another has played.
live old_bench = storage.slot("bench", Bench())

pub live is_loading = @benches.is_loading

pub live bench = @benches.all.get("now") else @benches.all.get("old") else Bench()

live unreadable_files = @benches.unreadable.map(key => "bench/{key}")

// Why the player may not have all that was saved.
pub fn losses() -> List<Loss> {
  causes: List<(Loss, Bool)> = [
    (:bench, @old_bench.is_unreadable),
    (:records, @benches.is_unavailable or not @unreadable_files.is_empty()),
  ]
  causes.filter(cause => cause.1).map(cause => cause.0)
}

// The next save may replace a record that can't be read.
task set_aside {
  restart on @unreadable_files

  for name in copy @unreadable_files {
    if await Storage.get_file(name) is :found(file) {
      _ = await Storage.set_file("unread/{name}", file)
    }
  }
}

pub fn take_in_old() {
  if @old_bench.found is some(found) and not @benches.all.has("old") { @benches.set("old", found) }
}

pub fn change_bench<R: Owned, E>(make_change: fn(edit Bench) -> R fails E) -> R fails E {
  var changed = copy @bench
  outcome = make_change(edit changed)

  // Saving it unchanged would cost the other tabs their Undo.
  if changed == @bench { return outcome }
  if @old_bench.is_unreadable { @old_bench.set(Bench()) }
  @benches.set("now", changed)
  outcome
}
