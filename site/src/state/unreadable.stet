// Setting aside what can't be read, so that no later save destroys it.
import ./losses { Loss }
import ./older
import ./stores

live files = stores.conditions.flat_map(store => store.unreadable_files)

// Why the player may not have all that was saved.
pub fn losses() -> List<Loss> {
  causes: List<(Loss, Bool)> = [
    (:progress, older.progress.is_unreadable),
    (:bench, older.bench.is_unreadable),
    (:shared_list, older.shared.is_unreadable),
    (:records, stores.conditions.any(store => store.is_unavailable) or not @files.is_empty()),
  ]
  causes.filter(cause => cause.1).map(cause => cause.0)
}

task set_aside_records {
  restart on @files

  for name in copy @files {
    if await Storage.get_file(name) is :found(file) {
      _ = await Storage.set_file("unread/{name}", file)
    }
  }
}

// An older page's text that can't be read is reported at each visit until one of these moves it.
pub fn set_aside_older_progress() {
  if older.progress.is_unreadable { move_aside(older.progress_key) }
}

pub fn set_aside_older_shared() {
  if older.shared.is_unreadable { move_aside(older.shared_key) }
}

pub fn set_aside_older_bench() {
  if older.bench.is_unreadable { move_aside(older.bench_key) }
}

fn move_aside(key: Str) {
  if Storage.set(:local, "{key}.unread", Storage.get(:local, key)) {
    _ = Storage.set(:local, key, none)
  }
}
