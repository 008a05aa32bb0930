// Opening the page, and any shared window's address that it's given.
import router
import ./current
import ./game
import ./losses
import ./older
import ./stores
import ./unreadable

// Nothing can be shown or played until what's saved has been read.
pub var is_ready = false

task restore {
  await until not stores.is_loading
  older.take_in()
  game.start_from_saved_chain()

  // Opening an address ends a notice and can set an older page's list aside, so it comes in
  // between.
  unread = unreadable.losses()
  open_address()
  for loss in unread { losses.report(loss) }
  @is_ready = true
}

// An address that's pasted into an open tab doesn't load the page again.
task follow_address {
  run while @is_ready
  restart on router.fragment()

  open_address()
}

// The code is taken out of the address bar, or a reload would come back to it.
fn open_address() {
  code = router.fragment()
  if code.is_empty() { return }
  router.replace("/")
  losses.forget(:address)
  current.open(:shared(code))
}
