// Keeping tabs in step. Records miss another tab's save if one of their own ends at the same
// moment. So the tabs tell each other of saves too, and a storage event with no key has everything
// read again.
import browser
import ./stores

var channel: BroadcastChannel? = none

task hear_other_tabs {
  opened = BroadcastChannel("saves")
  opened.on_message(_ => read_again())
  @channel = opened
}

action read_again() {
  queue if running

  _ = await window.dispatch_event(StorageEvent("storage"))
}

task tell_other_tabs {
  restart on stores.conditions.map(store => store.is_saved)

  @channel?.post_message(none)
}
