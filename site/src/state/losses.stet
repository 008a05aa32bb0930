// The notices that something that was saved or sent can't be used.
import ./current
import ./game
import ./startup

pub type Loss = chain | progress | bench | shared_list | records | address

// A notice can end before its cause does, or outlast it.
pub var reported = List<Loss>()

pub fn report(loss: Loss) {
  if not @reported.has(loss) { @reported.push(loss) }
}

pub fn forget(loss: Loss) { @reported.retain(other => other != loss) }

pub fn forget_all() { @reported.clear() }

task report_lost_chain {
  run while startup.is_ready and game.is_left_off
  restart on current.place

  report(:chain)
}
