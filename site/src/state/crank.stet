// The crank, which turns by itself or by hand.
import math { tau }

const links_a_turn = 20.0
pub const links_a_second = 12.0

pub var is_running = false

// How many links the crank has passed along since the chain was fitted, or would have if it
// gripped.
pub var travel = 0.0

pub live degrees = @travel * 360.0 / links_a_turn

// The player gets one turn to watch before being told how it went.
pub live has_turned_once = @travel >= links_a_turn

pub fn toggle() { @is_running = not @is_running }

// There's a ratchet, so winding counterclockwise does nothing.
pub fn wind(radians: F64) {
  @is_running = false
  @travel += max(radians, 0.0) / tau * links_a_turn
}

pub fn reset() {
  @is_running = false
  @travel = 0.0
}

task turn {
  run while @is_running

  var last_frame = await Window.next_frame()
  loop {
    now = await Window.next_frame()
    @travel += min(now - last_frame, 100.0) / 1000.0 * links_a_second
    last_frame = now
  }
}
