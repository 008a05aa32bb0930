// The shared windows that have come by their addresses. Each is saved under its code.
import json { Json }

pub data Arrival { turn: Int }
pub Arrival is Json

// Windows that two tabs opened at the same moment can have the same turn.
pub fn in_order(arrivals: Map<Text, Arrival>) -> List<Text> {
  claim is_permutation(result, arrivals.keys())
  claim every i in 1..result.size { arrivals[result[i - 1]].turn <= arrivals[result[i]].turn }

  arrivals.keys().sorted_by(code => (arrivals[code].turn, code))
}

// An older page didn't note when a window came. With this for the time, its windows keep their
// order.
pub const unknown_time_ms = 0

// The time puts it after a window that another tab has opened, and that this one has yet to hear
// of.
pub fn new_arrival(arrivals: Map<Text, Arrival>, code: Str, now_ms: Int) -> Arrival? {
  // A window keeps its place in the list, and a new one goes after all the others.
  claim (result is none) == arrivals.has(code)
  claim if result is some(arrival) {
    every _, other in arrivals { other.turn < arrival.turn }
  }

  if arrivals.has(code) { return none }
  last = arrivals.values().map(other => other.turn).max() else 0
  Arrival { turn: max(last + 1, now_ms) }
}
