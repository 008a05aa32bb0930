// The shared windows that have come by their addresses. Each is saved under its code.
import json { Json }

pub data Arrival { turn: Int }
pub Arrival is Json

// Windows that two tabs opened at the same moment can have the same turn.
pub fn in_order(post: Map<Text, Arrival>) -> List<Text> {
  claim is_permutation(result, post.keys())
  claim every i in 1..result.size { post[result[i - 1]].turn <= post[result[i]].turn }

  post.keys().sorted_by(code => (post[code].turn, code))
}

// The time puts it after a window that another tab has opened, and that this one has yet to hear
// of.
pub fn new_arrival(post: Map<Text, Arrival>, code: Str, now_ms: Int) -> Arrival? {
  // A window keeps its place in the list, and a new one goes after all the others.
  claim (result is none) == post.has(code)
  claim if result is some(arrival) {
    every _, other in post { other.turn < arrival.turn }
  }

  if post.has(code) { return none }
  last = post.values().map(other => other.turn).max() else 0
  Arrival { turn: max(last + 1, now_ms) }
}
