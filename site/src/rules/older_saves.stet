// What older pages saved. It's only read now.
import json { Json }
import ./place { Number }
import ./point { Point }
import ./wins { Score }

// This is the play in the numbered windows, and which of them was open.
pub data OlderPlay {
  window: Number = 1,
  sketches: Map<Int, List<Point>> = Map(),
  scores: Map<Int, Score> = Map(),
  // The chains that earned the scores. The oldest scores have none.
  best_sketches: Map<Int, List<Point>> = Map(),
}

pub OlderPlay is Json

// A shared window's number in `progress` is its code's position.
pub data OlderSharedPlay { codes: List<Text> = [], progress: OlderPlay = OlderPlay {} }
pub OlderSharedPlay is Json
