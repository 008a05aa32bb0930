// What older pages saved. It's only read now.
import json { Json }
import ./place { Number }
import ./point { Point }
import ./progress { Score }

pub data Progress {
  window: Number = 1,
  sketches: Map<Int, List<Point>> = Map(),
  scores: Map<Int, Score> = Map(),
  // The chains that earned the scores. The oldest scores have none.
  best_sketches: Map<Int, List<Point>> = Map(),
}

pub Progress is Json

// A shared window's number in `progress` is its code's position.
pub data Post { codes: List<Text> = [], progress: Progress = Progress {} }
pub Post is Json
