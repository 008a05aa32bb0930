// The moment in which a sketch is seen to snap tight.
import ../rules/point { Point }
import ../rules/slack { take_up }
import ../rules/sprocket { Sprocket }

const milliseconds = 520.0
const tugs = 450.0

// This is empty unless it's on the move.
pub var string = List<Point>()

pub action play(wall: List<Sprocket>, sketch: List<Point>) {
  restart if running

  if Window.matches_media("(prefers-reduced-motion: reduce)") { return }
  @string = sketch
  start = await Window.next_frame()
  var done = 0.0
  loop {
    share = (await Window.next_frame() - start) / milliseconds
    if share >= 1.0 { break }

    // Each tug does less than the one before, so they have to come faster and faster.
    while done < tugs * share.powi(3) {
      @string = take_up(wall, @string)
      done += 1.0
    }
  }

  @string = []
}

pub fn finish() {
  play.stop()
  @string = []
}
