// What the player's hand is doing on the wall. Only one pointer at a time has a say.
import ../rules/point { Point }
import ../rules/sprocket { wall_height, wall_width }
import ./game

// A sketch gets a new point each time that the hand has moved this far.
const chalk_step = 4.0

// A press that never gets further than this from where it began is a stray tap.
const tap_reach = 14.0

pub type Gesture = resting | sketching(points: List<Point>)

pub var gesture = Gesture.resting
var pointer = 0

pub fn press(id: Int, at: Point) {
  if @gesture != :resting { return }
  game.forget_rejected()
  @pointer = id
  @gesture = :sketching([at])
}

pub fn move(id: Int, to: Point) {
  if id != @pointer { return }
  at = on_wall(to)
  match @gesture {
    :resting => {}
    :sketching(points) => {
      if points[points.size - 1].distance(at) >= chalk_step { @gesture = :sketching(points + [at]) }
    }
  }
}

pub fn release(id: Int) {
  if id != @pointer { return }
  match replace(edit @gesture, :resting) {
    :resting => {}
    :sketching(points) => {
      if points.any(point => point.distance(points[0]) > tap_reach) { game.thread(points) }
    }
  }
}

pub fn lose(id: Int) {
  if id == @pointer { cancel() }
}

pub fn cancel() { @gesture = :resting }

// A button that's let go in another window is never reported.
task cancel_on_leaving {
  loop {
    await Window.wait_for(["blur"])
    cancel()
  }
}

// A hand that strays off the wall runs along its edge.
fn on_wall(point: Point) -> Point {
  Point(point.x.clamp(5.0, wall_width - 5.0), point.y.clamp(5.0, wall_height - 5.0))
}
