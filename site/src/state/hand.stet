// What the player's hand is doing on the wall. Only one pointer at a time has a say.
import ../rules/drive
import ../rules/point { Point, angle_near }
import ../rules/pull { Opening, grab }
import ../rules/sprocket { wall_height, wall_width }
import ./crank
import ./game
import ./workshop

// A sketch gets a new point each time that the hand has moved this far.
const chalk_step = 4.0

// A press that never gets further than this from where it began is a stray tap.
const tap_reach = 14.0

const handle_reach = 42.0
const chain_reach = 18.0

// The keyboard's cursor counts as a pointer. No real one has this id.
pub const keyboard = -2

pub type Gesture =
  | resting
  | sketching(points: List<Point>)
  | pulling(opening: Opening, from: Point, to: Point)
  | touching_crank(at: Point)
  | winding(last: Point)

pub var gesture = Gesture.resting
var pointer = 0

live crank_axle = game.wall[drive.crank].center()
pub live is_threading = @gesture is :sketching(_) | :pulling(_, _, _)

// The chain that letting go of a pull would leave.
pub live preview = if @gesture is :pulling(opening, _, to) {
  game.try_on(opening.through(to))
} else {
  none
}

pub fn press(id: Int, at: Point) {
  if workshop.is_building { return }
  if @gesture != :resting and @pointer != keyboard and @pointer != id { return }
  game.forget_rejected()
  game.forget_losses()
  @pointer = id
  @gesture = gesture_at(at)
}

fn gesture_at(at: Point) -> Gesture {
  fitted = game.fitted else return :sketching([at])
  if at.distance(@crank_axle) <= handle_reach { return :touching_crank(at) }
  opening = grab(game.wall, fitted.track, at, chain_reach) else return :sketching([at])
  :pulling(opening, at, at)
}

pub fn move(id: Int, to: Point) {
  if id != @pointer { return }
  at = on_wall(to)
  match @gesture {
    :resting => {}
    :touching_crank(first) => if first.distance(at) > tap_reach { wind(first, at) }
    :pulling(opening, from, _) => @gesture = :pulling(opening, from, at)
    :winding(last) => wind(last, at)
    :sketching(points) => {
      if points[points.size - 1].distance(at) >= chalk_step { @gesture = :sketching(points + [at]) }
    }
  }
}

fn wind(from: Point, to: Point) {
  crank.wind(angle_near((to - @crank_axle).angle() - (from - @crank_axle).angle(), 0.0))
  @gesture = :winding(to)
}

pub fn release(id: Int) {
  if id != @pointer { return }
  match replace(edit @gesture, :resting) {
    :resting | :winding(_) => {}
    :pulling(opening, from, to) => if from.distance(to) > tap_reach {
      game.thread(opening.through(to))
    }
    :touching_crank(_) => game.toggle_crank()
    :sketching(points) => {
      if points.any(point => point.distance(points[0]) > tap_reach) { game.thread(points) }
    }
  }
}

pub fn lose(id: Int) {
  if id == @pointer { cancel() }
}

pub fn cancel() { @gesture = :resting }

// A button that's let go in another window is never reported.
task cancel_on_leaving {
  loop {
    await Window.wait_for(["blur"])
    cancel()
  }
}

// A hand that strays off the wall runs along its edge.
pub fn on_wall(point: Point) -> Point {
  Point(point.x.clamp(5.0, wall_width - 5.0), point.y.clamp(5.0, wall_height - 5.0))
}
