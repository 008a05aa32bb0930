// What the player's hand is doing on the wall. Only one pointer at a time has a say.
import ../rules/chain { try_tighten }
import ../rules/drive { crank_index }
import ../rules/limits { breach_by, rim_gap }
import ../rules/point { Point, angle_near }
import ../rules/pull { Opening, grab }
import ../rules/sprocket { Sprocket, wall_height, wall_width }
import ./controls
import ./crank
import ./current
import ./game
import ./losses
import ./workshop

// A sketch gets a new point each time that the hand has moved this far.
const chalk_step = 4.0

// A press that never gets further than this from where it began is a stray tap.
const tap_reach = 14.0

const handle_reach = 42.0
const chain_reach = 18.0

// The keyboard's cursor counts as a pointer. No real one has this id.
pub const keyboard = -2

pub type Gesture =
  | resting
  | sketching(points: List<Point>)
  | pulling(opening: Opening, from: Point, to: Point)
  | touching_crank(at: Point)
  | winding(last: Point)
  | touching_sprocket(Sprocket, at: Point)
  | carrying(Sprocket, from: Point, to: Point)

pub var gesture = Gesture.resting
var pointer = 0

live crank_axle = current.wall[crank_index].center()
pub live is_threading = @gesture is :sketching(_) | :pulling(_, _, _)

// The chain that letting go of a pull would leave.
pub live preview = if @gesture is :pulling(opening, _, to) {
  try_tighten(current.wall, opening.through(to))
} else {
  none
}

// The sprocket that's in the hand, as it was and as it would be if it were let go.
pub live carried: (Sprocket, Sprocket)? = if @gesture is :carrying(sprocket, from, to) {
  (sprocket, shifted(sprocket, to - from))
} else {
  none
}

pub live carried_breach = if @carried is some((was, now)) {
  breach_by(now, current.wall.filter(other => other != was))
} else {
  none
}

fn shifted(sprocket: Sprocket, offset: Point) -> Sprocket {
  axle = sprocket.center() + offset
  Sprocket { ..sprocket, x: axle.x.round().to_int_clamped(), y: axle.y.round().to_int_clamped() }
}

pub fn press(id: Int, at: Point) {
  if @gesture != :resting and @pointer != keyboard and @pointer != id { return }
  game.forget_rejected()
  losses.forget_all()
  @pointer = id
  @gesture = if workshop.is_building { pick_up(at) } else { gesture_at(at) }
}

// Half the gap between rims belongs to each, which makes an idler large enough for a finger.
fn pick_up(at: Point) -> Gesture {
  i = current.wall.find_where(it => it.center().distance(at) <= it.radius() + rim_gap / 2.0)
    else return :resting
  workshop.choose(i)
  :touching_sprocket(current.wall[i], at)
}

fn gesture_at(at: Point) -> Gesture {
  fitted = game.fitted else return :sketching([at])
  if at.distance(@crank_axle) <= handle_reach { return :touching_crank(at) }
  opening = grab(current.wall, fitted.track, at, chain_reach) else return :sketching([at])
  :pulling(opening, at, at)
}

pub fn move(id: Int, to: Point) {
  if id != @pointer { return }
  at = on_wall(to)
  match @gesture {
    :resting => {}
    :touching_crank(first) => if first.distance(at) > tap_reach { wind(first, at) }
    :pulling(opening, from, _) => @gesture = :pulling(opening, from, at)
    :winding(last) => wind(last, at)
    :touching_sprocket(sprocket, first) => if first.distance(at) > tap_reach {
      @gesture = :carrying(sprocket, first, at)
    }
    :carrying(sprocket, from, _) => @gesture = :carrying(sprocket, from, at)
    :sketching(points) => {
      if points[points.size - 1].distance(at) >= chalk_step { @gesture = :sketching(points + [at]) }
    }
  }
}

fn wind(from: Point, to: Point) {
  crank.wind(angle_near((to - @crank_axle).angle() - (from - @crank_axle).angle(), 0.0))
  @gesture = :winding(to)
}

pub fn release(id: Int) {
  if id != @pointer { return }
  match replace(edit @gesture, :resting) {
    :resting | :winding(_) | :touching_sprocket(_, _) => {}
    :carrying(sprocket, from, to) => {
      landed = shifted(sprocket, to - from)
      workshop.apply(:move(sprocket, landed.x, landed.y))
    }
    :pulling(opening, from, to) => if from.distance(to) > tap_reach {
      game.tighten_and_save(opening.through(to))
    }
    :touching_crank(_) => controls.toggle_crank()
    :sketching(points) => {
      if points.any(point => point.distance(points[0]) > tap_reach) {
        game.tighten_and_save(points)
      }
    }
  }
}

pub fn lose(id: Int) {
  if id == @pointer { cancel() }
}

pub fn cancel() { @gesture = :resting }

// A button that's let go in another window is never reported.
task cancel_on_leaving {
  loop {
    await Window.wait_for(["blur"])
    cancel()
  }
}

// A hand that strays off the wall runs along its edge.
pub fn on_wall(point: Point) -> Point {
  Point(point.x.clamp(5.0, wall_width - 5.0), point.y.clamp(5.0, wall_height - 5.0))
}
