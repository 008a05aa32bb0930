// Where a new sprocket is first hung.
import ./limits { Breach, breach_by, edge_gap, rim_gap, teeth_for }
import ./sprocket { Role, Sprocket, Teeth, wall_height, wall_width }

const stride = 20
const usual_toy_teeth = 26

// That's in the most open spot, or failing that, in any whole place where the smallest size fits.
pub fn find_room(wall: [Sprocket], role: Role) -> Sprocket {
  smallest = teeth_for(role).0
  usual = if role is :toy(_, _) { usual_toy_teeth } else { smallest }
  roomiest(wall, role, usual, stride)
    else roomiest(wall, role, smallest, 1)
    else fail Breach.no_room
}

fn roomiest(wall: [Sprocket], role: Role, teeth: Teeth, step: Int) -> Sprocket? {
  var found: Sprocket? = none, most_room = -1.0
  for x in 0..wall_width.to_int_clamped() by step {
    var y = 0
    while F64(y) < wall_height {
      sprocket = Sprocket { x, y, teeth, role }
      breach = breach_by(sprocket, wall)
      if breach is some(:second_toy(toy)) { fail Breach.second_toy(toy) }
      room = spare_room(sprocket, wall)
      if breach is none and room > most_room { (found, most_room) = (sprocket, room) }

      // A place that's this far short of room has none any nearer than that.
      y += max(step, (-room).to_int_clamped())
    }
  }

  found
}

// How far the sprocket could be moved in any direction. It's negative if it's too near something.
fn spare_room(sprocket: Sprocket, wall: [Sprocket]) -> F64 {
  axle = sprocket.center()
  var room = min(min(axle.x, wall_width - axle.x), min(axle.y, wall_height - axle.y)) - edge_gap
  for other in wall {
    room = min(room, other.center().distance(axle) - other.radius() - rim_gap)
  }

  room - sprocket.radius()
}
