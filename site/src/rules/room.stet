// Where a new sprocket is first hung.
import ./limits { Breach, breach_by, teeth_for }
import ./sprocket { Role, Sprocket, Teeth, wall_height, wall_width }

const stride = 20
const usual_toy_teeth = 26

// That's in the most open spot, or failing that, in any whole place where the smallest size fits.
pub fn find_room(wall: [Sprocket], role: Role) -> Sprocket {
  smallest = teeth_for(role).0
  usual = if role is :toy(_, _) { usual_toy_teeth } else { smallest }
  roomiest(wall, role, usual, stride) else roomiest(wall, role, smallest, 1) else fail Breach.no_room
}

fn roomiest(wall: [Sprocket], role: Role, teeth: Teeth, step: Int) -> Sprocket? {
  var found: Sprocket? = none, most_room = 0.0
  for x in 0..wall_width.to_int_clamped() by step {
    for y in 0..wall_height.to_int_clamped() by step {
      sprocket = Sprocket { x, y, teeth, role }
      match breach_by(sprocket, wall) {
        some(:second_toy(toy)) => fail Breach.second_toy(toy)
        some(_) => continue
        none => {}
      }

      room = room_around(sprocket, wall)
      if room > most_room { (found, most_room) = (sprocket, room) }
    }
  }

  found
}

// An edge counts double, as if there were a mirror there.
fn room_around(sprocket: Sprocket, wall: [Sprocket]) -> F64 {
  axle = sprocket.center()
  var room = 2.0 * min(min(axle.x, wall_width - axle.x), min(axle.y, wall_height - axle.y))
  for other in wall { room = min(room, other.center().distance(axle)) }
  room
}
