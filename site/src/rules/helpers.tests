import ./point { Point }
import ./sides { Pass }
import ./sprocket { Sprocket, Teeth }

pub fn points(pairs: [(Int, Int)]) -> List<Point> { pairs.map(((x, y)) => Point(F64(x), F64(y))) }

pub fn idlers(teeth: Teeth, places: [(Int, Int)]) -> List<Sprocket> {
  places.map(((x, y)) => Sprocket { x, y, teeth })
}

pub fn cw(sprocket: Size) -> Pass { Pass { sprocket, spin: :clockwise } }

pub fn ccw(sprocket: Size) -> Pass { Pass { sprocket, spin: :counterclockwise } }
