// The sprockets on a wall, and the toys that they carry.
import json { Json }
import math { tau }
import ./point { Point }

pub const wall_width = 1120.0
pub const wall_height = 700.0

// The length of a link, which is also the distance from one tooth to the next.
pub const pitch = 18.0

pub table Spin     | sign: F64 {
  clockwise        | 1.0
  counterclockwise | -1.0
}

pub fn Spin.reversed(self) -> Spin {
  if self == :clockwise { :counterclockwise } else { :clockwise }
}

// `clock` is a clock in the shape of an owl, which the page calls the owl. The name stays, since
// saved benches and back_streets.txt have it.
pub type Toy = drummer | teapot | train | hen | rocket | snowman | whale | clock

// An idler drives nothing. It's there to steer the chain, and may be left out.
pub type Role = crank | idler | toy(toy: Toy, wants: Spin)

pub type Teeth = Int where 10 <= it <= 30

pub data Sprocket { x: Int, y: Int, teeth: Teeth, role: Role = :idler }
pub Sprocket is Json

pub fn Sprocket.center(self) -> Point { Point(F64(@x), F64(@y)) }

// The radius at which the chain rides.
pub fn Sprocket.radius(self) -> F64 { F64(@teeth) * pitch / tau }
