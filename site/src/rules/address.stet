// The code that a shared window's address carries. Once sent, an address has to give the same
// window for good, so none of this may change. Another format would need another version.
//
// A code is these bytes, in base 32, which has no marks that a chat program might drop:
//
//     version (1)  supply (2)  sprockets (1)  stops (2)  size of the name (1)
//     for each sprocket: x (2)  y (2)  teeth (1)  its role's place in `roles` (1)
//     for each stop: twice its sprocket's index, plus 1 if it's counterclockwise (1)
//     the name, in UTF-8
//     a CRC-32 of all that (4)
import codec
import crc { crc32 }
import ./chain { Chain, tighten, try_tighten }
import ./displays { Display }
import ./drive { Puzzle }
import ./limits { find_breach, keeps_limits }
import ./sides { Pass }
import ./sprocket { Role, Sprocket, Teeth, pitch }
import ./track { sketch_along, tangent }

const version: u8 = 1
const header_size = 7
const sprocket_size = 6
const check_size = 4
const spelling = codec.Base32Options { hex: false, padded: false }

const roles: List<Role> = [
  :crank,
  :idler,
  :toy(:drummer, :clockwise), :toy(:drummer, :counterclockwise),
  :toy(:teapot, :clockwise), :toy(:teapot, :counterclockwise),
  :toy(:train, :clockwise), :toy(:train, :counterclockwise),
  :toy(:hen, :clockwise), :toy(:hen, :counterclockwise),
  :toy(:rocket, :clockwise), :toy(:rocket, :counterclockwise),
  :toy(:snowman, :clockwise), :toy(:snowman, :counterclockwise),
  :toy(:whale, :clockwise), :toy(:whale, :counterclockwise),
  :toy(:clock, :clockwise), :toy(:clock, :counterclockwise),
]

const note = "Someone built this window, and won it. Their chain is the shopkeeper's here."

pub fn code_for(name: Str, puzzle: Puzzle, chain: Chain) -> Text {
  write(name, puzzle, chain.track.route())
}

fn write(name: Str, puzzle: Puzzle, route: [Pass]) -> Text {
  var bytes: List<u8> = [version]
  bytes.put_be16(u16(puzzle.links))
  bytes.push(u8(puzzle.wall.size))
  bytes.put_be16(u16(route.size))
  bytes.push(u8(name.size))
  for sprocket in puzzle.wall {
    bytes.put_be16(u16(sprocket.x))
    bytes.put_be16(u16(sprocket.y))
    bytes.push(u8(sprocket.teeth))
    bytes.push(u8(roles.find(sprocket.role) else panic("every role is listed")))
  }

  for pass in route {
    bytes.push(u8(2 * pass.sprocket + if pass.spin == :clockwise { 0 } else { 1 }))
  }

  bytes.extend(name)
  bytes.put_be32(crc32(0, bytes))
  codec.base32_with(bytes, spelling)
}

// Anyone can make up a code, so this trusts none of it.
pub fn window_at(code: Str) -> Display? {
  // A window that opens keeps the limits, and its shopkeeper's chain wins it within its supply.
  claim if result is some(display) {
    keeps_limits(display.name, display.puzzle)
      and tighten(
        display.puzzle.wall,
        sketch_along(display.puzzle.wall, display.route),
      ) returns chain
      and display.puzzle.is_solved_by(chain)
      and chain.links() <= display.puzzle.links
  }

  display = try read(code)
  if find_breach(display.name, display.puzzle) is not none { return none }
  wall = display.puzzle.wall

  // A made-up route that's far too long would be slow to tighten.
  if length_of_runs(wall, display.route) > F64(display.puzzle.links) * pitch { return none }
  chain = try try_tighten(wall, sketch_along(wall, display.route))
  if display.puzzle.is_solved_by(chain) { display } else { none }
}

fn length_of_runs(wall: [Sprocket], route: [Pass]) -> F64 {
  List
    .filled_by(route.size, i => tangent(wall, route[i], route[(i + 1) % route.size]).length())
    .sum()
}

// This is quick, since it doesn't try the window.
pub fn name_and_wall_in(code: Str) -> (Text, List<Sprocket>)? {
  display = try read(code)
  (display.name, display.puzzle.wall)
}

fn read(code: Str) -> Display? {
  bytes = try codec.from_base32_exact(code, spelling)
  if bytes.size < header_size or bytes[0] != version { return none }
  wall_end = header_size + sprocket_size * Int(bytes[3])
  route_end = wall_end + Int(try bytes.be16(4))
  name_end = route_end + Int(bytes[6])
  if bytes.size != name_end + check_size { return none }
  if bytes.be32(name_end) != crc32(0, bytes[..name_end]) { return none }

  var wall = List<Sprocket>()
  for at in header_size..wall_end by sprocket_size {
    wall.push(Sprocket {
      x: try bytes.be16(at),
      y: try bytes.be16(at + 2),
      teeth: try Teeth.of(bytes[at + 4]),
      role: try roles.get(bytes[at + 5]),
    })
  }

  Display {
    name: try bytes[route_end..name_end].utf8(),
    note,
    puzzle: Puzzle { wall, links: try bytes.be16(1) },
    route: try read_route(bytes[wall_end..route_end], wall.size),
  }
}

// Each run has to go from one of the wall's sprockets to another.
fn read_route(stops: [u8], sprockets: Int) -> List<Pass>? {
  var route = List<Pass>()
  for i, stop in stops {
    sprocket = stop / 2
    if sprocket >= sprockets or sprocket == stops[(i + 1) % stops.size] / 2 { return none }
    route.push(Pass { sprocket, spin: if stop % 2 == 0 { :clockwise } else { :counterclockwise } })
  }

  route
}
