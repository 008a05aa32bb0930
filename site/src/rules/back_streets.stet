// The windows after the twelfth, each of which is made up from its number. Few random walls can be
// solved, so we weave a chain first, and then set the toys to suit it.
import random { Rng }
import ./displays { Display, high_street }
import ./chain { Draft, grip_on }
import ./drive { Drive, Puzzle, teeth_needed }
import ./point { Point }
import ./pull { cut_out }
import ./progress { Number }
import ./solver { solve }
import ./sprocket { Role, Sprocket, Teeth, Toy, wall_height, wall_width }

const spare_links = 12
const pulls = 100

// There has to be room to sketch around each sprocket.
const edge_room = 34.0
const room_between = 64.0

const trades: List<Text> = [
  "Tinker's", "Cobbler's", "Chandler's", "Cooper's", "Glover's", "Hatter's", "Baker's",
]

const streets: List<Text> = ["Lane", "Yard", "Row", "Alley", "Passage"]

pub fn display_for(number: Number) -> Display {
  if number <= high_street.size { return high_street[number - 1] }
  Display {
    name: "{trades[number % trades.size]} {streets[number % streets.size]}",
    note: "The back streets go on to number 999, and every window in them can be made to work.",
    puzzle: invent(number),
  }
}

fn invent(number: Number) -> Puzzle {
  var rng = random.new(number)
  loop {
    bare = scatter(edit rng)
    woven = weave(edit rng, bare) else continue
    wall = paint(bare, woven)
    if not is_varied(wall) { continue }
    chain = solve(Puzzle { wall, links: woven.links() }) else continue
    return Puzzle { wall, links: chain.links() + spare_links }
  }
}

// A sprocket for which there's no room is left out.
fn scatter(edit rng: Rng) -> List<Sprocket> {
  var wall: List<Sprocket> = [
    Sprocket { x: 100 + rng.below(920), y: 100 + rng.below(500), teeth: 20, role: :crank },
  ]
  for toy in rng.sample(Toy.all, 6) {
    teeth: Teeth = 24 + rng.below(7)
    if find_room(edit rng, wall, teeth, :toy(toy, :clockwise)) is some(found) { wall.push(found) }
  }

  for _ in 0..3 {
    if find_room(edit rng, wall, 10, :idler) is some(found) { wall.push(found) }
  }

  wall
}

// Pulls a chain about at random, and keeps each pull that leaves it no duller. Drafts will do,
// since the shopkeeper still has to find a real chain.
fn weave(edit rng: Rng, wall: [Sprocket]) -> Draft? {
  border = [
    Point(0, 0),
    Point(wall_width, 0),
    Point(wall_width, wall_height),
    Point(0, wall_height),
  ]
  var chain = Draft(wall, border) catch _ { return none }
  for _ in 0..pulls {
    opening = cut_out(chain.track, chain.track.at(rng.float() * chain.track.length()))
    hand = Point(rng.float() * wall_width, rng.float() * wall_height)
    pulled = Draft(wall, opening.through(hand)) catch _ { continue }
    if interest(wall, pulled) >= interest(wall, chain) { chain = pulled }
  }

  chain
}

fn dry_run(wall: [Sprocket], chain: Draft) -> Drive {
  grips = List.filled_by(wall.size, i => grip_on(chain.track, i))
  Drive { grips, links_needed: chain.links(), links_supplied: chain.links() }
}

// Toys that turn against the crank are harder to come by, so they count for more.
fn interest(wall: [Sprocket], chain: Draft) -> Int {
  outcomes = dry_run(wall, chain).outcomes(wall)
  2 * outcomes.count(it => it == :right) + 3 * outcomes.count(it => it == :backward)
}

// Has each toy want what this chain gives it, and takes away the toys that it doesn't turn.
fn paint(wall: [Sprocket], chain: Draft) -> List<Sprocket> {
  transmission = dry_run(wall, chain)
  var painted = List<Sprocket>()
  for i, sprocket in wall {
    match (sprocket.role, transmission.motion(i)) {
      (:toy(toy, _), :turns(spin)) => painted.push(Sprocket { ..sprocket, role: :toy(toy, spin) })
      (:toy(_, _), _) => {}
      else => painted.push(sprocket)
    }
  }

  painted
}

fn is_varied(wall: [Sprocket]) -> Bool {
  with_crank = wall.count(sprocket => sprocket.role is :toy(_, :clockwise))
  against = wall.count(sprocket => sprocket.role is :toy(_, :counterclockwise))
  with_crank >= 1 and against >= 2 and with_crank + against >= 4
}

fn find_room(edit rng: Rng, wall: [Sprocket], teeth: Teeth, role: Role) -> Sprocket? {
  for _ in 0..60 {
    x = (rng.float() * wall_width).floor().to_int_clamped()
    y = (rng.float() * wall_height).floor().to_int_clamped()
    sprocket = Sprocket { x, y, teeth, role }
    if fits(wall, sprocket) { return sprocket }
  }

  none
}

fn fits(wall: [Sprocket], sprocket: Sprocket) -> Bool {
  (center, radius) = (sprocket.center(), sprocket.radius())
  margin = radius + edge_room
  margin <= center.x <= wall_width - margin
    and margin <= center.y <= wall_height - margin
    and wall.all(other => center.distance(other.center()) >= radius + other.radius() + room_between)
}
