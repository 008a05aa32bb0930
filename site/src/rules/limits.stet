// What the workshop allows. Saved benches and shared addresses have to pass these again, so they
// can be widened, but never narrowed.
import unicode
import ./drive { Puzzle, crank_index }
import ./sprocket { Role, Sprocket, Teeth, Toy, wall_height, wall_width }

pub const longest_name = 30
pub const most_links = 999
pub const most_idlers = 6
pub const edge_gap = 30.0
pub const rim_gap = 60.0

// The fewest and the most teeth.
pub table teeth_for(role: Role) -> (Teeth, Teeth) {
  :crank     => (20, 20)
  :idler     => (10, 12)
  :toy(_, _) => (23, 30)
}

// A limit that's broken.
pub type Breach =
  | bad_name
  | bad_supply
  | bad_place
  | not_one_crank
  | second_toy(Toy)
  | too_many_idlers
  | bad_teeth(Role)
  | near_edge(Role)
  | near_rim(earlier: Role, later: Role)
  | no_room

// These are the limits as README.md gives them. The numbers are written out again, so that a slip
// in the constants above can't pass.
pub spec fn keeps_limits(name: Str, puzzle: Puzzle) -> Bool {
  wall = puzzle.wall
  1 <= name.char_count() <= 30
    and not is_blank(name)
    and 1 <= puzzle.links <= 999
    and not wall.is_empty()
    and wall.count(sprocket => sprocket.role == :idler) <= 6
    and every i, sprocket in wall {
      (sprocket.role == :crank) == (i == 0)
        and hangs_well(sprocket)
        and every j in 0..i { can_share_a_wall(wall[j], sprocket) }
    }
}

spec fn hangs_well(sprocket: Sprocket) -> Bool {
  (axle, radius) = (sprocket.center(), sprocket.radius())
  has_its_teeth = match sprocket.role {
    :crank => sprocket.teeth == 20
    :idler => 10 <= sprocket.teeth <= 12
    :toy(_, _) => 23 <= sprocket.teeth <= 30
  }

  has_its_teeth
    and axle.x - radius >= 30.0
    and axle.y - radius >= 30.0
    and 1120.0 - axle.x - radius >= 30.0
    and 700.0 - axle.y - radius >= 30.0
}

spec fn can_share_a_wall(a: Sprocket, b: Sprocket) -> Bool {
  is_same_toy = a.role is :toy(first, _) and b.role is :toy(second, _) and first == second
  not is_same_toy and a.center().distance(b.center()) - a.radius() - b.radius() >= 60.0
}

pub fn find_breach(name: Str, puzzle: Puzzle) -> Breach? {
  claim (result is none) == keeps_limits(name, puzzle)

  if is_blank(name) or not (1 <= name.char_count() <= longest_name) { return :bad_name }
  if not (1 <= puzzle.links <= most_links) { return :bad_supply }
  wall = puzzle.wall
  if wall.is_empty() { return :not_one_crank }
  if wall.count(sprocket => sprocket.role == :idler) > most_idlers { return :too_many_idlers }
  for i, sprocket in wall {
    if (sprocket.role == :crank) != (i == crank_index) { return :not_one_crank }
    if breach_by(sprocket, wall[..i]) is some(breach) { return breach }
  }

  none
}

fn is_blank(name: Str) -> Bool { unicode.trim_where(name, is_unseen).is_empty() }

fn is_unseen(c: Char) -> Bool { c < ' ' or c.is_space() or unicode.is_default_ignorable(c) }

// What would be wrong with hanging this sprocket among the others.
pub fn breach_by(sprocket: Sprocket, others: [Sprocket]) -> Breach? {
  claim (result is none)
    == (hangs_well(sprocket) and every other in others { can_share_a_wall(other, sprocket) })

  role = sprocket.role
  if role is :toy(toy, _) and others.any(other => other.role is :toy(its, _) and its == toy) {
    return :second_toy(toy)
  }

  (fewest, most) = teeth_for(role)
  if not (fewest <= sprocket.teeth <= most) { return :bad_teeth(role) }

  (axle, radius) = (sprocket.center(), sprocket.radius())
  margins = [axle.x, axle.y, wall_width - axle.x, wall_height - axle.y]
  if not margins.all(margin => margin - radius >= edge_gap) { return :near_edge(role) }
  for other in others {
    gap = other.center().distance(axle) - other.radius() - radius
    if not (gap >= rim_gap) { return :near_rim(other.role, role) }
  }

  none
}
