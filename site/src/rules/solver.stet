// The search that found the shopkeeper's routes. It's too slow for the page, so only tests run it,
// to check them. It only proposes routes, and meets each sprocket at most once. Whether one works
// is decided just as it is for a player.
import math { tau }
import ./chain { Chain, teeth_under, try_tighten }
import ./drive { Puzzle, crank_index, teeth_needed }
import ./point { Line }
import ./sides { Pass }
import ./sprocket { Spin, Sprocket, pitch }
import ./track { Leg, bend, sketch_along, tangent }

const start = Pass { sprocket: crank_index, spin: :clockwise }

pub fn solve(puzzle: Puzzle) -> Chain? {
  var search = Search(puzzle)
  search.extend(0.0)
  search.best
}

// A straight run that's clear of every sprocket, and where it leads.
data Step { to: Pass, run: Line }

type Search {
  puzzle: Puzzle,
  steps: Frozen<Map<Pass, List<Step>>>,
  // The least that each sprocket will add to the chain's length, if it's not on the route yet.
  costs: List<F64>,
  route: List<Step> = [],
  longest: F64,
  best: Chain? = none,
}

fn Search.new(puzzle: Puzzle) -> Search {
  wall = puzzle.wall
  passes = useful_passes(wall)
  steps = Map.of(passes, from => (from, steps_from(wall, from, passes)))
  all = steps.values().flat_map(list => list)
  costs =
    List.filled_by(wall.size, i => least_cost(wall[i], all.filter(step => step.to.sprocket == i)))
  Search { puzzle, steps: Frozen.of(steps), costs, longest: F64(puzzle.links) * pitch }
}

fn useful_passes(wall: [Sprocket]) -> List<Pass> {
  var passes = List<Pass>()
  for i, sprocket in wall {
    spins: List<Spin> = match sprocket.role {
      :crank => [:clockwise]
      :toy(_, wants) => [wants]
      :idler => [:clockwise, :counterclockwise]
    }

    for spin in spins { passes.push(Pass { sprocket: i, spin }) }
  }

  passes
}

// The shortest come first, so that a good chain is found early and rules out the longer ones.
fn steps_from(wall: [Sprocket], from: Pass, passes: [Pass]) -> List<Step> {
  passes
    .filter(to => to.sprocket != from.sprocket)
    .map(to => Step { to, run: tangent(wall, from, to) })
    .filter(step => wall.all(other => step.run.distance(other.center()) > other.radius() - 0.01))
    .sorted_by(step => step.run.length())
}

fn least_cost(sprocket: Sprocket, arrivals: [Step]) -> F64 {
  if sprocket.role == :idler { return 0.0 }
  shortest = arrivals.map(step => step.run.length()).min() else F64.infinity()
  shortest + F64(teeth_needed) * pitch
}

// Tries each way to go on from the route so far, which is `length` long.
fn Search.extend(edit self, length: F64) {
  here = @route.last()?.to else start
  steps = copy @steps
  for step in steps.get(here) else return {
    if @visits(step.to.sprocket) or @route.any(earlier => earlier.run.crosses(step.run)) {
      continue
    }

    arc = @arc_before(step) else continue
    so_far = length + arc + step.run.length()
    @route.push(step)
    if so_far + @least_remaining() <= @longest {
      if step.to == start { @consider_route() } else { @extend(so_far) }
    }

    _ = @route.pop()
  }
}

fn Search.visits(self, sprocket: Int) -> Bool { @route.any(step => step.to.sprocket == sprocket) }

fn Search.least_remaining(self) -> F64 {
  var total = 0.0
  for i, cost in @costs {
    if not @visits(i) { total += cost }
  }

  total
}

// The length of the arc that leads into `step`, or none if a toy would skip on it. The crank's arc
// isn't known until the loop closes.
fn Search.arc_before(self, step: Step) -> F64? {
  last = @route.last() else return 0.0
  arc = @leg(last, step).arc_length()
  is_idler = @puzzle.wall[last.to.sprocket].role == :idler
  if is_idler or teeth_under(arc) >= teeth_needed { arc } else { none }
}

fn Search.leg(self, arriving: Step, leaving: Step) -> Leg {
  sweep = bend(arriving.run, leaving.run, arriving.to.spin).floor_mod(tau)
  Leg(@puzzle.wall, arriving.to, arriving.run, sweep, leaving.run)
}

fn Search.consider_route(edit self) {
  sketch = sketch_along(@puzzle.wall, @route.map(step => step.to))
  chain = try_tighten(@puzzle.wall, sketch) else return
  if F64(chain.links()) * pitch <= @longest and @puzzle.is_solved_by(chain) {
    @longest = F64(chain.links() - 1) * pitch
    @best = chain
  }
}
