// The player's own window, as it stands in the workshop.
import json { Json }
import ./chain { Chain, tighten }
import ./displays { crank }
import ./drive { Puzzle }
import ./limits { Breach, find_breach, keeps_limits, most_links }
import ./point { Point }
import ./room { find_room }
import ./sprocket { Role, Sprocket }

// As in Progress, a chain is kept as a sketch, which is empty if there's none.
pub type Bench {
  pub readonly name: Text = "My Window",
  pub readonly puzzle: Puzzle = Puzzle { wall: [crank(200, 350)], links: 300 },
  pub readonly sketch: List<Point> = [],
  best_sketch: List<Point> = [],
}
  // No edit, copy or Undo leaves a bench that breaks a limit, and none is read from storage.
  claim find_breach(@name, @puzzle) is none

pub Bench is Json

pub fn Bench.new() -> Bench { Bench {} }

// A sprocket is named by its value, since another tab may have just changed its index.
pub type Edit =
  | rename(Text)
  | resupply(Int)
  | add(Role)
  | change(from: Sprocket, to: Sprocket)
  | remove(Sprocket)
  | copy_window(name: Text, puzzle: Puzzle)

// What Undo needs to take back an edit.
pub type Step { before: Bench, cost_chains: Bool }

// The result is none for an edit that leaves all as it was.
pub fn Bench.apply(edit self, change: Edit) -> Step? {
  claim if fails { identical(self, old self) }
  claim keeps_limits(@name, @puzzle)

  // An edit is made as it was asked for, and is refused only if that would break a limit.
  claim if (old self).proposal(change) returns (name, puzzle) {
    succeeds == keeps_limits(name, puzzle) and (fails or (@name == name and @puzzle == puzzle))
  }

  // A new wall or a copy costs both chains, and nothing else touches them.
  claim if @puzzle.wall != old @puzzle.wall or (succeeds and change is :copy_window(_, _)) {
    @sketch.is_empty() and @best_sketch.is_empty()
  } else {
    has_chains_of(self, old self)
  }

  claim if change is :rename(_) | :resupply(_) { has_chains_of(self, old self) }
  claim if succeeds and result is some(step) {
    identical(step.before, old self)
      and step.cost_chains == (@puzzle.wall != old @puzzle.wall or change is :copy_window(_, _))
  }

  (name, puzzle) = @proposal(change)
  if find_breach(name, puzzle) is some(breach) { fail breach }
  cost_chains = puzzle.wall != @puzzle.wall or change is :copy_window(_, _)
  after = if cost_chains { Bench { name, puzzle } } else { Bench { ..self, name, puzzle } }
  before = replace(edit self, after)
  if before == self { none } else { Step { before, cost_chains } }
}

spec fn has_chains_of(a: Bench, b: Bench) -> Bool {
  identical(a.sketch, b.sketch) and identical(a.best_sketch, b.best_sketch)
}

fn Bench.proposal(self, change: Edit) -> (Text, Puzzle) {
  wall = match change {
    :rename(name) => return (name, @puzzle)
    :resupply(links) => return (@name, Puzzle { ..@puzzle, links })
    :copy_window(name, puzzle) => return (name, puzzle)
    :add(role) => @puzzle.wall + [find_room(@puzzle.wall, role)]
    :change(from, to) => @puzzle.wall.map(sprocket => if sprocket == from { to } else { sprocket })
    :remove(gone) => @puzzle.wall.filter(sprocket => sprocket != gone)
  }

  (@name, Puzzle { ..@puzzle, wall })
}

// Taking back a name or a supply mustn't cost a chain that has won since.
pub fn Bench.take_back(edit self, step: Step) {
  spec before = step.before

  claim @name == before.name and @puzzle == before.puzzle
  claim if step.cost_chains { identical(self, before) }
  claim if not step.cost_chains and before.puzzle.wall == old @puzzle.wall {
    has_chains_of(self, old self)
  }

  if step.cost_chains or step.before.puzzle.wall != @puzzle.wall {
    self = step.before
  } else {
    self = Bench { ..step.before, sketch: @sketch, best_sketch: @best_sketch }
  }
}

pub fn Bench.keep_sketch(edit self, sketch: List<Point>) {
  claim identical(self, Bench { ..old self, sketch })

  @sketch = sketch
}

// The shortest chain that has won this wall. The supply may since have been cut below it.
pub fn Bench.best_chain(self) -> Chain? {
  claim if result is some(chain) { Puzzle { ..@puzzle, links: 999 }.is_solved_by(chain) }

  chain = tighten(@puzzle.wall, @best_sketch) catch _ { return none }
  if Puzzle { ..@puzzle, links: most_links }.is_solved_by(chain) { chain } else { none }
}

// `won` is the window that was played, which another tab may have just changed.
pub fn Bench.record(edit self, won: Puzzle, winner: Chain) {
  require won.is_solved_by(winner)

  spec takes_over = won.wall == old @puzzle.wall
    and not ((old self).best_chain() is some(best) and best.links() <= winner.links())

  claim if takes_over {
    identical(self, Bench { ..old self, best_sketch: winner.track.outline() })
  } else {
    identical(self, old self)
  }

  if won.wall != @puzzle.wall { return }
  if @best_chain() is some(best) and best.links() <= winner.links() { return }
  @best_sketch = winner.track.outline()
}

// The chain that a shared address would carry, or what's missing.
pub type Offer = ready(Chain) | lacks(Lack)
pub type Lack = toy | win | links(needed: Int)

pub fn Bench.offer(self) -> Offer {
  // It can be shared just when it has a best chain that fits the supply.
  claim (result is :ready(_)) == (@best_chain() is some(best) and best.links() <= @puzzle.links)

  // No friend is offered a window that its chain doesn't win.
  claim if result is :ready(chain) {
    identical(@best_chain(), some(chain)) and @puzzle.is_solved_by(chain)
  }

  best = @best_chain() else return :lacks(if @puzzle.has_toy() { :win } else { :toy })
  if best.links() <= @puzzle.links { :ready(best) } else { :lacks(:links(best.links())) }
}
