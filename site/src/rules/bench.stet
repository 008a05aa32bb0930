// The player's own window, as it stands in the workshop.
import json { Json }
import ./carry { carry }
import ./chain { Chain, try_tighten }
import ./displays { crank_at }
import ./drive { Puzzle }
import ./limits { find_breach, keeps_limits, most_links }
import ./point { Point }
import ./room { find_room }
import ./sprocket { Role, Sprocket }

// Each chain is kept as a sketch, so that it has to pass the rules again when it's read back. The
// sketch is empty if there's no chain.
pub type Bench {
  pub readonly name: Text = "My Window",
  pub readonly puzzle: Puzzle = Puzzle { wall: [crank_at(200, 350)], links: 300 },
  pub readonly sketch: List<Point> = [],
  best_sketch: List<Point> = [],
}
  // No edit, copy or Undo leaves a bench that breaks a limit, and none is read from storage.
  claim find_breach(@name, @puzzle) is none

pub Bench is Json

pub fn Bench.new() -> Bench { Bench {} }

// A sprocket is named by its value, since another tab may have just changed its index.
pub type Edit =
  | rename(Text)
  | resupply(Int)
  | add(Role)
  | move(Sprocket, x: Int, y: Int)
  | change(from: Sprocket, to: Sprocket)
  | remove(Sprocket)
  | copy_window(name: Text, puzzle: Puzzle)

// The chains that an edit has cost: the one that was on, the best one, or both.
pub type Cost = chain | best | both

// What Undo needs to take back an edit.
pub type Step {
  before: Bench,
  // Whether the edit carried the chains along or took them off. A change to the wall does, and so
  // does a copy, even of the same wall.
  disturbed_chains: Bool,
  // The best chain's count just after the edit, which only a win can change while this is the
  // latest step.
  best_links: Int?,
  pub readonly cost: Cost?,
}

// The result is none for an edit that leaves all as it was.
pub fn Bench.apply(edit self, change: Edit) -> Step? {
  claim if fails { identical(self, old self) }
  claim keeps_limits(@name, @puzzle)

  // An edit is made as it was asked for, and is refused only if that would break a limit.
  claim if (old self).proposal(change) returns (name, puzzle) {
    succeeds == keeps_limits(name, puzzle) and (fails or (@name == name and @puzzle == puzzle))
  }

  // A move takes both chains along, any other new wall or a copy costs them, and nothing else
  // touches them.
  claim if fails or not is_wall_change_or_copy(self, old self, change) {
    has_chains_of(self, old self)
  } else if change is :move(_, _, _) {
    has_carried_chains_of(self, old self)
  } else {
    @sketch.is_empty() and @best_sketch.is_empty()
  }

  // No edit makes a best chain for a bench that had none, and a move leaves the supply alone.
  claim if (old self).best_chain() is none { @best_chain() is none }
  claim if change is :move(_, _, _) { @name == old @name and @puzzle.links == old @puzzle.links }
  claim if change is :rename(_) | :resupply(_) { has_chains_of(self, old self) }

  // Any new wall can be undone.
  claim if @puzzle.wall != old @puzzle.wall { succeeds and result is not none }
  claim if succeeds and result is some(step) {
    identical(step.before, old self)
      and step.disturbed_chains == is_wall_change_or_copy(self, old self, change)
  }

  // There's nothing to ask about until something has been won.
  claim if succeeds and result is some(step) {
    step.best_links == @best_chain()?.links() and @win_at_stake(step) is none
  }

  // No chain is lost without its being reported, and none is reported that wasn't lost.
  claim if succeeds {
    (result?.cost is some(:chain) | some(:both))
        == ((old self).chain() is not none and @chain() is none)
      and (result?.cost is some(:best) | some(:both))
        == ((old self).best_chain() is not none and @best_chain() is none)
  }

  (name, puzzle) = @proposal(change)
  if find_breach(name, puzzle) is some(breach) { fail breach }
  disturbs_chains = puzzle.wall != @puzzle.wall or change is :copy_window(_, _)
  after = if not disturbs_chains {
    Bench { ..self, name, puzzle }
  } else if change is :move(_, _, _) {
    (sketch, best_sketch) = @sketches_carried_to(puzzle)
    Bench { name, puzzle, sketch, best_sketch }
  } else {
    Bench { name, puzzle }
  }

  before = replace(edit self, after)
  if before == self { return none }
  cost = if disturbs_chains { @cost_since(before) } else { none }
  Step { before, disturbed_chains: disturbs_chains, best_links: @best_chain()?.links(), cost }
}

fn Bench.cost_since(self, before: Bench) -> Cost? {
  lost_chain = @chain() is none and before.chain() is not none
  lost_best = @best_chain() is none and before.best_chain() is not none
  match (lost_chain, lost_best) {
    (true, true) => :both
    (true, false) => :chain
    (false, true) => :best
    (false, false) => none
  }
}

spec fn is_wall_change_or_copy(now: Bench, was: Bench, change: Edit) -> Bool {
  now.puzzle.wall != was.puzzle.wall or change is :copy_window(_, _)
}

// Each chain is kept just if it can be carried, and the best one only if it still wins.
spec fn has_carried_chains_of(now: Bench, was: Bench) -> Bool {
  (from, to) = (was.puzzle.wall, now.puzzle.wall)
  has_chain = if was.chain() is some(chain) and carry(chain, from, to) is some(carried) {
    identical(now.sketch, carried.track.outline())
  } else {
    now.sketch.is_empty()
  }

  has_best = if was.best_chain() is some(chain)
      and carry(chain, from, to) is some(carried)
      and Puzzle { wall: to, links: 999 }.is_solved_by(carried) {
    identical(now.best_sketch, carried.track.outline())
  } else {
    now.best_sketch.is_empty()
  }

  has_chain and has_best
}

fn Bench.sketches_carried_to(self, moved: Puzzle) -> (List<Point>, List<Point>) {
  chain = @carried(@chain(), moved)
  best = @carried(@best_chain(), moved)
  still_wins = best is some(it) and wins_with_most_links(moved, it)
  (chain?.track.outline() else [], if still_wins { best?.track.outline() else [] } else { [] })
}

fn Bench.carried(self, chain: Chain?, moved: Puzzle) -> Chain? {
  carry(try chain, @puzzle.wall, moved.wall)
}

spec fn has_chains_of(a: Bench, b: Bench) -> Bool {
  identical(a.sketch, b.sketch) and identical(a.best_sketch, b.best_sketch)
}

fn Bench.proposal(self, change: Edit) -> (Text, Puzzle) {
  wall = match change {
    :rename(name) => return (name, @puzzle)
    :resupply(links) => return (@name, Puzzle { ..@puzzle, links })
    :copy_window(name, puzzle) => return (name, puzzle)
    :add(role) => @puzzle.wall + [find_room(@puzzle.wall, role)]
    :move(from, x, y) => @wall_with(from, Sprocket { ..from, x, y })
    :change(from, to) => @wall_with(from, to)
    :remove(gone) => @puzzle.wall.filter(sprocket => sprocket != gone)
  }

  (@name, Puzzle { ..@puzzle, wall })
}

fn Bench.wall_with(self, from: Sprocket, to: Sprocket) -> List<Sprocket> {
  @puzzle.wall.map(sprocket => if sprocket == from { to } else { sprocket })
}

// The best chain that was won since this step, if taking it back would discard that.
pub fn Bench.win_at_stake(self, step: Step) -> Chain? {
  claim if result is not none { identical(result, @best_chain()) }
  claim if not step.disturbed_chains and step.before.puzzle.wall == @puzzle.wall { result is none }

  best = try @best_chain()
  if @undo_restores_chains(step) and best.links() != step.best_links { best } else { none }
}

// The chains that are there now can only stay if their wall does. The page takes steps back in
// order, so it never meets the second case, but nothing stops another caller from skipping one.
fn Bench.undo_restores_chains(self, step: Step) -> Bool {
  step.disturbed_chains or step.before.puzzle.wall != @puzzle.wall
}

// Taking back a name or a supply mustn't cost a chain that has won since.
pub fn Bench.take_back(edit self, step: Step) {
  spec before = step.before

  claim @name == before.name and @puzzle == before.puzzle
  claim if step.disturbed_chains { identical(self, before) }
  claim if not step.disturbed_chains and before.puzzle.wall == old @puzzle.wall {
    has_chains_of(self, old self)
  }

  // A best chain that was won since is kept, unless there was a question to ask.
  claim if (old self).best_chain() is some(best) and best.links() != step.best_links {
    has_chains_of(self, old self) or (old self).win_at_stake(step) is not none
  }

  if @undo_restores_chains(step) {
    self = step.before
  } else {
    self = Bench { ..step.before, sketch: @sketch, best_sketch: @best_sketch }
  }
}

pub fn Bench.keep_sketch(edit self, sketch: List<Point>) {
  claim identical(self, Bench { ..old self, sketch })

  @sketch = sketch
}

pub spec fn Bench.differs_only_in_sketch(self, other: Bench) -> Bool {
  identical(self, Bench { ..other, sketch: @sketch })
}

fn Bench.chain(self) -> Chain? { try_tighten(@puzzle.wall, @sketch) }

// The shortest chain that has won this wall. The supply may since have been cut below it.
pub fn Bench.best_chain(self) -> Chain? {
  claim if result is some(chain) { Puzzle { ..@puzzle, links: 999 }.is_solved_by(chain) }
  claim if @best_sketch.is_empty() { result is none }

  chain = try try_tighten(@puzzle.wall, @best_sketch)
  if wins_with_most_links(@puzzle, chain) { chain } else { none }
}

fn wins_with_most_links(puzzle: Puzzle, chain: Chain) -> Bool {
  Puzzle { ..puzzle, links: most_links }.is_solved_by(chain)
}

// `won` is the window that was played, which another tab may have just changed.
pub fn Bench.record(edit self, won: Puzzle, winner: Chain) {
  require won.is_solved_by(winner)

  spec takes_over = won.wall == old @puzzle.wall
    and not ((old self).best_chain() is some(best) and best.links() <= winner.links())

  claim if takes_over {
    identical(self, Bench { ..old self, best_sketch: winner.track.outline() })
  } else {
    identical(self, old self)
  }

  if won.wall != @puzzle.wall { return }
  if @best_chain() is some(best) and best.links() <= winner.links() { return }
  @best_sketch = winner.track.outline()
}

// The chain that a shared address would carry, or what's missing.
pub type Offer = ready(Chain) | lacks(Lack)
pub type Lack = toy | win | links(needed: Int)

pub fn Bench.offer(self) -> Offer {
  // It can be shared just when it has a best chain that fits the supply.
  claim (result is :ready(_)) == (@best_chain() is some(best) and best.links() <= @puzzle.links)

  // No friend is offered a window that its chain doesn't win.
  claim if result is :ready(chain) {
    identical(@best_chain(), some(chain)) and @puzzle.is_solved_by(chain)
  }

  best = @best_chain() else return :lacks(if @puzzle.has_toy() { :win } else { :toy })
  if best.links() <= @puzzle.links { :ready(best) } else { :lacks(:links(best.links())) }
}
