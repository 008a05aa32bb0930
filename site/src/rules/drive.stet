// What happens when the crank is turned, which is always clockwise.
import json { Json }
import ./chain { Chain, Grip, tighten }
import ./point { Point }
import ./sides { encloses }
import ./sprocket { Spin, Sprocket }

pub const teeth_needed = 6

// The crank is the first sprocket on every wall.
pub const crank_index = 0

// A wall, and the number of links that are supplied for it.
pub data Puzzle { wall: List<Sprocket>, links: Int }
pub Puzzle is Json

// All that the crank can feel of a chain. `grips` has an entry for each sprocket.
pub data Drive { grips: List<Grip?>, links_needed: Int, links_supplied: Int }

pub fn Drive.new(puzzle: Puzzle, chain: Chain) -> Drive {
  claim result.links_needed == chain.links() and result.links_supplied == puzzle.links
  claim result.grips.size == puzzle.wall.size
  claim every i, grip in result.grips { grip == chain.grip(i) }

  Drive {
    grips: List.filled_by(puzzle.wall.size, i => chain.grip(i)),
    links_needed: chain.links(),
    links_supplied: puzzle.links,
  }
}

pub fn Drive.grip(self, sprocket: Int) -> Grip? { try @grips.get(sprocket) }

pub fn Drive.teeth(self, sprocket: Int) -> Int { @grip(sprocket)?.teeth else 0 }

// Why the chain stays where it is.
pub type Stall = too_short | misses_crank | crank_skips

pub fn Drive.stall(self) -> Stall? {
  if @links_needed > @links_supplied { return :too_short }
  grip = @grip(crank_index) else return :misses_crank
  if grip.teeth < teeth_needed { :crank_skips } else { none }
}

pub type Motion = turns(Spin) | skips | still

pub fn Drive.motion(self, sprocket: Int) -> Motion {
  claim (result is :turns(_))
    == (@teeth(sprocket) >= 6 and @teeth(crank_index) >= 6 and @links_needed <= @links_supplied)

  // It turns with the crank just when the chain passes them both on the same side.
  claim if result is :turns(spin) {
    (spin == :clockwise) == (@grip(sprocket)?.spin == @grip(crank_index)?.spin)
  }

  grip = @grip(sprocket) else return :still
  if @stall() is some(stall) {
    return if stall == :crank_skips and sprocket == crank_index { :skips } else { :still }
  }

  if grip.teeth < teeth_needed { return :skips }
  :turns(if @grip(crank_index)?.spin == grip.spin { :clockwise } else { :counterclockwise })
}

pub type Outcome = right | backward | skipping | idle

pub fn Drive.outcome(self, sprocket: Int, wants: Spin) -> Outcome {
  // What the page reports of a toy is what its sprocket does.
  claim (result == :right) == (@motion(sprocket) == :turns(wants))
  claim (result == :backward) == (@motion(sprocket) is :turns(spin) and spin != wants)
  claim (result == :skipping) == (@motion(sprocket) == :skips)

  match @motion(sprocket) {
    :turns(spin) => if spin == wants { :right } else { :backward }
    :skips => :skipping
    :still => :idle
  }
}

pub fn Drive.outcomes(self, wall: [Sprocket]) -> List<Outcome> {
  var all = List<Outcome>()
  for i, sprocket in wall {
    if sprocket.role is :toy(_, wants) { all.push(@outcome(i, wants)) }
  }

  all
}

pub fn Puzzle.has_toy(self) -> Bool { @wall.any(sprocket => sprocket.role is :toy(_, _)) }

pub fn Puzzle.is_solved_by(self, chain: Chain) -> Bool {
  // Nobody wins with links that they weren't given, or with a toy that the chain barely holds.
  claim if result { chain.links() <= @links }
  claim if result {
    every i, sprocket in @wall {
      if sprocket.role is :toy(_, _) { chain.grip(i) is some(grip) and grip.teeth >= 6 }
    }
  }

  // A chain wins just when it fits, the crank holds it, there's a toy, and it turns every toy the
  // right way.
  spec is_stocked = any sprocket in @wall { sprocket.role is :toy(_, _) }
  spec crank_holds =
    not @wall.is_empty() and chain.grip(crank_index) is some(grip) and grip.teeth >= 6
  spec toys_are_right = every i, sprocket in @wall {
    if sprocket.role is :toy(_, wants) { is_pulled(chain, i, wants) }
  }

  claim result == (chain.links() <= @links and crank_holds and is_stocked and toys_are_right)

  @has_toy() and Drive(self, chain).works(@wall)
}

// The chain holds a sprocket by six teeth, on the side that gives it this spin from the crank's.
spec fn is_pulled(chain: Chain, sprocket: Size, spin: Spin) -> Bool {
  chain.grip(sprocket) is some(grip)
    and grip.teeth >= 6
    and (chain.grip(crank_index)?.spin == grip.spin) == (spin == :clockwise)
}

fn Drive.works(self, wall: [Sprocket]) -> Bool {
  spec toys_are_right = every i, sprocket in wall {
    if sprocket.role is :toy(_, wants) { @motion(i) == :turns(wants) }
  }

  claim result == (toys_are_right and @motion(crank_index) == :turns(:clockwise))

  for i, sprocket in wall {
    if sprocket.role is :toy(_, wants) and @outcome(i, wants) != :right { return false }
  }

  @stall() is none
}

spec fn is_drawn_with_crank(wall: [Sprocket], sketch: [Point], sprocket: Sprocket) -> Bool {
  wall.get(crank_index) is some(first)
    and encloses(sketch, sprocket.center()) == encloses(sketch, first.center())
}

// This follows the player's sketch all the way to the toys.
pub proof fn turns_as_drawn(puzzle: Puzzle, sketch: [Point]) {
  // Whatever turns goes clockwise just when it was drawn on the crank's side of the loop.
  claim if tighten(puzzle.wall, sketch) returns chain {
    every i, sprocket in puzzle.wall {
      if Drive(puzzle, chain).motion(i) is :turns(spin) {
        (spin == :clockwise) == is_drawn_with_crank(puzzle.wall, sketch, sprocket)
      }
    }
  }

  // Nobody wins with a toy drawn on the wrong side.
  claim if tighten(puzzle.wall, sketch) returns chain and puzzle.is_solved_by(chain) {
    every sprocket in puzzle.wall {
      if sprocket.role is :toy(_, wants) {
        (wants == :clockwise) == is_drawn_with_crank(puzzle.wall, sketch, sprocket)
      }
    }
  }
}
