// The shop's windows, in the order that they're played.
import ./chain { Chain, tighten }
import ./drive { Puzzle }
import ./sides { Pass }
import ./sprocket { Spin, Sprocket, Teeth, Toy }
import ./track { sketch_along }

// `route` is the way that the shopkeeper's chain goes.
pub data Display { name: Text, note: Text, puzzle: Puzzle, route: List<Pass> }

pub fn Display.shopkeepers_chain(self) -> Chain {
  tighten(@puzzle.wall, sketch_along(@puzzle.wall, @route)) catch _ {
    panic("every window's route makes a chain")
  }
}

pub const high_street: List<Display> = [
  Display {
    name: "Opening Night",
    note: "Sketch a loop around all three sprockets, and let go. Then turn the crank.",
    puzzle: supplied(120, [
      crank_at(220, 490),
      toy(:drummer, 560, 180, 30, :clockwise),
      toy(:teapot, 900, 470, 30, :clockwise),
    ]),
    route: route([0, 1, 2]),
  },
  Display {
    name: "Contrary Teapot",
    note: "A sprocket outside the loop turns the other way. Dip in, and go around the teapot.",
    puzzle: supplied(170, [
      crank_at(180, 170),
      toy(:train, 940, 170, 28, :clockwise),
      toy(:drummer, 560, 565, 28, :clockwise),
      toy(:teapot, 560, 290, 30, :counterclockwise),
    ]),
    route: route([0, -3, 1, 2]),
  },
  Display {
    name: "Get a Grip",
    note: "The hen needs six teeth in the chain. The small gray idlers can steer it further around her.",
    puzzle: supplied(140, [
      crank_at(170, 520),
      toy(:hen, 560, 190, 26, :clockwise),
      toy(:whale, 950, 500, 30, :clockwise),
      idler(400, 400, 10),
      idler(730, 390, 10),
    ]),
    route: route([0, -3, 1, 2]),
  },
  Display {
    name: "Short Measure",
    note: "The easy way in to the snowman takes more links than there are in the box.",
    puzzle: supplied(166, [
      crank_at(130, 350),
      toy(:rocket, 960, 140, 28, :clockwise),
      toy(:clock, 960, 560, 28, :clockwise),
      toy(:snowman, 580, 350, 28, :counterclockwise),
      idler(420, 170, 12),
    ]),
    route: route([0, 4, -3, 1, 2]),
  },
  Display {
    name: "Inside Out",
    note: "Every toy wants to turn against the crank. So who belongs inside the loop?",
    puzzle: supplied(160, [
      crank_at(560, 310),
      toy(:whale, 230, 170, 30, :counterclockwise),
      toy(:hen, 890, 170, 30, :counterclockwise),
      toy(:train, 560, 565, 28, :counterclockwise),
    ]),
    route: route([0, -3, -2, -1]),
  },
  Display {
    name: "Four Corners",
    note: "Square corners are hard on small sprockets. Where you dip in matters.",
    puzzle: supplied(210, [
      crank_at(160, 540),
      toy(:snowman, 170, 170, 23, :clockwise),
      toy(:teapot, 950, 170, 26, :clockwise),
      toy(:drummer, 950, 530, 26, :clockwise),
      toy(:clock, 560, 350, 30, :counterclockwise),
      idler(560, 100, 10),
      idler(560, 610, 10),
    ]),
    route: route([0, -4, 1, -5, 2, 3, -6]),
  },
  Display {
    name: "The Long Way Home",
    note: "Two toys want to be left out, and the chain still has to get back.",
    puzzle: supplied(180, [
      crank_at(560, 570),
      toy(:drummer, 360, 290, 30, :counterclockwise),
      toy(:hen, 760, 290, 30, :counterclockwise),
      toy(:rocket, 120, 300, 24, :clockwise),
      toy(:whale, 1000, 300, 24, :clockwise),
      idler(220, 100, 12),
      idler(900, 100, 12),
    ]),
    route: route([0, -1, 3, 5, 4, -2]),
  },
  Display {
    name: "The Parade",
    note: "They stand in a line, but nobody said that you have to take them in order.",
    puzzle: supplied(200, [
      crank_at(120, 320),
      toy(:drummer, 340, 320, 24, :counterclockwise),
      toy(:train, 560, 320, 24, :counterclockwise),
      toy(:hen, 780, 320, 24, :counterclockwise),
      toy(:snowman, 1000, 320, 24, :clockwise),
      idler(250, 600, 12),
      idler(870, 600, 12),
      idler(560, 100, 10),
    ]),
    route: route([0, -1, 7, -3, 4, 6, -2, 5]),
  },
  Display {
    name: "Shooting Star",
    note: "Work out who's inside and who's outside before you draw.",
    puzzle: supplied(230, [
      crank_at(330, 120),
      toy(:teapot, 790, 580, 30, :clockwise),
      toy(:snowman, 350, 530, 28, :clockwise),
      toy(:rocket, 770, 170, 28, :counterclockwise),
      toy(:clock, 470, 300, 24, :counterclockwise),
      toy(:whale, 650, 400, 24, :clockwise),
      idler(100, 610, 12),
      idler(1020, 90, 12),
    ]),
    route: route([0, 7, 1, 5, -3, 2, -4]),
  },
  Display {
    name: "The Chandelier",
    note: "Remember that the crank can be on either side of the chain.",
    puzzle: supplied(230, [
      crank_at(770, 340),
      toy(:clock, 560, 180, 30, :counterclockwise),
      toy(:rocket, 140, 160, 24, :counterclockwise),
      toy(:whale, 980, 160, 24, :counterclockwise),
      toy(:teapot, 350, 340, 26, :clockwise),
      toy(:train, 370, 570, 26, :clockwise),
      toy(:drummer, 750, 570, 26, :clockwise),
      idler(560, 610, 12),
      idler(190, 630, 10),
      idler(930, 630, 10),
    ]),
    route: route([0, -3, -1, 4, -2, -8, 5, -7, 6, -9]),
  },
  Display {
    name: "Rush Hour",
    note: "An idler can push from either side, or be left alone.",
    puzzle: supplied(260, [
      crank_at(670, 490),
      toy(:hen, 250, 420, 24, :counterclockwise),
      toy(:train, 870, 420, 24, :clockwise),
      toy(:snowman, 410, 230, 24, :counterclockwise),
      toy(:teapot, 710, 230, 24, :counterclockwise),
      toy(:drummer, 450, 490, 24, :clockwise),
      toy(:whale, 190, 170, 30, :clockwise),
      toy(:rocket, 930, 170, 30, :clockwise),
      idler(80, 310, 10),
      idler(1040, 310, 10),
      idler(130, 600, 10),
      idler(990, 600, 10),
    ]),
    route: route([0, -3, 5, 10, -1, 6, 7, 2, -4]),
  },
  Display {
    name: "Everything",
    note: "All eight toys, one crank and one chain.",
    puzzle: supplied(290, [
      crank_at(130, 220),
      toy(:clock, 560, 350, 24, :counterclockwise),
      toy(:snowman, 320, 130, 24, :clockwise),
      toy(:train, 800, 570, 24, :clockwise),
      toy(:teapot, 210, 480, 26, :clockwise),
      toy(:whale, 910, 220, 26, :clockwise),
      toy(:drummer, 460, 530, 24, :counterclockwise),
      toy(:rocket, 660, 170, 24, :clockwise),
      toy(:hen, 990, 480, 26, :clockwise),
      idler(320, 620, 10),
      idler(800, 80, 10),
      idler(320, 340, 10),
      idler(800, 360, 10),
    ]),
    route: route([0, -11, 2, 7, -1, 5, 8, -12, 3, 9, -6, 4]),
  },
]

// Each stop is a sprocket's index on the wall, and is negative if it turns counterclockwise.
pub fn route(stops: [Int]) -> List<Pass> {
  stops.map(stop => Pass {
    sprocket: stop.abs(),
    spin: if stop < 0 { :counterclockwise } else { :clockwise },
  })
}

fn supplied(links: Int, take wall: List<Sprocket>) -> Puzzle { Puzzle { wall, links } }

pub fn crank_at(x: Int, y: Int) -> Sprocket { Sprocket { x, y, teeth: 20, role: :crank } }

pub fn idler(x: Int, y: Int, teeth: Teeth) -> Sprocket { Sprocket { x, y, teeth } }

pub fn toy(kind: Toy, x: Int, y: Int, teeth: Teeth, wants: Spin) -> Sprocket {
  Sprocket { x, y, teeth, role: :toy(kind, wants) }
}
