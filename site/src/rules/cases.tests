// The walls and sketches that the tests share.
import ./address { code_for }
import ./chain { Chain, tighten }
import ./displays { crank_at, idler, toy }
import ./drive { Puzzle }
import ./helpers { points }
import ./sprocket { Sprocket }

pub const harbor: List<Sprocket> = [
  crank_at(200, 350),
  toy(:drummer, 900, 170, 28, :clockwise),
  toy(:hen, 900, 530, 28, :clockwise),
  toy(:whale, 560, 350, 26, :counterclockwise),
  idler(400, 110, 10),
]

pub const waist: List<Sprocket> = [
  crank_at(200, 350),
  toy(:drummer, 600, 350, 30, :clockwise),
  idler(430, 290, 10),
  idler(430, 410, 10),
  idler(780, 350, 10),
]

pub const harbor_name = "Fish & Chips #1? 50% é"

// This goes around everything, and wins the first window.
pub const border: List<(Int, Int)> = [(20, 20), (1100, 20), (1100, 680), (20, 680)]

// In the first window, this takes in the crank and the teapot, and leaves out the drummer.
pub const around_two: List<(Int, Int)> = [(60, 340), (1080, 340), (1080, 660), (60, 660)]

// These both solve the second window. The first dips in from the top, and the other from the right.
pub const short_dip: List<(Int, Int)> = [
  (20, 20), (420, 20), (430, 430), (690, 430), (700, 20), (1100, 20), (1100, 680), (20, 680),
]

pub const long_dip: List<(Int, Int)> = [
  (20, 20), (1100, 20), (1100, 330), (760, 300), (560, 150), (400, 300), (560, 430), (1100, 450),
  (1100, 680), (20, 680),
]

// These win Harbor, with 151 links and with 174.
pub const top_dip: List<(Int, Int)> = [
  (20, 20), (480, 20), (450, 460), (670, 460), (700, 20), (1100, 20), (1100, 680), (20, 680),
]

pub const side_dip: List<(Int, Int)> = [
  (20, 20), (1100, 20), (1100, 330), (760, 320), (560, 220), (420, 350), (560, 480), (760, 380),
  (1100, 370), (1100, 680), (20, 680),
]

// These win Waist, with 82 links and with 71.
pub const long_pinch: List<(Int, Int)> = [
  (100, 200), (340, 200), (380, 340), (480, 340), (500, 200), (900, 200), (900, 500), (500, 500),
  (480, 360), (380, 360), (340, 500), (100, 500),
]

pub const short_pinch: List<(Int, Int)> = long_pinch.map(((x, y)) => (min(x, 720), y))

pub const figure_of_eight: List<(Int, Int)> = [(60, 340), (1080, 660), (1080, 340), (60, 660)]

pub fn chain_on(wall: [Sprocket], places: [(Int, Int)]) -> Chain { tighten(wall, points(places)) }

// A sketch as it's saved.
pub fn as_json(places: [(Int, Int)]) -> Text {
  "[{places.map(((x, y)) => "\{\"x\":{x},\"y\":{y}\}").join(",")}]"
}

// The code of Harbor's wall under this name, with the top dip and 300 links.
pub fn harbor_named(name: Str) -> Text {
  code_for(name, Puzzle { wall: harbor, links: 300 }, chain_on(harbor, top_dip))
}

// Harbor with the top dip and 180 links, and Waist with the long pinch and 300.
pub const harbor_code = "AEALIBIAAULQBSABLYKAAA4EACVBYAQDQQBBEHAIAIYACXQ2B4AZAADOBIAQACAHAICEM2LT"
  + "NAQCMICDNBUXA4ZAEMYT6IBVGASSBQ5JQOFWKYQ"

pub const waist_code =
  "AEASYBIAAYCQBSABLYKAAASYAFPB4AQBVYASECQBAGXADGQKAEBQYAK6BIAQABICBABAOV3BNFZXI6DM37HQ"
