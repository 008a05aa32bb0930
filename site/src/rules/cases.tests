// The walls and sketches of the workshop's ticket.
import ./chain { Chain, tighten }
import ./displays { crank, idler, toy }
import ./helpers { points }
import ./sprocket { Sprocket }

pub const harbor: List<Sprocket> = [
  crank(200, 350),
  toy(:drummer, 900, 170, 28, :clockwise),
  toy(:hen, 900, 530, 28, :clockwise),
  toy(:whale, 560, 350, 26, :counterclockwise),
  idler(400, 110, 10),
]

pub const waist: List<Sprocket> = [
  crank(200, 350),
  toy(:drummer, 600, 350, 30, :clockwise),
  idler(430, 290, 10),
  idler(430, 410, 10),
  idler(780, 350, 10),
]

pub const harbor_name = "Fish & Chips #1? 50% é"

pub const border: List<(Int, Int)> = [(20, 20), (1100, 20), (1100, 680), (20, 680)]

pub const top_dip: List<(Int, Int)> = [
  (20, 20), (480, 20), (450, 460), (670, 460), (700, 20), (1100, 20), (1100, 680), (20, 680),
]

pub const side_dip: List<(Int, Int)> = [
  (20, 20), (1100, 20), (1100, 330), (760, 320), (560, 220), (420, 350), (560, 480), (760, 380),
  (1100, 370), (1100, 680), (20, 680),
]

pub const long_pinch: List<(Int, Int)> = [
  (100, 200), (340, 200), (380, 340), (480, 340), (500, 200), (900, 200), (900, 500), (500, 500),
  (480, 360), (380, 360), (340, 500), (100, 500),
]

pub const short_pinch: List<(Int, Int)> = long_pinch.map(((x, y)) => (min(x, 720), y))

pub fn chain_on(wall: [Sprocket], places: [(Int, Int)]) -> Chain { tighten(wall, points(places)) }

// Harbor with the top dip and 180 links, and Waist with the long pinch and 300.
pub const harbor_code = "AEALIBIAAULQBSABLYKAAA4EACVBYAQDQQBBEHAIAIYACXQ2B4AZAADOBIAQACAHAICEM2LT"
  + "NAQCMICDNBUXA4ZAEMYT6IBVGASSBQ5JQOFWKYQ"

pub const waist_code =
  "AEASYBIAAYCQBSABLYKAAASYAFPB4AQBVYASECQBAGXADGQKAEBQYAK6BIAQABICBABAOV3BNFZXI6DM37HQ"
