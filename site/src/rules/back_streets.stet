// The windows after the twelfth. Scores are saved by number, so they're fixed for good.
import ./displays { Display, crank_at, high_street, idler, route, toy }
import ./drive { Puzzle }
import ./place { Number }
import ./sprocket { Spin, Sprocket, Toy }

// Each line is a window's number, its supply of links, its wall and the shopkeeper's route:
//
//     14|179|949,410 753,246,26,-clock 947,139,27,teapot … 314,606|0 -3 6 4 2 -1
//
// The first place is the crank's. A toy's place is followed by its teeth and its name, and any
// other is an idler's. A minus means counterclockwise.
const directory: Str = embed "back_streets.txt"

const idler_teeth = 10

const trades: List<Text> = [
  "Tinker's", "Cobbler's", "Chandler's", "Cooper's", "Glover's", "Hatter's", "Baker's",
]

const streets: List<Text> = ["Lane", "Yard", "Row", "Alley", "Passage"]

pub fn display_for(number: Number) -> Display {
  if number <= high_street.size { return high_street[number - 1] }
  line = directory.lines().first_where(line => line.starts_with("{number}|"))
    else panic("every number has a line")
  [_, links, wall, stops] = line.split('|').list() else panic("a line has four parts")
  Display {
    name: back_street_name(number),
    note: "The back streets go on to number 999, and every window in them can be made to work.",
    puzzle: Puzzle { wall: read_wall(wall), links: read_int(links) },
    route: route(stops.words().list().map(read_int)),
  }
}

pub fn back_street_name(number: Number) -> Text {
  "{trades[number % trades.size]} {streets[number % streets.size]}"
}

fn read_wall(text: Str) -> List<Sprocket> {
  var wall = List<Sprocket>()
  for word in text.words() {
    wall.push(match word.split(',').list() {
      [x, y] if wall.is_empty() => crank_at(read_int(x), read_int(y))
      [x, y] => idler(read_int(x), read_int(y), idler_teeth)
      [x, y, teeth, name] => {
        kind = Toy.from_name(name.strip_prefix("-") else name) else panic("no such toy")
        wants: Spin = if name.starts_with("-") { :counterclockwise } else { :clockwise }
        toy(kind, read_int(x), read_int(y), read_int(teeth), wants)
      }
      else => panic("a sprocket has two parts or four")
    })
  }

  wall
}

fn read_int(text: Str) -> Int { text.to_int() else panic("not a number") }
