import ./chain { tighten }
import ./helpers { points }
import ./sprocket { Sprocket }

// Every loop wins. One may go over the upper idler, under the lower, or both, and the first two
// tie.
const diamond = Puzzle {
  wall: [
    Sprocket { x: 200, y: 300, teeth: 20, role: :crank },
    Sprocket { x: 600, y: 300, teeth: 20, role: :toy(:hen, :clockwise) },
    Sprocket { x: 400, y: 150, teeth: 10 },
    Sprocket { x: 400, y: 450, teeth: 10 },
  ],
  links: 99,
}

table Loop | top: Int | bottom: Int | links: Int {
  straight | 220      | 380         | 65
  over     | 50       | 380         | 69
  under    | 220      | 550         | 69
  both     | 50       | 550         | 72
}

fn Loop.chain(self) -> Chain {
  tighten(diamond.wall, points([(50, @top), (750, @top), (750, @bottom), (50, @bottom)]))
}

const first = Place.numbered(1)

// `known` is what the tab has heard of.
fn record(edit wins: Map<Text, Win>, known: Map<Text, Win>, place: Place, way: Loop, par: Int) {
  win = new_win(known, place, diamond, way.chain(), Score(way.links, par)) else return
  wins[win.key()] = json.decode<Win>(json.encode(win))
}

table Spot | place: Place {
  one      | :numbered(1)
  two      | :numbered(2)
  shared   | :shared("1")
}

test "a window's best chain is its first win with the fewest links, unless an old score has fewer" (
  old_score: Loop?,
  moves: List<(Spot, Loop)>,
) {
  set_time_limit(2m)
  var wins = Map<Text, Win>()
  if old_score is some(earlier) {
    wins["old"] = Win { place: first, score: Score(earlier.links, 65), sketch: [] }
  }

  for i, (spot, played) in moves {
    record(edit wins, copy wins, spot.place, played, 65)
    for it in Spot.all {
      ways = moves[..i + 1].filter(move => move.0 == it).map(move => move.1)
      earlier = if it == :one { old_score } else { none }
      fewest = (ways + [earlier].filter_map(way => way)).map(way => way.links).min()
      expect scores_from(wins).get(it.place)
        == fewest.map(n => Score { links: n, has_star: n == 65 })
      expect best_chain(wins, it.place, diamond)
        == ways.first_where(way => way.links == fewest)?.chain()
    }
  }
}

test "no score, star or best chain is lost, however little each tab has heard" (
  moves: List<(Loop, Bool, u8)>,
) {
  set_time_limit(2m)
  var wins = Map<Text, Win>(), history = [copy wins].list()
  for i, (way, earns_star, heard) in moves {
    record(edit wins, history[heard % history.size], first, way, if earns_star { 99 } else { 0 })
    history.push(wins)
    so_far = moves[..i + 1]
    links = so_far.map(move => move.0.links).min() else panic("there's one")
    expect scores_from(wins)[first] == Score { links, has_star: so_far.any(move => move.1) }
    expect best_chain(wins, first, diamond)?.links() == links
  }
}

test "a best chain that wouldn't earn its score counts as none, until the score is matched" {
  var wins = Map<Text, Win>()
  record(edit wins, copy wins, first, :over, 69)
  expect best_chain(wins, first, Puzzle { ..diamond, links: 68 }) is none

  // The first falls off, and the others win with more links than the score, and with fewer.
  wins["star/69/1"].sketch = each(
    points([(0, 0), (9, 0), (9, 9)]),
    Loop.both.chain().track.outline(),
    Loop.straight.chain().track.outline(),
  )
  expect best_chain(wins, first, diamond) is none
  record(edit wins, copy wins, first, :both, 69)
  expect best_chain(wins, first, diamond) is none
  record(edit wins, copy wins, first, :under, 69)
  expect best_chain(wins, first, diamond) == Loop.under.chain()
  expect scores_from(wins)[first] == Score { links: 69, has_star: true }
}
