import random
import ./back_streets { display_for }
import ./cases {
  border, chain_on, harbor, harbor_code, harbor_name, long_pinch, top_dip, waist, waist_code,
}
import ./displays { crank_at, idler, route, toy }
import ./helpers { pulled_about }
import ./limits { breach_by }
import ./sprocket { Toy, wall_height, wall_width }

fn harbor_with(links: Int, places: [(Int, Int)]) -> Text {
  code_for(harbor_name, Puzzle { wall: harbor, links }, chain_on(harbor, places))
}

// People have been sent codes like these. If one of these two tests fails, undo the edit.
test "a code gives its window for good, and the window gives that code" {
  everything =
    "AEASEDIABQFABAQA3QKAAARQAFPBQEIBIAAIEGAMAMQAEOQYAYANEAPADICAHDQA3QNA4AOMAIJBQAYCSQAK"
      + "UGAKAPPADYA2BAAUAATMBIAQGIAAKAFACAKAAFKAUAIDEAAWQCQBAALQIDQDBIIBSBQSBUEEK5TFOJ4XI2DJNZTUHWAEH4"
  twelfth = display_for(12)
  (code, name, puzzle, chain) = each(
    (harbor_code, harbor_name, Puzzle { wall: harbor, links: 180 }, chain_on(harbor, top_dip)),
    (waist_code, "Waist", Puzzle { wall: waist, links: 300 }, chain_on(waist, long_pinch)),
    (everything, "Everything", twelfth.puzzle, twelfth.shopkeepers_chain()),
  )
  display = window_at(code) else panic("it has to open")
  expect display.name == name and display.puzzle == puzzle and display.shopkeepers_chain() == chain
  expect code_for(name, puzzle, chain) == code
}

test "each role keeps its number" {
  names = "drummer teapot train hen rocket snowman whale clock".words().list()
  expect roles.size == 18 and roles[..2] == [Role.crank, :idler]
  for i, role in roles[2..] {
    expect role is :toy(kind, wants)
      and kind.name == names[i / 2]
      and (wants == :clockwise) == (i % 2 == 0)
  }
}

test "a code that's cut short, added to or changed anywhere opens nothing" {
  code = harbor_with(180, top_dip)
  expect window_at(code) is not none
  for i in 0..code.size {
    expect window_at(code[..i]) is none
    for letter in ["A", "7", "a", "é"] {
      changed = "{code[..i]}{letter}{code[i + 1..]}"
      expect (changed == code or window_at(changed) is none) and window_at(code + letter) is none
    }
  }
}

test "a well-formed code opens nothing if its chain doesn't win" {
  expect window_at(harbor_with(151, top_dip)) is not none
  expect window_at(harbor_with(150, top_dip)) is none
  expect window_at(harbor_with(180, border)) is none

  no_toy = [crank_at(200, 350), idler(900, 470, 10)]
  expect window_at(code_for("A", Puzzle { wall: no_toy, links: 300 }, chain_on(no_toy, border)))
    is none

  // The first few aren't routes, and the rest cross themselves or go around twice.
  stops: List<Int> = each(List<Int>(), [0], [0, 0], [0, 1, -1], [0, 5], [0, -1], [0, 1, 0, 1])
  expect window_at(write("A", Puzzle { wall: harbor[..2], links: 999 }, route(stops))) is none
}

test "a well-formed code opens nothing if it breaks a limit, though its chain wins" {
  fair = Puzzle { wall: harbor[..2], links: 999 }
  expect window_at(write("A", fair, route([0, 1]))) is not none
  for extra in [idler(40, 600, 10), idler(200, 490, 10), idler(900, 600, 13), crank_at(900, 600)] {
    expect window_at(write("A", Puzzle { ..fair, wall: fair.wall + [extra] }, route([0, 1])))
      is none
  }

  expect window_at(write(each("", " ", "x".repeat(31)), fair, route([0, 1]))) is none
  expect window_at(write("A", Puzzle { ..fair, links: 1000 }, route([0, 1]))) is none
}

test "a copy of any of the shop's windows comes back from its code" {
  set_time_limit(2m)
  first = 1 + 111 * each(0..9)
  for number in first..first + 111 {
    display = display_for(number)
    shared = window_at(code_for(display.name, display.puzzle, display.shopkeepers_chain()))
    expect shared?.puzzle == display.puzzle
      and shared?.shopkeepers_chain() == display.shopkeepers_chain()
  }
}

// As many sprockets as chance allows, often as close as they may be. On a grid they're full of
// ties.
fn built_wall(seed: u32) -> List<Sprocket> {
  var rng = random.new(seed), wall = [crank_at(200, 350)].list()
  grid = [1, 59, 98][seed % 3]
  for i in 0..14 {
    for _ in 0..60 {
      (x, y) = (
        200 + grid * (rng.below(1120 / grid) - 141 / grid),
        350 + grid * (rng.below(700 / grid) - 291 / grid),
      )
      sprocket = if i < 8 {
        toy(Toy.all[i], x, y, 23 + rng.below(if seed % 2 == 0 { 1 } else { 8 }), :clockwise)
      } else {
        idler(x, y, 10 + rng.below(3))
      }

      if breach_by(sprocket, wall) is none {
        wall.push(sprocket)
        break
      }
    }
  }

  wall
}

test "any chain on a built wall comes back from its route, and can be sketched on that wall" (
  seed: u32,
) {
  set_time_limit(2m)
  wall = built_wall(seed)
  for sketch in pulled_about(wall, seed, 10) {
    chain = tighten(wall, sketch) catch refusal {
      expect refusal != :jumped
      continue
    }

    puzzle = Puzzle { wall, links: 999 }
    code = code_for("🐓".repeat(30), puzzle, chain)
    expect code.size < 850 and read(code)?.puzzle == puzzle and read(code)?.name == "🐓".repeat(30)
    expect read(code)?.shopkeepers_chain() == chain
    expect (window_at(code) is not none) == puzzle.is_solved_by(chain)

    outline = chain.track.outline()
    expect tighten(wall, outline) == chain
    expect outline.all(it => 29.0 < it.x < wall_width - 29.0 and 29.0 < it.y < wall_height - 29.0)
  }
}

// Its runs may go straight through other sprockets.
fn made_up_route(wall: [Sprocket], seed: u32, stops: Int) -> List<Pass> {
  var rng = random.stream(seed, 4), passes = List<Pass>(), sprocket = 0
  for _ in 0..stops {
    passes.push(Pass {
      sprocket,
      spin: if rng.chance(0.7) { :clockwise } else { :counterclockwise },
    })

    sprocket = (sprocket + 1 + rng.below(wall.size - 1)) % wall.size
  }

  passes
}

test "no made-up route panics, and one that opens can be won in just its count" (seed: u32) {
  set_time_limit(2m)
  wall = if seed % 4 == 0 { built_wall(seed / 4) } else { waist }
  for stops in 2..9 {
    code = write("A", Puzzle { wall, links: 999 }, made_up_route(wall, seed, stops))
    display = window_at(code) else continue
    chain = tighten(wall, display.shopkeepers_chain().track.outline())
    expect display.puzzle.is_solved_by(chain) and chain == display.shopkeepers_chain()
  }
}

test "a long route that's made up is refused" {
  set_time_limit(2m)
  seed: u32 = each(0, 1, 2)
  wall = built_wall(seed)
  stops = made_up_route(wall, seed, each(30, 300, 60_000))
  expect window_at(write("A", Puzzle { wall, links: 999 }, stops)) is none
}

test "no made-up bytes panic, even with the right CRC" (at: u8, byte: u8) {
  var bytes =
    codec.from_base32_exact(harbor_with(180, top_dip), spelling) else panic("it's base 32")
  bytes.truncate(bytes.size - check_size)
  bytes[at % bytes.size] = byte
  bytes.put_be32(crc32(0, bytes))
  display = window_at(codec.base32_with(bytes, spelling)) else return
  expect display.puzzle.is_solved_by(display.shopkeepers_chain())
}

// Rims are 60 apart, so 999 links can't make more than 300 runs.
test "the longest code has under 850 characters" {
  wall = List.filled_by(15, i => idler(i, i, 10))
  stops = List.filled_by(300, i => i % 2)
  expect write("🐓".repeat(30), Puzzle { wall, links: 999 }, route(stops)).size < 850
}
