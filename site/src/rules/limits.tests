import ./back_streets { display_for }
import ./displays { crank_at, idler, toy }
import ./helpers { is_roomy }
import ./sprocket { Teeth }

fn breach_of(take wall: List<Sprocket>) -> Breach? { find_breach("A", Puzzle { wall, links: 300 }) }

const bare = Puzzle { wall: [crank_at(88, 350)], links: 300 }

// The crank's radius is 57.3.
test "a rim stays 30 from each edge" {
  (inside, outside) = each(
    ((88, 350), (87, 350)),
    ((1032, 350), (1033, 350)),
    ((200, 88), (200, 87)),
    ((200, 612), (200, 613)),
    ((200, 350), (Int.max_value(), -Int.max_value())),
  )
  expect breach_of([crank_at(inside.0, inside.1)]) is none
  expect breach_of([crank_at(outside.0, outside.1)]) == :near_edge(:crank)
}

// With 30 teeth the axles need 203.2 between them, and with 29 they need 200.4.
test "a rim stays 60 from another" {
  expect breach_of(bare.wall + [toy(:teapot, 292, 350, 30, :clockwise)]) is none
  expect breach_of(bare.wall + [toy(:teapot, 291, 350, 29, :clockwise)]) is none
  expect breach_of(bare.wall + [toy(:teapot, 291, 350, 30, :clockwise)])
    == :near_rim(:crank, :toy(:teapot, :clockwise))
}

test "each kind of sprocket has its range of teeth" (teeth: Teeth) {
  expect (breach_of([Sprocket { ..bare.wall[0], teeth }]) is none) == (teeth == 20)
  expect (breach_of(bare.wall + [idler(600, 350, teeth)]) is none) == (teeth <= 12)
  expect (breach_of(bare.wall + [toy(:hen, 600, 350, teeth, :clockwise)]) is none) == (teeth >= 23)
}

test "there's one crank, which comes first, each toy once, and six idlers at most" {
  idlers = List.filled_by(7, i => idler(100 + 130 * i, 100, 10))
  expect breach_of(bare.wall + idlers[..6]) is none
  expect breach_of(bare.wall + idlers) == :too_many_idlers

  hens = [toy(:hen, 400, 350, 23, :clockwise), toy(:hen, 800, 350, 30, :counterclockwise)]
  expect breach_of(bare.wall + hens) == :second_toy(:hen)
  for wall in [List<Sprocket>(), idlers[..1] + bare.wall, bare.wall + [crank_at(600, 350)]] {
    expect breach_of(wall) == :not_one_crank
  }
}

test "a name has 1 to 30 characters, and some of them show" {
  for name in ["x", " x ", "é".repeat(30), "🐓".repeat(30)] {
    expect find_breach(name, bare) is none
  }

  for name in ["", "  ", "\t\n", "\u{a0}\u{3000}", "\u{200b} \u{3164}", "x".repeat(31)] {
    expect find_breach(name, bare) == :bad_name
  }
}

test "a supply is from 1 to 999" {
  expect find_breach("A", Puzzle { ..bare, links: each(1, 999) }) is none
  expect find_breach("A", Puzzle { ..bare, links: each(0, 1000) }) == :bad_supply
}

test "a wall is refused for its gaps just when there's no room to sketch" (x: u16, y: u16) {
  wall = bare.wall + [idler(500, 300, 12), toy(:hen, x % 1200, y % 750, 27, :clockwise)]
  expect (breach_of(wall) is none) == is_roomy(wall)
}

test "all 999 windows keep the limits, so any can be copied" {
  set_time_limit(2m)
  for number in 1..=999 {
    display = display_for(number)
    expect find_breach(display.name, display.puzzle) is none
  }
}
