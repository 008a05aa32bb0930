import codec
import sha256 { sha256 }
import ./helpers { is_roomy }
import ./solver { solve }

test "every window has room to sketch in, and the shopkeeper's chain wins it" {
  set_time_limit(2m)
  first = 1 + 111 * each(0..9)
  for number in first..first + 111 {
    display = display_for(number)
    expect is_roomy(display.puzzle.wall)
    expect display.puzzle.is_solved_by(display.shopkeepers_chain())
  }
}

test "the shopkeeper's chain is the one that the search finds" {
  set_time_limit(2m)
  display = display_for(13 + 34 * each(0..30))
  expect solve(display.puzzle) == display.shopkeepers_chain()
}

test "a number always gives the same window, and the next gives another" {
  expect display_for(13) == display_for(13)
  expect display_for(13).puzzle != display_for(14).puzzle
  expect display_for(12).name == "Everything"
}

// Where the crank is, how many sprockets there are, and the supply of links.
fn summary(number: Number) -> (Int, Int, Int, Int) {
  Puzzle { wall, links } = display_for(number).puzzle
  (wall[0].x, wall[0].y, wall.size, links)
}

test summary {
  13  => (727, 421, 8, 189)
  43  => (577, 319, 8, 178)
  49  => (139, 168, 9, 197)
  341 => (544, 243, 8, 172)
  500 => (857, 196, 8, 168)
  646 => (716, 538, 8, 144)
  772 => (930, 196, 9, 191)
  956 => (776, 226, 10, 240)
  999 => (738, 371, 9, 175)
}

test "windows 646 and 772 have their names and their shopkeeper's counts" {
  (number, name, count) = each((646, "Chandler's Yard", 132), (772, "Chandler's Row", 179))
  display = display_for(number)
  expect display.name == name and display.shopkeepers_chain().links() == count
}

fn describe(sprocket: Sprocket) -> Text {
  role: Text = match sprocket.role {
    :crank => "crank"
    :idler => "idler"
    :toy(toy, wants) => "{toy.name}:{wants.name}"
  }

  "{sprocket.x},{sprocket.y},{sprocket.teeth},{role}"
}

fn fingerprint(first: Number, last: Number) -> Text {
  var text = ""
  for number in first..=last {
    display = display_for(number)
    (supply, count) = (display.puzzle.links, display.shopkeepers_chain().links())
    wall = display.puzzle.wall.map(describe).join(" ")
    text.add("{number}|{display.name}|{supply}|{count}|{wall}\n")
  }

  codec.hex(sha256(text)[..16])
}

// These are the windows that players have scores for. If this fails, undo the edit, and don't take
// new fingerprints. `stet eval --since` with `display_for` shows which windows have changed.
test "all 999 windows keep their names, sprockets, toys, supplies and shopkeeper's counts" {
  set_time_limit(2m)
  (first, expected) = each(
    (1, "76abb62cfa0ea80a19db1f5733f12112"),
    (112, "6dd20c431c03b6b98213d0436f8ff4fd"),
    (223, "f5bc689392555948261f4f851685a91a"),
    (334, "aa762ef85ea0fe18e7b24c8bd751238d"),
    (445, "b1c5b396488e23b456799ae42fef16bc"),
    (556, "376cffc9bba9d76a130503fe748e990a"),
    (667, "7a351c4f53f8c1d97567f186e125658e"),
    (778, "e0edd1f6e7d56aefb3c0a4631dfb4556"),
    (889, "1f4cd0114db749ae1e57e2f7710dd991"),
  )
  expect fingerprint(first, first + 110) == expected
}

// The shopkeeper's chain once came too close to itself in each of these.
test "no two rollers of the shopkeeper's chain come within 16 as the crank turns" {
  set_time_limit(2m)
  chain = display_for(each(177, 409, 646, 729, 901, 963, 994)).shopkeepers_chain()
  link = chain.track.length() / F64(chain.links())
  for moment in 0..20 {
    rollers =
      List.filled_by(chain.links(), i => chain.track.at((F64(i) + F64(moment) / 20.0) * link))
    for i, roller in rollers {
      expect rollers[..i].all(other => other.distance(roller) >= 16.0)
    }
  }
}
