import test_tabs { BrowserTab, css, open_tab, wait }
import ../player { drag_through, go_to, sketch, status, toys, turn_crank }
import ../rules/cases { around_two, border, short_dip }

with test_tabs

fn degrees_of(tab: BrowserTab, selector: Str) -> F64 {
  transform = tab.attribute(css(selector), "transform") else ""
  transform.replace("rotate(", "").replace(")", "").to_float() else panic("not a rotation")
}

fn wheels(tab: BrowserTab, count: Size) -> List<F64> {
  var angles = List<F64>()
  for i in 0..count { angles.push(degrees_of(tab, "[data-sprocket='{i}'] .wheel")) }
  angles
}

test "turning the crank shows that every toy goes the right way" {
  tab = open_tab("/")
  expect tab.is_disabled("Turn the crank")
  sketch(tab, border)
  expect toys(tab) == ["Drummer needs clockwise", "Teapot needs clockwise"]
  turn_crank(tab)
  expect toys(tab) == ["Drummer marches on", "Teapot pours the tea"]
  expect status(tab) == "Everything turns the right way!" and tab.count(css(".fault")) == 0
}

test "a toy that's left out is labeled, until the chain is changed" {
  tab = open_tab("/")
  sketch(tab, around_two)
  turn_crank(tab)
  expect toys(tab) == ["Drummer isn't on the chain", "Teapot pours the tea"]
  expect tab.texts(css(".fault")) == ["no chain"]
    and status(tab).starts_with("1 toy has gone wrong.")
  sketch(tab, border)
  expect tab.count(css(".fault")) == 0 and tab.is_visible("Turn the crank")
}

test "a chain that misses the crank moves nothing" {
  tab = open_tab("/")
  sketch(tab, [(400, 20), (1100, 20), (1100, 680), (400, 680)])
  before = wheels(tab, 3)
  turn_crank(tab)
  expect status(tab) == "The chain doesn't touch the crank, so nothing can move."
  expect wheels(tab, 3) == before and toys(tab) == ["Drummer stands still", "Teapot stands still"]
  expect tab.texts(css(".fault")) == ["still", "still"]
  expect tab.attribute(css(".chain"), "stroke-dashoffset")?.to_float() == 0.0
}

test "a quarter turn by hand moves a 30-tooth sprocket by 60 degrees, and the ratchet holds it" {
  tab = open_tab("/")
  sketch(tab, border)
  before = wheels(tab, 3)
  drag_through(tab, [(250, 490), (320, 490), (220, 590), (320, 490)])
  tab.pointer_up()
  after = wheels(tab, 3)
  expect (after[0] - before[0]).is_near(90.0, 3.0)
  expect (after[1] - before[1]).is_near((after[0] - before[0]) * 2.0 / 3.0, 1e-6)
}

test "a tap on the crank starts it, and Stop stops it" {
  tab = open_tab("/")
  sketch(tab, border)
  before = wheels(tab, 3)
  sketch(tab, [(225, 490)])
  tab.click("Stop the crank")
  stopped = wheels(tab, 3)
  wait(1s)
  expect stopped[2] > before[2] and wheels(tab, 3) == stopped
}

test "the owl's hands go forward only if its sprocket turns as its band says" {
  tab = open_tab("/")
  go_to(tab, "10. The Chandelier")
  sketch(tab, [(430, 200), (560, 40), (900, 340), (770, 460)])
  (wheel, hand) = (wheels(tab, 2)[1], degrees_of(tab, ".minute-hand"))
  turn_crank(tab)
  expect wheels(tab, 2)[1] > wheel and degrees_of(tab, ".minute-hand") < hand

  go_to(tab, "4. Short Measure")
  sketch(tab, border)
  turn_crank(tab)
  expect degrees_of(tab, ".minute-hand") > hand
}

test "turning the crank wipes away a refused sketch, and runs the chain that's still on" {
  tab = open_tab("/")
  sketch(tab, border)
  sketch(tab, [(50, 50), (200, 50), (200, 200)])
  expect tab.count(css(".rejected")) == 1
  turn_crank(tab)
  expect tab.count(css(".rejected, .faded")) == 0
  expect status(tab) == "Everything turns the right way!"
}

// 22.5 degrees of the crank's 20 teeth is a link and a quarter.
test "the rollers move forward along the chain, in step with the crank" {
  tab = open_tab("/")
  sketch(tab, border)
  drag_through(tab, [(255, 490), (620, 490), (590, 643)])
  links = degrees_of(tab, ".handle") / 18.0
  expect links.is_near(1.25, 0.15)
  offset = tab.attribute(css(".chain"), "stroke-dashoffset")?.to_float() else panic("no offset")
  expect offset.is_near(1.0 - links, 1e-6)
}

test "a toy outside the loop is wrapped and turned counterclockwise, as its arrows point" {
  tab = open_tab("/")
  go_to(tab, "2. Contrary Teapot")
  sketch(tab, short_dip)
  path = tab.attribute(css(".plates"), "d") else ""
  expect path.contains("A85.9 85.9 0 0 0") and not path.contains("A85.9 85.9 0 0 1")

  before = wheels(tab, 4)
  turn_crank(tab)
  after = wheels(tab, 4)
  expect after[1] > before[1] and after[3] < before[3]

  // An arrow is drawn pointing right at the top of its band, and is mirrored for counterclockwise.
  expect tab.count(css("[data-sprocket='1'] .band path[transform$='scale(1 1)']")) == 8
  expect tab.count(css("[data-sprocket='3'] .band path[transform$='scale(-1 1)']")) == 8
}

// The chain bends by about 37 degrees under the crank, which is 2 of its 20 teeth.
test "a crank with too little wrap says how many teeth it has" {
  tab = open_tab("/")
  go_to(tab, "5. Inside Out")
  sketch(tab, [(20, 20), (1100, 20), (1100, 420), (20, 420)])
  expect status(tab) == "The crank skips. It has 2 of the 6 teeth that it needs."
}

test "a crank that skips is labeled after a turn, and so is each toy, but no idler" {
  tab = open_tab("/")
  go_to(tab, "6. Four Corners")
  sketch(tab, border)
  expect tab.texts(css(".tooth-count"))[0] == "4" and tab.count(css(".fault")) == 0
  turn_crank(tab)
  expect tab.texts(css(".fault")) == ["skipping", "still", "still", "still", "no chain"]

  // Those are on the crank and the owl.
  expect tab.texts(css(".fault[transform='translate(160 540)']")) == ["skipping"]
  expect tab.texts(css(".fault[transform='translate(560 350)']")) == ["no chain"]
}
