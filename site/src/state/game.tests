import test_tabs { css, open_tab }
import ../player { chooser, gauge, go_to, links_used, sketch, status, toys, turn_crank }
import ../rules/cases { around_two, border, long_dip, short_dip }

with test_tabs

test "a win leads to the next window, and both are remembered after a reload" {
  tab = open_tab("/")
  sketch(tab, border)
  expect not tab.is_visible("Next window") and tab.count(css(".lights.on, .crowd svg")) == 0
  turn_crank(tab)
  expect tab.count(css(".lights.on")) == 1 and tab.count(css(".crowd svg")) == 4
  tab.click("Next window")
  tab.reload()
  expect tab.is_visible("Contrary Teapot") and gauge(tab) == "0 of 170 links, 170 spare"
  expect chooser(tab).high_street[..2] == ["★ Done in 115 links", "Not done yet"]
  go_to(tab, "1. Opening Night")
  expect gauge(tab) == "115 of 120 links, 5 spare"
}

test "only a chain as short as the shopkeeper's earns a star, and a worse one doesn't lose it" {
  set_time_limit(2m)
  tab = open_tab("/")
  go_to(tab, "2. Contrary Teapot")
  sketch(tab, long_dip)
  turn_crank(tab)
  expect tab.texts(css(".verdict p"))
    == ["The shopkeeper can do it in 139 links. Match that for a star."]
  expect chooser(tab).high_street[1] == "Done in {links_used(tab)} links"
  sketch(tab, short_dip)
  turn_crank(tab)
  expect tab.texts(css(".verdict p")) == ["That's as short as the shopkeeper's own chain."]
  sketch(tab, long_dip)
  turn_crank(tab)
  expect chooser(tab).high_street[..2] == ["Not done yet", "★ Done in 139 links"]
}

test "a teapot inside the loop unpours, and wins nothing" {
  tab = open_tab("/")
  go_to(tab, "2. Contrary Teapot")
  sketch(tab, [(20, 20), (720, 20), (720, 430), (20, 430)])
  turn_crank(tab)
  expect toys(tab)
    == ["Train isn't on the chain", "Drummer isn't on the chain", "Teapot unpours the tea"]
  expect tab.texts(css(".fault")) == ["no chain", "no chain", "backward"]
    and not tab.is_visible("Next window")
  expect chooser(tab).high_street[1] == "Not done yet"
}

// The runs to the hen differ by about 74 degrees, which is 5.3 of her 26 teeth.
test "a hen with too little wrap skips" {
  tab = open_tab("/")
  go_to(tab, "3. Get a Grip")
  sketch(tab, border)
  turn_crank(tab)
  expect toys(tab) == ["Hen skips, on 5 of 6 teeth", "Whale spouts"]
  expect tab.texts(css(".tooth-count.few")) == ["5"] and tab.texts(css(".fault")) == ["skipping"]
}

test "a loop that needs too many links is left with a gap, and drives nothing" {
  tab = open_tab("/")
  go_to(tab, "4. Short Measure")
  sketch(tab, [
    (20, 20), (1100, 20), (1100, 270), (440, 270), (440, 440), (1100, 440), (1100, 680), (20, 680),
  ])
  turn_crank(tab)
  expect gauge(tab) == "192 of 166 links, 26 short"
  expect status(tab) == "The ends don't meet. Find a way that's 26 links shorter."
  expect tab.attribute(css(".pins"), "pathLength") == "166" and tab.count(css(".missing")) == 1
  expect toys(tab).all(line => line.ends_with("stands still"))
  expect tab.texts(css(".fault")) == ["still", "still", "still"]
}

test "two tabs keep each other's chains" {
  (first, second) = (open_tab("/"), open_tab("/"))
  go_to(second, "2. Contrary Teapot")
  sketch(first, around_two)
  sketch(second, short_dip)
  expect gauge(first) == "101 of 120 links, 19 spare"
  go_to(first, "2. Contrary Teapot")
  go_to(second, "1. Opening Night")
  expect links_used(first) == 139 and links_used(second) == 101
}

test "Undo in a tab that was left open doesn't erase the chain that another tab has fitted since" {
  set_time_limit(2m)
  first = open_tab("/")
  sketch(first, around_two)
  second = open_tab("/")
  sketch(second, border)
  first.press("ctrl+z")
  second.reload()
  expect gauge(second) == "115 of 120 links, 5 spare"
}

test "another tab's move to another window doesn't stop this tab's crank" {
  tab = open_tab("/")
  sketch(tab, around_two)
  tab.click("Turn the crank")
  other = open_tab("/")
  go_to(other, "2. Contrary Teapot")
  sketch(other, short_dip)
  expect tab.is_visible("Stop the crank") and tab.is_visible("Opening Night")
}

test "each hint chalks one more run, and another window starts with none" {
  tab = open_tab("/")
  tab.click("Hint")

  // This is the outer tangent from the crank to the drummer.
  expect tab.attribute(css(".hint"), "d") == "M178.8 450.1L498.3 120.2"

  // It has a dark backing, which goes over any chain.
  sketch(tab, border)
  expect tab.attribute(css("g:has(> .chain) ~ .backing"), "d") == "M178.8 450.1L498.3 120.2"
  tab.click("Hint")
  tab.click("Hint")
  expect tab.count(css(".hint")) == 3 and tab.is_disabled("Hint")
  go_to(tab, "12. Everything")
  expect tab.count(css(".hint")) == 0 and tab.is_enabled("Hint")
}

test "a back street is reached by its number, which has to be a real one" {
  set_time_limit(2m)
  tab = open_tab("/")
  tab.click("Windows")
  expect tab.value(css("input")) == "13"
  for wrong in ["", "0", "1000"] {
    tab.type(css("input"), wrong)
    expect tab.is_disabled("Go")
  }

  tab.type(css("input"), "70")
  tab.click("Go")
  tab.reload()
  expect tab.is_visible("Tinker's Lane") and toys(tab).size == 4
}

test "the twelfth window can be won with one freehand loop, which a reload brings back" {
  set_time_limit(2m)
  tab = open_tab("/")
  go_to(tab, "12. Everything")
  sketch(tab, [
    (40, 280), (40, 140), (200, 140), (230, 380), (340, 400), (380, 300), (220, 200), (230, 30),
    (770, 60), (760, 260), (470, 260), (460, 400), (700, 420), (900, 100), (1080, 200), (1100, 590),
    (920, 580), (860, 310), (740, 310), (750, 430), (890, 500), (890, 680), (260, 680), (280, 560),
    (480, 630), (570, 520), (440, 430), (220, 590), (80, 530),
  ])
  expect tab.count(css(".band.counterclockwise")) == 2
    and toys(tab)[0] == "Owl needs counterclockwise"
  turn_crank(tab)
  expect status(tab) == "Everything turns the right way!"

  path = tab.attribute(css(".plates"), "d") else panic("no chain is drawn")
  tab.reload()
  expect tab.attribute(css(".plates"), "d") == path
}
