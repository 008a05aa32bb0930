import test_tabs { css, open_tab }
import ../player {
  axles, drag_through, gauge, go_to, go_to_workshop, links_used, move_to, sketch, status,
}
import ../rules/cases { around_two, border }

with test_tabs

test "a run can be pulled over a sprocket, and the gauge shows the cost before it's let go" {
  tab = open_tab("/")
  sketch(tab, around_two)
  drag_through(tab, [(560, 410), (560, 300)])
  expect links_used(tab) == 101
  tab.point_at(css("#wall"), 560, 60)
  expect links_used(tab) == 115
  tab.pointer_up()
  expect links_used(tab) == 115
}

test "an arc can be pulled off its sprocket" {
  tab = open_tab("/")
  sketch(tab, border)
  sketch(tab, [(560, 95), (560, 330)])
  expect links_used(tab) == 101
}

test "an arc that's tugged away from its sprocket springs back onto it" {
  tab = open_tab("/")
  sketch(tab, border)
  sketch(tab, [(175, 455), (150, 435)])
  expect gauge(tab) == "115 of 120 links, 5 spare"
}

test "a pull that would tangle the chain says so, and springs back" {
  tab = open_tab("/")
  go_to(tab, "2. Contrary Teapot")
  sketch(tab, [(20, 20), (720, 20), (720, 430), (20, 430)])
  before = gauge(tab)
  drag_through(tab, [(390, 165), (620, 690)])
  expect status(tab) == "The chain can't go there."
  tab.pointer_up()
  expect gauge(tab) == before and tab.count(css(".clash")) == 1
}

test "Undo takes back each change, including Clear, but not a pull that changed nothing" {
  tab = open_tab("/")
  sketch(tab, around_two)
  sketch(tab, border)
  sketch(tab, [(560, 552), (560, 650)])
  tab.click("Clear")
  expect links_used(tab) == 0 and tab.is_disabled("Clear")
  tab.click("Undo")
  expect links_used(tab) == 115
  tab.click("Undo")
  tab.reload()
  expect links_used(tab) == 101
}

test "Undo can't bring a chain from another window" {
  tab = open_tab("/")
  sketch(tab, around_two)
  sketch(tab, border)
  go_to(tab, "3. Get a Grip")
  expect tab.is_disabled("Undo")
}

test "choosing the window that's already open keeps its Undo and its hints" {
  tab = open_tab("/")
  sketch(tab, border)
  tab.click("Hint")
  tab.click("Clear")
  go_to(tab, "1. Opening Night")
  tab.press("ctrl+z")
  expect links_used(tab) == 115 and tab.count(css(".hint")) == 1
}

test "in Build, a sprocket is dragged by whole units, and goes back if it can't stay" {
  tab = open_tab("/")
  go_to_workshop(tab)
  tab.click("Add an idler")
  move_to(tab, 600, 350)
  drag_through(tab, [(210, 340), (510, 340)])
  expect axles(tab) == ["500 350", "600 350"] and tab.count(css(".halo.blocked")) == 1
  tab.pointer_up()
  expect status(tab)
    == "That would put the crank and an idler too close. Rims have to stay 60 apart."
  expect axles(tab) == ["200 350", "600 350"] and tab.value("Sprocket") == "0"

  drag_through(tab, [(650, 350), (800, 200), (653, 352)])
  expect status(tab) == "Let go to hang it at (603, 352)."
  tab.pointer_up()
  expect axles(tab) == ["200 350", "603 352"] and tab.value("X") == "603"
  tab.click("Undo")
  expect axles(tab) == ["200 350", "600 350"]
}

test "in Build, a tap only chooses, Escape gives up a move, and a bare spot sketches nothing" {
  tab = open_tab("/")
  go_to_workshop(tab)
  sketch(tab, [(200, 350), (205, 355)])
  sketch(tab, border)
  drag_through(tab, [(200, 350), (500, 300)])
  tab.press("escape")
  tab.pointer_up()
  expect axles(tab) == ["200 350"] and tab.is_disabled("Undo") and tab.count(css(".rejected")) == 0
}
