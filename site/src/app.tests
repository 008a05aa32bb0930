import test_tabs { css, open_tab, wait }
import ./player {
  drag_through, gauge, go_to_workshop, links_used, move_to, share, sketch, status, win,
}
import ./rules/cases { around_two, border, figure_of_eight }

with test_tabs

test "the first window has a crank and two toys, all marked clockwise" {
  tab = open_tab("/")
  expect tab.count(css(".wheel")) == 3 and tab.count(css(".handle")) == 1
  expect tab.count(css(".band.clockwise")) == 3
  expect tab.count(css("[data-toy=drummer]")) == 1 and tab.count(css("[data-toy=teapot]")) == 1
}

// By hand, the runs are 459.2, 446.9 and 679.7, or 88.1 links, and the arcs come to 26.1 more.
test "a sketch snaps into a chain, whose links and teeth are counted" {
  tab = open_tab("/")
  expect gauge(tab) == "0 of 120 links, 120 spare"
  sketch(tab, border)
  expect gauge(tab) == "115 of 120 links, 5 spare"
  expect tab.attribute(css(".pins"), "pathLength") == "115"
  expect tab.texts(css(".tooth-count")) == ["7", "7", "11"]
}

// The axles' line rises by 1.68 degrees, and each run leans from it by asin(28.6 / 680.3).
test "the chain is drawn along the tangents, and around the far sides" {
  tab = open_tab("/")
  sketch(tab, around_two)
  crank = "M219.3 547.3A57.3 57.3 0 0 1 162.7 491.7A57.3 57.3 0 0 1 215.9 432.9"
  teapot = "L893.9 384.3A85.9 85.9 0 0 1 985.9 467.5A85.9 85.9 0 0 1 898.9 555.9"
  expect tab.attribute(css(".plates"), "d") == "{crank}{teapot}L219.3 547.3"
}

test "a figure of eight is marked and refused, and the old chain stays on" {
  tab = open_tab("/")
  sketch(tab, border)
  sketch(tab, figure_of_eight)
  expect status(tab) == "Pulled tight, that loop would run into itself at the red ring."
  expect tab.count(css(".clash")) == 1 and gauge(tab) == "115 of 120 links, 5 spare"
  sketch(tab, around_two)
  expect tab.count(css(".clash")) == 0
}

test "a loop around nothing falls off, and a stray tap does nothing" {
  tab = open_tab("/")
  sketch(tab, [(50, 50), (200, 50), (200, 200)])
  expect status(tab) == "That loop fell off. It has to go around two sprockets or more."
  sketch(tab, [(50, 50), (55, 52)])
  expect status(tab) == "Press on the wall, and drag to sketch a loop."
}

test "a sketch may stray off the wall" {
  tab = open_tab("/")
  sketch(tab, [(20, 20), (600, -40), (1160, 20), (1160, 730), (20, 730)])
  expect gauge(tab) == "115 of 120 links, 5 spare"
}

test "a second finger is ignored, and an interrupted touch fits nothing" {
  tab = open_tab("/")
  tab.finger_down(css("#wall"), 20, 20)
  tab.finger_move(css("#wall"), 1100, 20)
  tab.finger_down(css("#wall"), 500, 400, finger: 2)
  tab.finger_move(css("#wall"), 300, 100, finger: 2)
  tab.finger_up(finger: 2)
  tab.finger_move(css("#wall"), 1100, 680)
  tab.finger_move(css("#wall"), 20, 680)
  expect tab.count(css(".chalk")) == 1
  is_interrupted = each(false, true)
  if is_interrupted { tab.cancel_touch() } else { tab.finger_up() }
  wait(1s)
  expect tab.count(css(".chalk")) == 0
  expect links_used(tab) == if is_interrupted { 0 } else { 115 }
}

test "a sketch is seen to tighten, and Clear can interrupt that" {
  tab = open_tab("/")
  drag_through(tab, border)
  tab.pointer_up()
  expect tab.count(css(".slack")) == 1 and tab.count(css(".chain")) == 0
  tab.click("Clear")
  expect tab.count(css(".slack")) == 0
  wait(1s)
  expect tab.count(css(".slack, .chain")) == 0
}

test "muting lasts after a reload" {
  tab = open_tab("/")
  tab.click("Mute")
  tab.reload()
  tab.click("Unmute")
  expect tab.is_visible("Mute")
}

test "the steps in README.md win the first window, and then build and share one" {
  set_time_limit(2m)
  tab = open_tab("/")
  win(tab, border)
  expect tab.is_visible("115 of 120 links") and tab.is_visible("★ It works!")

  go_to_workshop(tab)
  tab.click("Add the drummer")
  move_to(tab, 900, 350)
  tab.click("Try")
  win(tab, border)
  expect links_used(tab) == 101
  friend = open_tab(share(tab), browser: "friend")
  win(friend, border)
  expect friend.is_visible("That's as short as the shopkeeper's own chain.")
}

test "random clicks and keys never break the page" {
  set_time_limit(2m)
  tab = open_tab("/")
  sketch(tab, border)
  tab.run_random_steps(40)
}
