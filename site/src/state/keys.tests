import test_tabs { BrowserTab, css, open_tab, wait }
import ../player { axles, drag_through, go_to_workshop, links_used, move_to, sketch, status }
import ../rules/cases { border }

with test_tabs

fn trace_the_edge(tab: BrowserTab) {
  tab.focus(css("#wall"))
  tab.press("space")
  for (arrow, times) in [("right", 50), ("down", 30), ("left", 50)] {
    for _ in 0..times { tab.press(arrow) }
  }
}

test "a window can be won, and the chain undone, with the keyboard alone" {
  set_time_limit(2m)
  tab = open_tab("/")
  tab.set_frame_rate(10)
  tab.press("c")
  expect tab.is_visible("Turn the crank")
  trace_the_edge(tab)
  tab.press("space")
  tab.press("c")
  wait(2s)
  expect status(tab) == "Everything turns the right way!"
  tab.press("ctrl+z")
  expect links_used(tab) == 0 and tab.is_disabled("Turn the crank")
  tab.press("h")
  expect tab.count(css(".hint")) == 1
}

test "Escape gives up a sketch" {
  tab = open_tab("/")
  drag_through(tab, border)
  tab.press("escape")
  tab.pointer_up()
  expect links_used(tab) == 0 and tab.count(css(".chalk")) == 0
}

test "the mouse takes over from a sketch that was begun with the keyboard" {
  tab = open_tab("/")
  tab.press_in(css("#wall"), "space")
  sketch(tab, border)
  expect links_used(tab) == 115
}

test "the help opens and closes, and leaving the wall for it ends a sketch" {
  tab = open_tab("/")
  trace_the_edge(tab)
  expect tab.count(css(".chalk")) == 1
  tab.click("Help")
  expect tab.is_visible("With a keyboard")
  tab.click("Got it")
  expect not tab.is_visible("With a keyboard") and tab.count(css(".chalk")) == 0
}

test "in Build, the keyboard adds a sprocket, carries it and removes it" {
  tab = open_tab("/")
  go_to_workshop(tab)
  tab.press_in("Add the hen", "enter")
  move_to(tab, 110, 110)
  tab.type("Sprocket", "Crank")
  tab.focus(css("#wall"))
  for key in ["down", "right", "space", "right", "right", "down", "space"] { tab.press(key) }
  expect axles(tab) == ["200 350", "150 130"]
  tab.press("delete")
  expect axles(tab) == ["200 350"]
  tab.press("delete")
  expect status(tab) == "There's always one crank. It can only be moved."
}
