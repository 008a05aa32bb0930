import test_tabs { css, open_tab, wait }
import ../player {
  Chooser, axles, chooser, enter, gauge, go_ahead, go_to, go_to_workshop, links_used, move_to,
  open_bench, saved_play, sketch, status, turn_crank, win, won_harbor,
}
import ../rules/cases { border, harbor, side_dip, top_dip }

with test_tabs

test "the bench starts with only the crank, and a reload returns to whatever was last open" {
  tab = open_tab("/")
  go_to(tab, "3. Get a Grip")
  go_to_workshop(tab)
  tab.reload()
  expect tab.texts(css(".job hgroup > *")) == ["Workshop", "My Window"]
  expect axles(tab) == ["200 350"] and gauge(tab) == "0 of 300 links, 300 spare"
  go_to(tab, "3. Get a Grip")
  tab.reload()
  expect tab.is_visible("Window 3")
}

test "the bench has a chain and a best chain, and no hint, star or score" {
  set_time_limit(2m)
  tab = open_bench(harbor)
  tab.press("h")
  expect not tab.is_visible("Hint") and tab.count(css(".hint")) == 0
  win(tab, top_dip)
  expect tab.texts(css(".verdict > *")) == ["It works!", "Share it, or try for fewer links."]
  win(tab, side_dip)
  tab.reload()
  expect links_used(tab) == 174
  tab.click("Best")
  expect links_used(tab) == 151
  tab.click("Clear")
  tab.click("Undo")
  tab.click("Undo")
  expect links_used(tab) == 174 and tab.stored_file("chains/1") is none
  expect chooser(tab) == Chooser {
    high_street: List.filled_by(12, _ => "Not done yet"),
    shared: [],
    back_streets: [],
  }
}

test "a copy can be undone, and nothing that's done to it reaches its window" {
  set_time_limit(2m)
  tab = open_bench(harbor)
  win(tab, top_dip)
  go_to(tab, "1. Opening Night")
  win(tab, border)
  progress = (chooser(tab), saved_play(tab, "1", 115))
  tab.click("Copy to the workshop")
  go_ahead(tab)
  expect tab.value("Name") == "Opening Night" and axles(tab) == ["220 490", "560 180", "900 470"]
  expect gauge(tab) == "0 of 120 links, 120 spare" and not tab.is_visible("Copy to the workshop")
  expect tab.is_disabled("Share")
  tab.click("Undo")
  expect tab.is_enabled("Share")
  expect tab.value("Name") == "Harbor" and axles(tab).size == 5
  expect gauge(tab) == "151 of 300 links, 149 spare"

  go_to(tab, "1. Opening Night")
  tab.click("Copy to the workshop")
  go_ahead(tab)
  for toy in ["Drummer", "Teapot"] {
    tab.type("Sprocket", toy)
    tab.click("Remove")
  }

  tab.click("Add an idler")
  move_to(tab, 900, 470)
  tab.click("Try")
  sketch(tab, border)
  turn_crank(tab)
  expect tab.texts(css(".tooth-count:not(.few)")) == ["10"] and tab.count(css(".verdict")) == 0
  expect status(tab) == "A wall with no toy can't be won. Add one in Build."
  expect tab.is_disabled("Share")

  expect (chooser(tab), saved_play(tab, "1", 115)) == progress
  go_to(tab, "1. Opening Night")
  expect axles(tab).size == 3 and links_used(tab) == 115
  expect chooser(tab).high_street[0] == "★ Done in 115 links"
}

test "Undo in Try never fits a chain from before the wall changed" {
  tab = open_bench(harbor)
  sketch(tab, border)
  tab.click("Clear")
  tab.click("Build")
  enter(tab, "Name", "Quay")
  tab.click("Try")
  expect tab.is_enabled("Undo")
  tab.click("Build")
  move_to(tab, 150, 350)
  tab.click("Try")
  expect tab.is_disabled("Undo")
}

test "in Build the chain can't be played, so more links don't win without a turn of the crank" {
  set_time_limit(2m)
  tab = open_bench(harbor)
  tab.click("Build")
  enter(tab, "Supply of links", "150")
  tab.click("Try")
  sketch(tab, top_dip)
  turn_crank(tab)
  tab.click("Build")
  enter(tab, "Supply of links", "151")
  tab.press_in(css("#wall"), "c")
  wait(3s)
  expect ["Best", "Clear", "Turn the crank"].all(button => tab.is_disabled(button))
  tab.click("Try")
  tab.click("Clear")
  expect tab.is_disabled("Best")
}

test "more links from another tab don't win without a new turn of the crank" {
  set_time_limit(2m)
  first = open_bench(harbor)
  second = open_tab("/")
  second.click("Build")
  enter(second, "Supply of links", "150")
  sketch(first, top_dip)
  turn_crank(first)
  first.click("Stop the crank")
  enter(second, "Supply of links", "151")
  expect first.is_disabled("Share") and first.count(css(".verdict")) == 0
  turn_crank(first)
  expect second.is_enabled("Share")
}

test "two tabs share the bench, and Undo in one can't erase the other's work" {
  set_time_limit(2m)
  first = open_bench(harbor)
  second = open_tab("/")
  second.click("Build")
  enter(second, "Name", "Quay")
  expect first.is_visible("Quay") and second.is_enabled("Undo")
  win(first, top_dip)
  expect links_used(second) == 151 and second.is_disabled("Undo")

  // The first tab's crank is still running.
  move_to(second, 180, 350)
  wait(3s)
  expect axles(first)[0] == "180 350" and links_used(first) == 153
  expect first.is_visible("Turn the crank")
  second.click("Add an idler")
  expect axles(first).size == 6 and links_used(first) == 0
  expect first.is_disabled("Undo") and first.is_disabled("Best")
  second.click("Undo")
  second.click("Undo")
  first.click("Clear")
  first.click("Best")
  expect links_used(second) == 151
}

test "each tab has its own choice of Build or Try, and a reload takes the last that was made" {
  set_time_limit(2m)
  first = won_harbor()
  first.click("Build")
  enter(first, "Name", "Quay")
  open_tab("/").click("Try")
  expect first.is_visible("Remove") and first.is_enabled("Undo")
  first.reload()
  expect not first.is_visible("Remove") and first.is_enabled("Turn the crank")
  first.click("Build")
  expect first.value("Name") == "Quay" and first.is_disabled("Undo")
}
