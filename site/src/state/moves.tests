// Moving a sprocket while there's a chain on the bench.
import test_tabs { BrowserTab, css, open_blank_tab, open_tab, wait }
import ../player {
  axles, chooser, enter, gauge, go_ahead, go_to, links_used, move, open_bench, saved_bench,
  saved_play, share, sketch, status, stroke, turn_crank, win, won_harbor,
}
import ../rules/cases { harbor, side_dip, top_dip }

with test_tabs

const lost_both = "That took the chain off and forgot the best one. Undo brings them back."
const no_notice = "Add toys from the tray, and drag them into place. Then choose Try."

fn drummers_teeth(tab: BrowserTab) -> Text { tab.texts(css(".tooth-count"))[1] }

test "a typed move keeps the chain in every tab, and a move back gives the same address" {
  set_time_limit(2m)
  (tab, other) = (won_harbor(), open_tab("/"))
  address = share(tab)
  move(tab, "Idler 1", 400, 100)
  expect status(tab) == no_notice
  for it in [tab, other, open_tab("/")] {
    expect gauge(it) == "152 of 300 links, 148 spare" and it.is_enabled("Share")
  }

  tab.reload()
  expect gauge(tab) == "152 of 300 links, 148 spare" and share(tab) != address
  move(tab, "Idler 1", 400, 110)
  expect links_used(tab) == 151 and share(tab) == address
}

test "a drag changes the links and teeth, and Undo puts all back" {
  set_time_limit(2m)
  tab = won_harbor()
  tab.click("Build")
  before = saved_bench(tab)
  expect drummers_teeth(tab) == "11"
  sketch(tab, [(900, 530), (940, 530)])
  expect axles(tab)[2] == "940 530" and links_used(tab) == 153
  expect drummers_teeth(tab) == "10"
  tab.click("Undo")
  expect axles(tab)[2] == "900 530" and links_used(tab) == 151
  expect drummers_teeth(tab) == "11" and saved_bench(tab) == before
}

test "the best chain goes along while another is on, and a shared window stays as it was" {
  set_time_limit(3m)
  tab = won_harbor()
  first = share(tab)
  sketch(tab, side_dip)
  move(tab, "Drummer", 860, 170)
  expect links_used(tab) == 169
  tab.click("Try")
  tab.click("Best")
  expect links_used(tab) == 150

  friend = open_tab(share(tab), browser: "friend")
  win(friend, side_dip)
  expect axles(friend)[1] == "860 170" and links_used(friend) == 169
  expect friend.is_visible("The shopkeeper can do it in 150 links. Match that for a star.")
  friend.visit(first)
  win(friend, side_dip)
  expect axles(friend)[1] == "900 170"
  expect friend.is_visible("The shopkeeper can do it in 151 links. Match that for a star.")
}

test "moving a sprocket on a copy of a shared window leaves that window alone" {
  set_time_limit(2m)
  tab = won_harbor()
  address = share(tab)
  tab.visit(address)
  win(tab, top_dip)
  key = "shared/{address[2..]}"
  before = (chooser(tab), saved_play(tab, key, 151))
  tab.click("Copy to the workshop")
  go_ahead(tab)
  tab.click("Try")
  win(tab, top_dip)
  move(tab, "Hen", 940, 530)
  tab.visit(address)
  expect axles(tab)[2] == "900 530" and links_used(tab) == 151
  expect (chooser(tab), saved_play(tab, key, 151)) == before
}

test "a move by keyboard takes the best chain along, with no chain on" {
  set_time_limit(2m)
  tab = won_harbor()
  tab.click("Clear")
  tab.click("Build")
  tab.focus(css("#wall"))
  for (key, times) in [("right", 7), ("down", 14), ("space", 1), ("left", 1), ("space", 1)] {
    for _ in 0..times { tab.press(key) }
  }

  expect axles(tab)[0] == "180 350" and links_used(tab) == 0 and tab.is_enabled("Share")
  tab.click("Try")
  tab.click("Best")
  expect links_used(tab) == 153
}

test "a chain that was never cranked doesn't become the best by being moved" {
  set_time_limit(2m)
  tab = open_bench(harbor)
  sketch(tab, top_dip)
  move(tab, "Whale", 600, 350)
  expect links_used(tab) == 150 and tab.is_disabled("Share")
  tab.click("Try")
  expect tab.is_disabled("Share")
  turn_crank(tab)
  expect tab.is_enabled("Share")
}

test "a losing chain that's being cranked doesn't become the best when another tab's move mends it" {
  set_time_limit(2m)
  first = open_bench(harbor)
  second = open_tab("/")
  sketch(first, top_dip)
  move(second, "Whale", 560, 150)
  turn_crank(first)
  expect first.texts(css(".fault")) == ["skipping"]
  move(second, "Whale", 560, 350)
  wait(3s)
  expect links_used(first) == 151 and first.is_disabled("Share")
  expect status(first) == "The chain is on. Turn the crank, and watch the toys."
}

test "a refused move keeps the chain, and a removal says that Undo brings it back" {
  set_time_limit(2m)
  tab = won_harbor()
  move(tab, "Idler 1", 400, 50)
  expect status(tab) == "That would put an idler too near the edge. A rim has to stay 30 from it."
  expect links_used(tab) == 151
  tab.click("Remove")
  expect links_used(tab) == 0 and tab.is_disabled("Share") and status(tab) == lost_both
  tab.click("Undo")
  expect links_used(tab) == 151 and tab.is_enabled("Share") and status(tab) == no_notice
}

test "a move that a chain can't follow is made, and the status line says what it cost" {
  set_time_limit(2m)
  tab = won_harbor()
  for (places, y, links, can_share, notice) in [
    (
      top_dip,
      150,
      134,
      false,
      "The best chain can't win there, so it's forgotten. Undo brings it back.",
    ),
    (
      side_dip,
      170,
      0,
      true,
      "The chain would run into itself, so it came off. Undo brings it back.",
    ),
    (
      top_dip,
      500,
      0,
      false,
      "The chain would run into itself, so it came off, and the best one is lost too. Undo brings them back.",
    ),
  ] {
    sketch(tab, places)
    before = saved_bench(tab)
    move(tab, "Whale", 560, y)
    expect axles(tab)[3] == "560 {y}" and links_used(tab) == links
    expect tab.is_enabled("Share") == can_share and status(tab) == notice
    tab.click("Undo")
    expect saved_bench(tab) == before and status(tab) == no_notice
    tab.click("Try")
  }
}

test "a change to the wall that isn't a move says which chains it cost, if any" {
  set_time_limit(2m)
  tab = won_harbor()
  tab.click("Build")
  tab.type("Sprocket", "Hen")
  for (field, choice) in [("Teeth", "27 teeth"), ("Direction", "counterclockwise")] {
    tab.type(field, choice)
    expect status(tab) == lost_both
    tab.click("Undo")
  }

  tab.click("Try")
  tab.click("Clear")
  go_to(tab, "1. Opening Night")
  tab.click("Copy to the workshop")
  go_ahead(tab)
  expect status(tab) == "That cost the best chain. Undo brings it back."
  tab.click("Add an idler")
  expect status(tab) == no_notice
  tab.click("Try")
  sketch(tab, top_dip)
  tab.click("Build")
  tab.click("Add the owl")
  expect status(tab) == "That took the chain off. Undo brings it back."
}

test "the notice of a lost chain stays only while one Undo would bring it back" {
  set_time_limit(2m)
  (tab, other) = (won_harbor(), open_tab("/"))
  other.click("Build")
  tab.click("Build")
  tab.click("Add an idler")
  tab.type("Sprocket", "Hen")
  tab.click("Move")
  wait(1m)
  expect status(tab) == lost_both and status(other) == no_notice
  match each("edit", "try", "leave", "other tab") {
    "edit" => enter(tab, "Name", "Quay")
    "try" => tab.click("Try")
    "leave" => go_to(tab, "1. Opening Night")
    else => enter(other, "Name", "Quay")
  }

  expect not status(tab).contains("Undo")
}

test "on a phone, a chain follows a finger, and the notice of a lost one is in sight" {
  set_time_limit(2m)
  won_harbor().close()
  tab = open_blank_tab()
  tab.add_touch_screen()
  tab.resize(320, 568)
  tab.visit("/")
  tab.tap("Build")
  tab.focus(css("#wall"))
  stroke(tab, [(900, 530), (940, 530)])
  expect axles(tab)[2] == "940 530" and links_used(tab) == 153
  tab.tap("Remove")
  wait(1s)
  line = tab.bounding_box(css("#status"))
  expect status(tab) == lost_both and line.y >= -1.0 and line.y + line.height <= 569.0
}
