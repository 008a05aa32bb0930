// The questions that are asked before a builder's work is discarded.
import test_tabs { BrowserTab, css }
import ../player { axles, enter, gauge, move_to, open_bench, sketch, win }
import ../rules/cases { harbor, side_dip, top_dip }

with test_tabs

fn question(tab: BrowserTab) -> Text { tab.texts(css("dialog")).join("") }

fn go_ahead(tab: BrowserTab) { tab.click(css("dialog .danger")) }

fn move(tab: BrowserTab, sprocket: Str, x: Int, y: Int) {
  tab.click("Build")
  tab.type("Sprocket", sprocket)
  move_to(tab, x, y)
}

fn has_best(tab: BrowserTab, links: Int) -> Bool {
  tab.texts(css("#share-note")) == ["Your best chain has {links} links, so it's ready to share."]
}

// The bench is left in Build.
fn won_since_a_move(first: [(Int, Int)], second: [(Int, Int)]) -> BrowserTab {
  tab = open_bench(harbor)
  win(tab, first)
  move(tab, "Idler 1", 400, 100)
  tab.click("Try")
  win(tab, second)
  tab.click("Build")
  tab
}

test "Undo asks before it discards a best chain that was won since the edit" {
  set_time_limit(2m)
  tab = won_since_a_move(side_dip, top_dip)
  tab.click("Undo")
  expect question(tab).contains("152 links") and tab.is_focused("Cancel")
  tab.click("Cancel")
  expect axles(tab)[4] == "400 100" and has_best(tab, 152) and tab.is_enabled("Undo")
  tab.click("Undo")
  go_ahead(tab)
  expect axles(tab)[4] == "400 110" and has_best(tab, 174) and gauge(tab).starts_with("174 of")
}

test "Undo of a new name keeps a win without asking, and Undo of the move before it asks" {
  set_time_limit(2m)
  tab = open_bench(harbor)
  sketch(tab, top_dip)
  move(tab, "Whale", 600, 350)
  tab.click("Try")
  win(tab, top_dip)
  tab.click("Build")
  enter(tab, "Name", "Quay")
  tab.click("Undo")
  expect question(tab) == "" and tab.value("Name") == "Harbor" and has_best(tab, 150)
  tab.click("Undo")
  expect question(tab).contains("150 links")
  go_ahead(tab)
  expect gauge(tab).starts_with("151 of") and tab.is_disabled("Share")
}

test "Undo doesn't ask about a best chain that was only carried along, or a longer win" {
  set_time_limit(2m)
  tab = won_since_a_move(top_dip, side_dip)
  expect has_best(tab, 152)
  tab.click("Undo")
  expect question(tab) == "" and has_best(tab, 151) and gauge(tab).starts_with("151 of")
}
