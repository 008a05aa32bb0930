import test_tabs { BrowserTab, css, open_tab }
import ../player { chooser, go_to, links_used, sketch, store_as_older_page, turn_crank, win }
import ../rules/cases { as_json, border, long_dip, short_dip }

with test_tabs

fn links_after(tab: BrowserTab, button: Str) -> Int {
  tab.click(button)
  links_used(tab)
}

test "Best puts back the shortest chain that has won, and Undo takes it off" {
  set_time_limit(2m)
  tab = open_tab("/")
  go_to(tab, "2. Contrary Teapot")
  expect tab.is_disabled("Best")
  win(tab, long_dip)
  expect links_used(tab) == 152 and tab.is_disabled("Best")
  sketch(tab, short_dip)
  expect links_after(tab, "Best") == 152
  expect links_after(tab, "Undo") == 139
  turn_crank(tab)
  expect tab.is_visible("★ It works!")

  win(tab, long_dip)
  sketch(tab, border)
  tab.reload()
  tab.click("Turn the crank")
  expect links_after(tab, "Best") == 139
  expect tab.is_visible("Turn the crank") and tab.is_disabled("Best")
  expect links_after(tab, "Undo") == 129
  expect chooser(tab).high_street[1] == "★ Done in 139 links"

  go_to(tab, "1. Opening Night")
  expect tab.is_disabled("Best")
}

test "an older page's score with no best chain that wins gets one when it's matched" {
  set_time_limit(2m)
  score = `{"window":2,"sketches":[],"scores":[[2,{"links":139,"has_star":true}]]`
  tab = open_tab("/")
  store_as_older_page(
    tab,
    "progress",
    score + each("", `,"best_sketches":[[2,` + as_json(border) + "]]") + "}",
  )
  tab.reload()
  expect tab.is_disabled("Best") and chooser(tab).high_street[1] == "★ Done in 139 links"
  win(tab, long_dip)
  tab.click("Clear")
  expect tab.is_disabled("Best")
  win(tab, short_dip)
  tab.click("Clear")
  expect links_after(tab, "Best") == 139
}

test "a longer win in another tab doesn't replace the best chain, and Best there shows in both" {
  set_time_limit(2m)
  (first, second) = (open_tab("/"), open_tab("/"))
  go_to(first, "2. Contrary Teapot")
  go_to(second, "2. Contrary Teapot")
  win(first, short_dip)
  win(second, long_dip)
  expect first.is_enabled("Best") and links_after(second, "Best") == 139
  expect links_used(first) == 139 and first.is_disabled("Best")
}

test "Best is beside Undo, and the buttons fit on one line of the sill, even on a phone" {
  (width, height) = each((320, 568), (360, 780), (667, 375), (844, 390), (1366, 768))
  tab = open_tab("/")
  tab.resize(width, height)
  (sill, buttons) = (tab.bounding_box(css(".sill")), tab.bounding_boxes(css(".sill button")))
  expect buttons[..2] == [tab.bounding_box("Undo"), tab.bounding_box("Best")]
  for button in buttons {
    expect button.y == buttons[0].y and button.width >= 38.0
    expect sill.x <= button.x and button.x + button.width <= sill.x + sill.width
  }
}

test "Help explains Best" {
  tab = open_tab("/")
  tab.click("Help")
  expect tab.has_text(css("dialog"), "Best, the button with the trophy, puts that chain back")
}
