import json
import test_tabs { BrowserTab, css, open_blank_tab, open_tab }
import ../player { axles, gauge, go_to, go_to_workshop, sketch, status, turn_crank, win }
import ../rules/cases { border, harbor, side_dip, top_dip }
import ../rules/sprocket { Sprocket }

with test_tabs

fn open_bench(wall: List<Sprocket>) -> BrowserTab {
  var stored = Bench()
  _ = stored.apply(:copy_window("Harbor", Puzzle { wall, links: 300 }))
  tab = open_blank_tab()
  tab.store(:local, "bench", json.encode(stored))
  tab.visit("/")
  go_to_workshop(tab)
  tab.click("Try")
  tab
}

test "the bench starts with only the crank, and a reload returns to whatever was last open" {
  tab = open_tab("/")
  go_to(tab, "3. Get a Grip")
  go_to_workshop(tab)
  tab.reload()
  expect tab.texts(css(".job hgroup > *")) == ["Workshop", "My Window"]
  expect axles(tab) == ["200 350"] and gauge(tab) == "0 of 300 links, 300 spare"
  go_to(tab, "3. Get a Grip")
  tab.reload()
  expect tab.is_visible("Window 3")
}

test "the bench has a chain and a best chain, and no hint, star or score" {
  set_time_limit(2m)
  tab = open_bench(harbor)
  tab.press("h")
  expect not tab.is_visible("Hint") and tab.count(css(".hint")) == 0
  win(tab, top_dip)
  expect tab.texts(css(".verdict > *")) == ["It works!", "Share it, or try for fewer links."]
  win(tab, side_dip)
  tab.reload()
  expect gauge(tab).starts_with("174 of")
  tab.click("Best")
  expect gauge(tab).starts_with("151 of")
  tab.click("Clear")
  tab.click("Undo")
  tab.click("Undo")
  expect gauge(tab).starts_with("174 of") and tab.stored(:local, "progress") is none
}

test "a bench that can't be read is reported, and costs no window anything" {
  tab = open_tab("/")
  sketch(tab, border)
  tab.store(:local, "bench", each("nonsense", `{"name":""}`))
  tab.reload()
  expect status(tab) == "Your bench couldn't be read, so the workshop starts afresh."
  expect gauge(tab).starts_with("115 of")
  go_to_workshop(tab)
  expect axles(tab) == ["200 350"]
}
