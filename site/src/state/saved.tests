import json
import test_tabs { BrowserTab, css, open_blank_tab, open_tab }
import ../player {
  Chooser, axles, chooser, enter, go_to, go_to_workshop, links_used, open_bench, status,
}
import ../rules/cases { as_json, border, harbor }

with test_tabs

const left_out = "Some of what's saved couldn't be read, so it's left out."

test "an older page's bench is kept even if that page's text goes, and never undoes an edit" {
  tab = open_bench(harbor)
  text = tab.stored(:local, "bench")
  tab.store(:local, "bench", each(none, some(json.encode(Bench()))))
  tab.reload()
  expect axles(tab).size == 5
  tab.click("Build")
  enter(tab, "Name", "Quay")
  tab.store(:local, "bench", text)
  tab.reload()
  expect tab.value("Name") == "Quay" and tab.stored(:local, "bench") == text
}

test "a saved bench that can't be read is reported, and set aside" {
  tab = open_tab("/")
  text = each("nonsense", `{"name":""}`)
  tab.store_file("bench/now", text.bytes)
  tab.reload()
  expect status(tab) == left_out
  go_to_workshop(tab)
  enter(tab, "Name", "Quay")
  tab.reload()
  expect status(tab) != left_out and tab.texts(css(".job h2")) == ["Quay"]
  expect tab.stored_file("unread/bench/now")?.text() == text
}

test "an older page's chain is kept even if that page's text goes, and never undoes a Clear" {
  text = `{"sketches":[[1,` + as_json(border) + "]]}"
  tab = open_tab("/")
  for stored in [some(text), each(none, some(`{"sketches":[[1,[]]]}`))] {
    tab.store(:local, "progress", stored)
    tab.reload()
    expect links_used(tab) == 115
  }

  tab.click("Clear")

  // This is a tab that was slow to open.
  tab.store_file("chains/old/1", (`{"points":` + as_json(border) + "}").bytes)
  tab.store(:local, "progress", text)
  tab.reload()
  expect links_used(tab) == 0
}

// The last page that used slots saved this, with a line for each key.
const older_page: Str = embed "older_page.txt"

fn expect_both_chains(tab: BrowserTab, links: Int) {
  expect links_used(tab) == links
  expect status(tab) == "The chain is on. Turn the crank, and watch the toys."
  tab.click("Clear")
  tab.click("Best")
  expect links_used(tab) == links
}

test "all that an older page saved is there, even once its text has gone" {
  texts = older_page.lines().map(line => line.cut(' '))
  tab = open_blank_tab()
  for (key, text) in texts { tab.store(:local, key, text) }
  tab.visit("/")
  if each(false, true) {
    for key in ["progress", "shared", "bench"] { tab.store(:local, key, none) }
    tab.reload()
  }

  done: List<Text> = ["★ Done in 115 links", "★ Done in 139 links"]
  expected = Chooser {
    high_street: done + List.filled_by(10, _ => "Not done yet"),
    shared: [("Harbor", "Done in 174 links")],
    back_streets: [],
  }

  expect chooser(tab) == expected
  expect tab.texts(css(".job hgroup > *")) == ["Shared window", "Harbor"]
  expect_both_chains(tab, 174)
  go_to_workshop(tab)
  expect_both_chains(tab, 151)
  expect tab.is_visible("Harbor")
  expect tab.is_visible("Your best chain has 151 links, so it's ready to share.")
  for (tile, links) in [("1. Opening Night", 115), ("2. Contrary Teapot", 139)] {
    go_to(tab, tile)
    expect_both_chains(tab, links)
  }

  tab.click("Clear")
  tab.reload()
  expect tab.is_visible("Window 2") and links_used(tab) == 0 and chooser(tab) == expected
}

test "an older page that's still open can add a score, and can't take one away" {
  tab = open_tab("/")
  for (links, has_star) in [(119, true), (117, false), (118, false)] {
    tab.store(:local, "progress", `{"scores":[[1,` + json.encode(Score { links, has_star }) + "]]}")
  }

  expect chooser(tab).high_street[0] == "★ Done in 117 links"
}

test "a chain, win or shared window that can't be read is reported and set aside, and costs no other" {
  name = each("chains/1", "wins/done/99/1", "shared/A")
  tab = open_tab("/")
  tab.store(:local, "progress", `{"scores":[[1,{"links":115,"has_star":true}]]}`)
  tab.store_file(name, "nonsense".bytes)
  tab.reload()
  expect status(tab) == left_out and chooser(tab).high_street[0] == "★ Done in 115 links"
  expect tab.stored_file("unread/{name}")?.text() == "nonsense"
}
