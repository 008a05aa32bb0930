// Taking in what older pages saved.
import json
import test_tabs { BrowserTab, css, open_blank_tab, open_tab }
import ../player {
  Chooser, axles, bench_with, chooser, enter, expect_both_chains, gauge, go_to, go_to_workshop,
  links_used, sketch, status, store_as_older_page, turn_crank,
}
import ../rules/cases {
  around_two, as_json, border, figure_of_eight, harbor, harbor_named, short_dip, side_dip,
}
import ../rules/wins { Score }

with test_tabs

test "an older page's bench is kept even if that page's text goes, and never undoes an edit" {
  text = json.encode(bench_with(harbor))
  tab = open_blank_tab()
  store_as_older_page(tab, "bench", text)
  tab.visit("/")
  go_to_workshop(tab)
  tab.click("Try")
  store_as_older_page(tab, "bench", each(none, some(json.encode(Bench()))))
  tab.reload()
  expect axles(tab).size == 5
  tab.click("Build")
  enter(tab, "Name", "Quay")
  store_as_older_page(tab, "bench", text)
  tab.reload()
  expect tab.value("Name") == "Quay" and tab.stored(:local, "bench") == text
}

test "an older page's chain is kept even if that page's text goes, and never undoes a Clear" {
  text = `{"sketches":[[1,` + as_json(border) + "]]}"
  tab = open_tab("/")
  for stored in [some(text), each(none, some(`{"sketches":[[1,[]]]}`))] {
    store_as_older_page(tab, "progress", stored)
    tab.reload()
    expect links_used(tab) == 115
  }

  tab.click("Clear")

  // This is a tab that was slow to open.
  tab.store_file("chains/old/1", (`{"points":` + as_json(border) + "}").bytes)
  store_as_older_page(tab, "progress", text)
  tab.reload()
  expect links_used(tab) == 0
}

// The last page that used slots saved this, with a line for each key.
const older_page: Str = embed "older_page.txt"

test "all that an older page saved is there, even once its text has gone" {
  texts = older_page.lines().map(line => line.cut(' '))
  tab = open_blank_tab()
  for (key, text) in texts { store_as_older_page(tab, key, text) }
  tab.visit("/")
  if each(false, true) {
    for key in ["progress", "shared", "bench"] { store_as_older_page(tab, key, none) }
    tab.reload()
  }

  done: List<Text> = ["★ Done in 115 links", "★ Done in 139 links"]
  expected = Chooser {
    high_street: done + List.filled_by(10, _ => "Not done yet"),
    shared: [("Harbor", "Done in 174 links")],
    back_streets: [],
  }

  expect chooser(tab) == expected
  expect tab.texts(css(".job hgroup > *")) == ["Shared window", "Harbor"]
  expect_both_chains(tab, 174)
  go_to_workshop(tab)
  expect_both_chains(tab, 151)
  expect tab.is_visible("Harbor")
  expect tab.is_visible("Your best chain has 151 links, so it's ready to share.")
  for (tile, links) in [("1. Opening Night", 115), ("2. Contrary Teapot", 139)] {
    go_to(tab, tile)
    expect_both_chains(tab, links)
  }

  tab.click("Clear")
  tab.reload()
  expect tab.is_visible("Window 2") and links_used(tab) == 0 and chooser(tab) == expected
}

test "an older page that's still open can add a score, and can't take one away" {
  tab = open_tab("/")
  for (links, has_star) in [(119, true), (117, false), (118, false)] {
    store_as_older_page(
      tab,
      "progress",
      `{"scores":[[1,` + json.encode(Score { links, has_star }) + "]]}",
    )
  }

  expect chooser(tab).high_street[0] == "★ Done in 117 links"
}

test "an older page's shared windows keep their order and their play, and a new one goes last" {
  set_time_limit(2m)
  codes = json.encode(["Pier", "Dock"].map(harbor_named))
  sketches = "[[1,{as_json(side_dip)}]]"
  play = `{"sketches":`
    + sketches
    + `,"best_sketches":`
    + sketches
    + `,"scores":[[1,{"links":174,"has_star":false}]]}`
  tab = open_blank_tab()
  store_as_older_page(tab, "shared", `{"codes":` + codes + `,"progress":` + play + "}")
  tab.visit("/#{harbor_named("Bay")}")
  if each(false, true) { tab.reload() }
  expect chooser(tab).shared
    == [("Pier", "Not done yet"), ("Dock", "Done in 174 links"), ("Bay", "Not done yet")]
  go_to(tab, "Dock")
  expect_both_chains(tab, 174)
  go_to(tab, "Pier")
  expect links_used(tab) == 0 and tab.is_disabled("Best")
}

test "an older page that's still open can add a best chain to a score that it has saved" {
  scores = `{"scores":[[1,{"links":115,"has_star":true}]]`
  tab = open_tab("/")
  store_as_older_page(tab, "progress", scores + "}")
  expect tab.is_disabled("Best")
  store_as_older_page(tab, "progress", scores + `,"best_sketches":[[1,` + as_json(border) + "]]}")
  tab.click("Best")
  expect links_used(tab) == 115 and chooser(tab).high_street[0] == "★ Done in 115 links"
}

// The first score could have been saved when the shopkeeper's chain was shorter.
test "matching an older page's score can earn its star, and leaves other windows alone" {
  set_time_limit(2m)
  tab = open_tab("/")
  earlier = `{"scores":[[1,{"links":115,"has_star":false}],[2,{"links":150,"has_star":false}]]}`
  store_as_older_page(tab, "progress", earlier)
  go_to(tab, "2. Contrary Teapot")
  sketch(tab, short_dip)
  go_to(tab, "1. Opening Night")
  sketch(tab, border)
  turn_crank(tab)
  tab.reload()
  go_to(tab, "2. Contrary Teapot")
  expect gauge(tab) == "139 of 170 links, 31 spare"
  expect chooser(tab).high_street[..3]
    == ["★ Done in 115 links", "Done in 150 links", "Not done yet"]
}

test "an older page's damaged progress gives an empty first window" {
  tab = open_tab("/")
  store_as_older_page(
    tab,
    "progress",
    each("nonsense", `{"window":0}`, `{"sketches":{"1":[{"x":1e308,"y":-1e308},{"x":0,"y":0}]}}`),
  )
  tab.reload()
  expect gauge(tab) == "0 of 120 links, 120 spare"
}

// Each comes with a score, which shows that the page could read what was stored.
test "an older page's sketch has to pass the rules again" {
  (corners, links) = each(
    (as_json(around_two), 101),
    (as_json(figure_of_eight), 0),
    (`[{"x":1e308,"y":-1e308},{"x":0,"y":0}]`, 0),
  )
  tab = open_tab("/")
  score = `"scores":[[1,{"links":119,"has_star":false}]]`
  store_as_older_page(tab, "progress", `{"sketches":[[1,` + corners + "]]," + score + `}`)
  tab.reload()
  expect gauge(tab) == "{links} of 120 links, {120 - links} spare"
  expect chooser(tab).high_street[0] == "Done in 119 links"
}

fn store_older_scores(tab: BrowserTab, numbers: [Int]) {
  scores = numbers.map(number => "[{number}," + `{"links":200,"has_star":false}]`)
  store_as_older_page(tab, "progress", `{"scores":[` + scores.join(",") + "]}")
}

test "of an older page's scores, only those with the numbers of back streets are listed there" {
  tab = open_tab("/")
  tab.click("Windows")
  store_older_scores(tab, [1, 12, 1000])
  expect tab.count(css(".back-streets")) == 0
  store_older_scores(tab, [999, 12, 100, 0, 20])
  expect tab.texts(css(".back-streets b")).map(name => name.cut('.').0) == ["20", "100", "999"]
}

test "an older page's bench that can't be read is reported, and costs no window anything" {
  tab = open_tab("/")
  sketch(tab, border)
  store_as_older_page(tab, "bench", each("nonsense", `{"name":""}`))
  tab.reload()
  expect status(tab) == "Your bench couldn't be read, so the workshop starts afresh."
  expect links_used(tab) == 115
  go_to_workshop(tab)
  expect axles(tab) == ["200 350"]
}
