import test_tabs { BrowserTab, css, open_blank_tab, open_tab, wait }
import ../player {
  axles, chooser, gauge, go_to, go_to_workshop, links_used, sketch, status, store_as_older_page,
  win,
}
import ../rules/address { code_for }
import ../rules/cases {
  around_two, border, chain_on, harbor, harbor_code, harbor_name, short_dip, short_pinch, side_dip,
  top_dip, waist_code,
}
import ../rules/drive { Puzzle }

with test_tabs

const no_window = "That address isn't a window that works."

fn hints_given(tab: BrowserTab) -> Int {
  while tab.is_enabled("Hint") { tab.click("Hint") }
  tab.count(css(".hint"))
}

// A page test can't list the records, so this reads each one that these places could have with a
// chain of these links. test/bad_addresses.py compares the whole database.
fn all_saved(tab: BrowserTab, codes: [Text], counts: [Int]) -> List<(Text, Text?)> {
  shared = codes.map(code => "shared/{code}")
  var records: List<Text> = shared + ["bench/now", "bench/old"]
  for place in shared + ["1", "2", "bench"] {
    records += ["chains/{place}", "chains/old/{place}"]
    for links in counts {
      records += ["wins/star/{links}/{place}", "wins/done/{links}/{place}"]
    }
  }

  tab.stored_keys(:local).sorted().map(key => (key, tab.stored(:local, key)))
    + records.filter_map(key => (key, some(try tab.stored_file(key)?.text())))
}

test "an address opens its window, which has its own chain, score and star" {
  set_time_limit(2m)
  tab = open_tab("/#{harbor_code}")
  expect tab.texts(css(".job hgroup > *")) == ["Shared window", harbor_name]
  expect tab.count(css(".chain")) == 0 and gauge(tab) == "0 of 180 links, 180 spare"
  expect tab.is_disabled("Best") and chooser(tab).shared == [(harbor_name, "Not done yet")]
  win(tab, side_dip)
  expect tab.texts(css(".verdict > *"))
    == ["It works!", "The shopkeeper can do it in 151 links. Match that for a star."]
  expect hints_given(tab) == 5
  win(tab, top_dip)
  expect tab.is_visible("★ It works!") and tab.stored_file("chains/1") is none
  tab.reload()
  expect tab.is_visible("Shared window") and links_used(tab) == 151

  go_to(tab, "3. Get a Grip")
  tab.reload()
  expect tab.is_visible("Window 3")
  tab.visit("/#{harbor_code}")
  expect gauge(tab) == "151 of 180 links, 29 spare"
  expect chooser(tab).shared == [(harbor_name, "★ Done in 151 links")]
  tab.click("Clear")
  tab.click("Best")
  expect links_used(tab) == 151
  expect chooser(tab).high_street[0] == "Not done yet"
}

test "a shopkeeper's chain may meet a sprocket twice, and may be beaten" {
  set_time_limit(2m)
  tab = open_tab("/#{waist_code}")
  expect hints_given(tab) == 6
  win(tab, short_pinch)
  expect links_used(tab) == 71
  expect tab.texts(css(".verdict > *"))
    == ["★ It works!", "That beats the shopkeeper, who needed 82 links."]
}

test "another name, supply or chain is another window, and the chooser opens each" {
  (name, links, places) =
    each(("Quay", 180, top_dip), (harbor_name, 181, top_dip), (harbor_name, 180, side_dip))
  other = code_for(name, Puzzle { wall: harbor, links }, chain_on(harbor, places))
  tab = open_tab("/#{harbor_code}")
  sketch(tab, border)
  for code in [other, harbor_code, other] { tab.visit("/#{code}") }
  expect gauge(tab) == "0 of {links} links, {links} spare"
  expect chooser(tab).shared == [(harbor_name, "Not done yet"), (name, "Not done yet")]
  tab.click("Windows")
  tab.click(css(".shared li:first-child button"))
  expect gauge(tab) == "129 of 180 links, 51 spare"
}

test "an address that doesn't work changes nothing that's saved, and says so" {
  set_time_limit(2m)
  tab = open_tab("/")
  win(tab, border)
  tab.click("Copy to the workshop")
  go_to(tab, "2. Contrary Teapot")
  sketch(tab, short_dip)
  codes: List<Text> = [
    "{harbor_code[..harbor_code.size - 1]}",
    "{harbor_code[..harbor_code.size - 10]}",
    code_for(harbor_name, Puzzle { wall: harbor, links: 150 }, chain_on(harbor, top_dip)),
    code_for(harbor_name, Puzzle { wall: harbor, links: 180 }, chain_on(harbor, border)),
    "%",
    "%00%ff",
  ]
  counts = [115, 129, 139, 151]
  before = all_saved(tab, codes, counts)
  expect before.map(entry => entry.0)
    == ["bench_mode", "detour", "bench/now", "chains/1", "wins/star/115/1", "chains/2"]
  for code in codes {
    fresh = open_tab("/#{code}")
    expect fresh.is_visible("Window 2") and links_used(fresh) == 139
    expect status(fresh) == no_window and chooser(fresh).shared.is_empty()

    expect all_saved(fresh, codes, counts) == before
    fresh.close()
  }
}

test "the notice of a bad address stays until a sketch or another window, and hides no other notice" {
  tab = open_tab("/#{harbor_code}")
  if each(true, false) { go_to_workshop(tab) }
  tab.visit("/#A")
  tab.press("escape")
  wait(1m)
  expect status(tab) == no_window
  go_to(tab, "1. Opening Night")
  expect status(tab) != no_window
  tab.visit("/#A")
  sketch(tab, around_two)
  expect status(tab) != no_window

  store_as_older_page(tab, "progress", "nonsense")
  expect status(open_tab("/#A"))
    == "{no_window} Your saved progress couldn't be read, so the shop starts afresh."
}

test "an address opens whatever has happened to storage" {
  tab = open_blank_tab()
  is_full = each(true, false)
  if is_full { tab.set_storage_full(true) } else { store_as_older_page(tab, "shared", "nonsense") }
  tab.visit("/#{harbor_code}")
  expect axles(tab).size == 5 and chooser(tab).shared == [(harbor_name, "Not done yet")]
  expect status(tab).starts_with(if is_full { "Press on the wall" } else { "Your list of shared" })
}

test "a window that's still open when an older page's list is lost is listed again once it's played" {
  tab = open_blank_tab()
  store_as_older_page(tab, "shared", "nonsense")
  tab.store(:local, "detour", `{"place":{"shared":"` + harbor_code + `"}}`)
  tab.visit("/")
  win(tab, side_dip)
  expect chooser(tab).shared == [(harbor_name, "Done in 174 links")]
}

test "a saved code that doesn't work opens nothing" {
  tab = open_blank_tab()
  store_as_older_page(tab, "shared", `{"codes":["A"]}`)
  tab.store(:local, "detour", `{"place":{"shared":"A"}}`)
  tab.visit("/")
  tab.click("Windows")
  tab.click(css(".shared button"))
  expect tab.is_visible("Window 1") and status(tab) == no_window
}

test "two tabs on shared windows keep each other's chains, and follow the same window's" {
  set_time_limit(2m)
  (first, second) = (open_tab("/#{harbor_code}"), open_tab("/#{waist_code}"))
  sketch(first, top_dip)
  sketch(second, short_pinch)
  second.visit("/#{harbor_code}")
  expect links_used(second) == 151
  sketch(second, side_dip)
  expect links_used(first) == 174 and first.is_disabled("Undo")
  first.visit("/#{waist_code}")
  expect links_used(first) == 71
}
