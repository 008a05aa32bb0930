import test_tabs { BrowserTab, css, open_blank_tab, open_tab, wait }
import ../player { chooser, go_to, links_used, sketch, status, store_as_older_page }
import ../rules/cases { as_json, border, figure_of_eight }

with test_tabs

const invitation = "Press on the wall, and drag to sketch a loop."
const left_off = "The chain saved here no longer fits, so it was left off."
const afresh = "Your saved progress couldn't be read, so the shop starts afresh."

// An older page's progress, with a star for the first window, and a chain there that's refused.
const crossed_chain =
  `{"sketches":[[1,` + as_json(figure_of_eight) + `]],"scores":[[1,{"links":115,"has_star":true}]]}`

fn open_after_older_page(progress: Str) -> BrowserTab {
  tab = open_blank_tab()
  store_as_older_page(tab, "progress", progress)
  tab.visit("/")
  tab
}

test "a saved chain that crosses itself is said to be left off, and a cleared one isn't" {
  tab = open_after_older_page(crossed_chain)
  expect status(tab) == left_off and links_used(tab) == 0
  go_to(tab, "2. Contrary Teapot")
  go_to(tab, "1. Opening Night")
  expect status(tab) == left_off

  sketch(tab, border)
  tab.click("Clear")
  tab.reload()
  expect status(tab) == invitation
  expect chooser(tab).high_street[0] == "★ Done in 115 links"
}

test "an older page's progress that can't be read is reported, and set aside at the next save" {
  tab = open_after_older_page("nonsense")
  expect status(tab) == afresh and tab.is_visible("Opening Night")
  sketch(tab, border)
  tab.reload()
  expect links_used(tab) == 115
  expect status(tab) == "The chain is on. Turn the crank, and watch the toys."
  expect tab.stored(:local, "progress.unread") == "nonsense"
}

test "a first visit has no notice" { expect status(open_tab("/")) == invitation }

test "a notice stays until a sketch is started, or another window is opened" {
  set_time_limit(2m)
  (progress, notice) = each((crossed_chain, left_off), ("nonsense", afresh))
  tab = open_after_older_page(progress)
  tab.click("Hint")
  tab.press("escape")
  go_to(tab, "1. Opening Night")
  go_to(open_tab("/"), "3. Get a Grip")
  wait(1m)
  expect status(tab) == notice

  if each(true, false) {
    tab.press_in(css("#wall"), "space")
    tab.press("escape")
  } else {
    go_to(tab, "2. Contrary Teapot")
  }

  go_to(open_tab("/"), "4. Short Measure")
  expect status(tab) == invitation
}

test "a notice goes when Best fits a chain" {
  tab = open_after_older_page(
    crossed_chain.replace(`"scores"`, `"best_sketches":[[1,` + as_json(border) + `]],"scores"`)
  )
  expect status(tab) == left_off
  tab.click("Best")
  expect links_used(tab) == 115
  tab.click("Undo")
  expect status(tab) == invitation
}

test "a tab that's open says so too, when another saves a chain that doesn't fit" {
  tab = open_tab("/")
  if each(true, false) { sketch(tab, border) }
  tab.store_file("chains/1", `{"points":[{"x":0,"y":0}]}`.bytes)
  expect status(tab) == left_off and links_used(tab) == 0
}

test "a tab that's open doesn't start afresh when an older page's text goes bad" {
  tab = open_after_older_page(crossed_chain)
  sketch(tab, border)
  store_as_older_page(tab, "progress", "nonsense")
  expect status(tab) == "The chain is on. Turn the crank, and watch the toys."
  tab.click("Clear")
  tab.reload()
  expect chooser(tab).high_street[0] == "★ Done in 115 links"
}

test "each window that has lost its chain says so, even straight after another" {
  tab = open_after_older_page(`{"sketches":[[1,[{"x":0,"y":0}]],[2,[{"x":0,"y":0}]]]}`)
  go_to(tab, "2. Contrary Teapot")
  expect status(tab) == left_off
}

test "a notice goes, and doesn't come back, when nothing can be saved" {
  tab = open_after_older_page(each(crossed_chain, "nonsense"))
  tab.set_storage_full(true)
  sketch(tab, border)
  tab.click("Undo")
  expect status(tab) == invitation
}
