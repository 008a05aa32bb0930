// Taking what's been typed can move the controls, and mustn't cost the click that caused it.
import test_tabs { BrowserTab, css, open_blank_tab, open_tab }
import ../player { axles, bench_with, enter, go_to_workshop, move_to, open_bench, store_bench, win }
import ../rules/cases { chain_on, harbor, side_dip, top_dip }

with test_tabs

const long_name = "The Harbor on a Sunday Morning"

test "one click on Share or Try takes the name that's been typed, and works" {
  set_time_limit(2m)
  tab = open_bench(harbor)
  win(tab, top_dip)
  tab.click("Build")
  for name in [long_name, "Quay"] {
    tab.type("Name", name)
    tab.click("Share")
    code = tab.value("Address").cut('#').1 else panic("it has a code")
    expect open_tab("/#{code}", browser: "friend").texts(css(".job h2")) == [name]
    tab.click("Close")
  }

  tab.type("Name", long_name)
  tab.click("Try")
  expect tab.is_enabled("Turn the crank") and tab.texts(css(".job h2")) == [long_name]
}

// The move costs the chain that's on, so there's a notice for the next edit to take away.
fn building(browser: Str, width: Int, height: Int) -> BrowserTab {
  var bench = bench_with(harbor)
  bench.keep_sketch(chain_on(harbor, side_dip).track.outline())
  bench.record(copy bench.puzzle, chain_on(harbor, top_dip))
  tab = open_blank_tab(browser: browser)
  tab.resize(width, height)
  tab.visit("/")
  store_bench(tab, bench)
  tab.set_frame_rate(10)
  go_to_workshop(tab)
  tab.type("Sprocket", "Whale")
  move_to(tab, 560, 170)

  // Asking about the layout also keeps the test out of the simulated browser, where nothing moves.
  expect not tab.overflows_horizontally(css("html"))
  tab
}

test "any control does the same straight after typing as it does after Enter" {
  set_time_limit(3m)
  (width, height, by_touch) =
    each((1024, 768, false), (1920, 1080, false), (1024, 768, true), (360, 640, true))
  (typing, entering) = (building("typing", width, height), building("entering", width, height))
  for control in ["Share", "Try", "Windows", "Help", "Move", "Undo", "Add an idler", "Remove"] {
    for (field, text) in [("Name", long_name), ("Name", "Quay"), ("Supply of links", "0")] {
      screens = [typing, entering].map(tab => {
        tab.type(field, text)
        if tab == entering { tab.press("enter") }
        if by_touch { tab.tap(control) } else { tab.click(control) }
        screen = tab.screen().replace("browser-2.", "")
        tab.press("escape")
        tab.click("Build")
        screen
      })

      expect screens[0] == screens[1]
    }
  }
}

test "a press on the wall takes the name too, and the wall stays under it until it's let go" {
  tab = building("tab", 360, 1400)
  tab.type("Name", long_name)
  before = tab.bounding_box(css("#wall"))

  // This is the hen, on a wall that stands on end.
  tab.point_at(css("#wall"), 170.0, 900.0)
  tab.pointer_down()
  expect tab.bounding_box(css("#wall")) == before
  tab.point_at(css("#wall"), 170.0, 940.0)
  tab.pointer_up()
  expect axles(tab)[2] == "940 530" and tab.is_visible(long_name) and tab.is_focused(css("#wall"))
  tab.click("Undo")
  expect axles(tab)[2] == "900 530" and tab.is_visible(long_name)
}

test "a click on Share that takes too small a supply shows no address, then or later" {
  tab = building("tab", 1280, 800)
  tab.type("Supply of links", "100")
  tab.click("Share")
  expect tab.is_disabled("Share") and tab.count(css("dialog")) == 0
  enter(tab, "Supply of links", "300")
  expect tab.is_enabled("Share") and tab.count(css("dialog")) == 0
}
