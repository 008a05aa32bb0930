// The questions that are asked before a builder's work is discarded.
import random
import test_tabs { BrowserTab, css, open_blank_tab, open_tab, wait }
import ../player {
  axles, drag_through, enter, gauge, go_ahead, go_to, go_to_workshop, links_used, move, move_to,
  open_bench, saved_bench, sketch, status, store_bench, turn_crank, win, won_harbor,
}
import ../rules/bench { Bench }
import ../rules/cases { border, harbor, harbor_code, harbor_named, side_dip, top_dip }
import ../rules/sprocket { Toy }

with test_tabs

fn question(tab: BrowserTab) -> Text { tab.texts(css("dialog")).join("") }

fn has_best(tab: BrowserTab, links: Int) -> Bool {
  tab.texts(css("#share-note")) == ["Your best chain has {links} links, so it's ready to share."]
}

// The bench is left in Build.
fn won_since_a_move(first: [(Int, Int)], second: [(Int, Int)]) -> BrowserTab {
  tab = open_bench(harbor)
  win(tab, first)
  move(tab, "Idler 1", 400, 100)
  tab.click("Try")
  win(tab, second)
  tab.click("Build")
  tab
}

test "Undo asks before it discards a best chain that was won since the edit" {
  set_time_limit(2m)
  tab = won_since_a_move(side_dip, top_dip)
  tab.click("Undo")
  expect question(tab).contains("152 links") and tab.is_focused("Cancel")
  tab.click("Cancel")
  expect axles(tab)[4] == "400 100" and has_best(tab, 152) and tab.is_enabled("Undo")
  tab.click("Undo")
  go_ahead(tab)
  expect axles(tab)[4] == "400 110" and has_best(tab, 174) and links_used(tab) == 174
}

test "Undo asks about a win even if the best chain that it would bring back is shorter" {
  set_time_limit(2m)
  tab = won_harbor()
  tab.click("Build")
  tab.type("Sprocket", "Idler 1")
  tab.click("Remove")
  tab.click("Try")
  win(tab, side_dip)
  expect links_used(tab) == 170
  tab.click("Build")
  tab.click("Undo")
  expect question(tab).contains("170 links")
  go_ahead(tab)
  expect axles(tab)[4] == "400 110" and links_used(tab) == 151 and has_best(tab, 151)
}

test "Undo of a new name keeps a win without asking, and Undo of the move before it asks" {
  set_time_limit(2m)
  tab = open_bench(harbor)
  sketch(tab, top_dip)
  move(tab, "Whale", 600, 350)
  tab.click("Try")
  win(tab, top_dip)
  tab.click("Build")
  enter(tab, "Name", "Quay")
  tab.click("Undo")
  expect question(tab) == "" and tab.value("Name") == "Harbor" and has_best(tab, 150)
  tab.click("Undo")
  expect question(tab).contains("150 links")
  go_ahead(tab)
  expect links_used(tab) == 151 and tab.is_disabled("Share")
}

test "Undo doesn't ask about a best chain that was only carried along, or a longer win" {
  set_time_limit(2m)
  tab = won_since_a_move(top_dip, side_dip)
  expect has_best(tab, 152)
  tab.click("Undo")
  expect question(tab) == "" and has_best(tab, 151) and links_used(tab) == 151
}

test "Undo's question closes if another tab changes the bench, and not for other play" {
  set_time_limit(2m)
  tab = won_since_a_move(side_dip, top_dip)
  other = open_tab("/")
  tab.click("Undo")
  other.click("Try")
  turn_crank(other)
  go_to(other, "1. Opening Night")
  win(other, border)
  expect question(tab).contains("152 links")
  go_to_workshop(other)
  other.click("Clear")
  expect question(tab) == "" and axles(tab)[4] == "400 100" and has_best(tab, 152)
}

test "Undo's question lets go of a sprocket that's being carried" {
  set_time_limit(2m)
  tab = won_since_a_move(side_dip, top_dip)
  drag_through(tab, [(900, 530), (940, 530)])
  tab.press("ctrl+z")
  tab.pointer_up()
  wait(1s)
  expect question(tab).contains("152 links") and axles(tab)[2] == "900 530"
}

test "a copy asks before it replaces a built wall, and Undo gives that back without asking" {
  tab = open_bench(harbor)
  go_to(tab, "3. Get a Grip")
  tab.double_click("Copy to the workshop")
  expect question(tab).contains("Harbor") and tab.is_focused("Cancel")
  tab.press("escape")
  expect question(tab) == "" and tab.is_visible("Window 3")
  go_to_workshop(tab)
  expect tab.is_visible("Harbor") and axles(tab).size == 5

  go_to(tab, "3. Get a Grip")
  tab.click("Copy to the workshop")
  go_ahead(tab)
  expect tab.value("Name") == "Get a Grip" and gauge(tab) == "0 of 140 links, 140 spare"
  tab.click("Undo")
  expect question(tab) == "" and tab.value("Name") == "Harbor" and axles(tab).size == 5
}

test "a copy of the bench's own wall asks and costs both chains, and Undo gives them back" {
  set_time_limit(2m)
  tab = won_harbor()
  tab.visit("/#{harbor_named("Harbor")}")
  tab.click("Copy to the workshop")
  expect question(tab).contains("Harbor")
  go_ahead(tab)
  expect links_used(tab) == 0 and tab.is_disabled("Share")
  expect status(tab) == "That took the chain off and forgot the best one. Undo brings them back."
  tab.click("Undo")
  expect question(tab) == "" and links_used(tab) == 151 and has_best(tab, 151)
}

test "on a first visit, a copy doesn't ask" {
  tab = open_tab("/")
  tab.click("Copy to the workshop")
  expect question(tab) == "" and tab.value("Name") == "Opening Night"
}

test "a copy's question closes if another tab changes the bench, or an address is opened" {
  tab = open_bench(harbor)
  other = open_tab("/")
  other.click("Build")
  go_to(tab, "3. Get a Grip")
  tab.click("Copy to the workshop")
  expect question(tab).contains("Harbor")
  if each(true, false) { enter(other, "Name", "Quay") } else { tab.visit("/#{harbor_code}") }
  expect question(tab) == "" and tab.is_visible("Copy to the workshop")
  expect gauge(other) == "0 of 300 links, 300 spare"
}

test "both questions fit a phone, and can be answered by touch or by keyboard" {
  set_time_limit(2m)
  (width, height, by_touch) = each((320, 568, true), (667, 375, false))
  open_bench(harbor).close()
  tab = open_blank_tab()
  tab.add_touch_screen()
  tab.visit("/")
  move(tab, "Idler 1", 400, 100)
  enter(tab, "Name", "W".repeat(30))
  move_to(tab, 400, 110)
  tab.click("Try")
  win(tab, top_dip)
  tab.click("Build")
  tab.resize(width, height)
  for button in ["Undo", "Copy to the workshop"] {
    before = saved_bench(tab)
    for goes_ahead in [false, true] {
      if by_touch { tab.tap(button) } else { tab.press_in(button, "enter") }
      box = tab.bounding_box(css("dialog"))
      expect box.x >= 0.0 and box.x + box.width <= F64(width)
      expect box.y >= 0.0 and box.y + box.height <= F64(height)
      expect not tab.overflows_horizontally(css("dialog")) and tab.is_focused("Cancel")
      if by_touch {
        tab.tap(if goes_ahead { css("dialog .danger") } else { "Cancel" })
      } else {
        if goes_ahead { tab.press("tab") }
        tab.press("enter")
      }

      expect question(tab) == "" and (saved_bench(tab) != before) == goes_ahead
    }

    go_to(tab, "3. Get a Grip")
  }
}

type Play = move | change_teeth | rename | win_long | win_short | undo | undo_and_cancel

// A best chain is known by its sketch, and by how many edits could be undone when it won.
data Best { is_short: Bool, edits: Int }
data Made { changed_wall: Bool, best_before: Best? }

test "whatever is built and won, Undo asks just when it would discard a best chain won since" {
  set_time_limit(3m)
  var rng = random.new(each(0..3)), best: Best? = none, made = List<Made>(), questions = 0
  tab = open_bench(harbor)
  tab.click("Build")
  tab.type("Sprocket", "Idler 1")
  plays = List.filled_by(14, _ => Play.all[rng.below(Play.all.size)])
  for i, play in [Play.move, :win_long] + plays + List.filled(8, Play.undo) {
    match play {
      :move | :change_teeth | :rename => {
        made.push(Made { changed_wall: play != :rename, best_before: best })
        if play == :move { move_to(tab, 401 + i, 110) }
        if play == :rename { enter(tab, "Name", "Pier {i}") }
        if play == :change_teeth {
          tab.type("Teeth", if tab.value("Teeth") == "10" { "11 teeth" } else { "10 teeth" })
          best = none
        }
      }
      :win_long | :win_short => {
        is_short = play == :win_short
        tab.click("Try")
        win(tab, if is_short { top_dip } else { side_dip })
        tab.click("Build")
        if best is none or (is_short and best?.is_short == false) {
          best = Best { is_short, edits: made.size }
        }
      }
      :undo | :undo_and_cancel => {
        last = copy (made.last() else continue)
        (note, before) = (tab.texts(css("#share-note"))[0], saved_bench(tab))
        tab.press_in(css("#wall"), "ctrl+z")
        asks = last.changed_wall and (best?.edits else 0) >= made.size
        expect (question(tab) != "") == asks
        if asks {
          questions += 1
          expect question(tab).contains("{note.words().list()[4]} links")
          if play == :undo { go_ahead(tab) } else { tab.press("escape") }
        }

        is_undone = play == :undo or not asks
        expect (saved_bench(tab) != before) == is_undone
        if is_undone {
          _ = made.pop()
          if last.changed_wall { best = last.best_before }
          if edit best is some(it) { it.edits = min(it.edits, made.size) }
        }
      }
    }

    expect tab.is_enabled("Share") == (best is not none)
  }

  expect questions > 0
}

test "a copy of any window asks just when the bench has more than its crank" {
  set_time_limit(2m)
  added = List.filled_by(each(0..=2), _ => each(false, true))
  (is_renamed, is_shared) = (each(false, true), each(false, true))
  var bench = Bench()
  _ = bench.apply(:move(bench.puzzle.wall[0], 300, 300))
  if is_renamed { _ = bench.apply(:rename("Quay")) }
  for i, is_toy in added {
    _ = bench.apply(:add(if is_toy { :toy(Toy.all[i], :clockwise) } else { :idler }))
  }

  tab = open_tab(if is_shared { "/#{harbor_code}" } else { "/" })
  store_bench(tab, bench)
  (before, window) = (saved_bench(tab), tab.texts(css(".job hgroup > *")))
  tab.click("Copy to the workshop")
  expect (question(tab) == "") == added.is_empty()
  if not added.is_empty() {
    expect question(tab).contains(bench.name)
    tab.click("Cancel")
    expect saved_bench(tab) == before and tab.texts(css(".job hgroup > *")) == window
    tab.click("Copy to the workshop")
    go_ahead(tab)
  }

  expect tab.texts(css(".job hgroup > *")) == ["Workshop", window[1]]
}
