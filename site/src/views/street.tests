import test_tabs { BrowserTab, css, open_tab }
import ../player { chooser, gauge, go_to_number, store_chain, store_win, turn_crank, win }
import ../rules/address { code_for }
import ../rules/back_streets { display_for }
import ../rules/cases { chain_on, harbor, harbor_code, harbor_name, top_dip }
import ../rules/drive { Puzzle }
import ../rules/helpers { moved }

with test_tabs

const win_13: List<(Int, Int)> = [
  (779, 446), (731, 478), (679, 452), (481, 149), (419, 113), (352, 142), (142, 394), (124, 444),
  (141, 494), (250, 635), (275, 646), (298, 632), (437, 397), (487, 362), (547, 376), (875, 630),
  (957, 638), (999, 568), (994, 127), (971, 99), (939, 115),
]

const win_14: List<(Int, Int)> = [
  (958, 353), (1004, 425), (928, 463), (556, 317), (501, 317), (461, 355), (340, 618), (311, 634),
  (286, 612), (191, 173), (204, 114), (258, 86), (944, 62), (1024, 147), (928, 214), (772, 174),
  (680, 231), (742, 320),
]

test "back streets are listed in number order as they're won, and choosing one opens it" {
  set_time_limit(2m)
  tab = open_tab("/")
  tab.click("Windows")
  expect tab.count(css(".back-streets")) == 0
  tab.click("Close")
  for (number, places) in [(14, win_14), (13, win_13)] {
    go_to_number(tab, number)
    win(tab, places)
  }

  expect chooser(tab).back_streets
    == [("13. Baker's Alley", "★ Done in 177 links"), ("14. Tinker's Passage", "Done in 179 links")]

  tab.click("Windows")
  tab.click(css(".back-streets b", text: "14. Tinker's Passage"))
  expect gauge(tab) == "179 of 179 links, 0 spare"
  tab.click("Windows")
  tab.click(css(".back-streets b", text: "13. Baker's Alley"))
  expect tab.is_visible("Baker's Alley") and gauge(tab) == "177 of 189 links, 12 spare"
}

fn win_as_the_shopkeeper(tab: BrowserTab, number: Number) {
  store_chain(tab, number, display_for(number).shopkeepers_chain())
  go_to_number(tab, number)
  turn_crank(tab)
}

test "the next window after the high street is a back street, and there's none after 999" {
  set_time_limit(2m)
  tab = open_tab("/")
  win_as_the_shopkeeper(tab, 12)
  tab.click("Next window")
  expect tab.is_visible("Window 13")
  tab.click("Windows")
  expect tab.value(css("dialog input")) == "14"
  tab.click("Close")

  win_as_the_shopkeeper(tab, 999)
  expect tab.is_visible("★ It works!") and not tab.is_visible("Next window")
  tab.click("Windows")
  expect tab.value(css("dialog input")) == "" and tab.is_disabled("Go")
}

test "with all 987 done, Close and Go are in sight at both ends of the list" {
  set_time_limit(4m)
  tab = open_tab("/")
  for number in 13..=999 {
    store_win(tab, number, Score { links: 200, has_star: false })
  }

  for (width, height) in [(320, 568), (667, 375), (1366, 768)] {
    tab.resize(width, height)
    tab.click("Windows")
    expect tab.count(css(".back-streets li")) == 987
    for end in [css(".tile:first-child"), css(".back-streets li:last-child button")] {
      tab.focus(end)
      for control in [tab.bounding_box("Close"), tab.bounding_box("Go")] {
        expect control.y >= 0.0 and control.y + control.height <= F64(height)
        expect not control.overlaps(tab.bounding_box(end))
      }
    }

    expect not tab.overflows_horizontally(css("dialog"))
    tab.click("Close")
  }
}

// Where each axle is in the picture of a shared window, as in "200 350".
fn pictured(tab: BrowserTab, row: Int) -> List<Text> {
  circle = ".shared li:nth-child({row}) .plan circle"
  List.filled_by(tab.count(css(circle)), i => {
    ["cx", "cy"].filter_map(it => tab.attribute(css("{circle}:nth-of-type({i + 1})"), it)).join(" ")
  })
}

test "shared windows of the same name each have a picture of their own wall" {
  nudged = moved(harbor, 1, 860, 170)
  other = code_for(harbor_name, Puzzle { wall: nudged, links: 180 }, chain_on(nudged, top_dip))
  tab = open_tab("/#{harbor_code}")
  tab.visit("/#{other}")
  expect chooser(tab).shared.map(row => row.0) == [harbor_name, harbor_name]
  tab.click("Windows")
  expect pictured(tab, 1) == ["200 350", "900 170", "900 530", "560 350", "400 110"]
  expect pictured(tab, 2) == ["200 350", "860 170", "900 530", "560 350", "400 110"]
}
