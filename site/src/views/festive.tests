import test_tabs { css, open_tab }
import ../player { go_to_number, sketch, store_chain, store_win, turn_crank, win }
import ../rules/cases { border, harbor_named, side_dip, top_dip }
import ../rules/displays { high_street }
import ../rules/wins { Score }

with test_tabs

test "at 1366 by 768, the crowd's hats don't reach the buttons" {
  tab = open_tab("/")
  tab.set_reduced_motion(true)
  tab.resize(1366, 768)
  sketch(tab, border)
  turn_crank(tab)
  crowd = tab.bounding_boxes(css(".crowd svg"))
  for button in tab.bounding_boxes(css(".sill button")) {
    expect not crowd.any(onlooker => onlooker.overlaps(button))
  }

  // Nor does it make the page scroll.
  expect tab.bounding_box(css(".shop")).height == 768.0
}

// The twelfth window has the longest ticket. Every control and word is in one of these boxes.
test "no crowd covers a control or any text, at any size of page" {
  set_time_limit(2m)
  (window, done, onlookers) = each((1, 1, 4), (12, 12, 15))
  tab = open_tab("/")
  tab.set_reduced_motion(true)
  for number in 1..=done {
    store_win(tab, number, Score { links: 999, has_star: false })
  }

  store_chain(tab, window, high_street[window - 1].shopkeepers_chain())
  go_to_number(tab, window)
  tab.set_frame_rate(10)
  turn_crank(tab)
  tab.click("Stop the crank")
  for width in [1366, 320, 600, 844, 1024, 2560] {
    for height in [768, 320, 600, 1400] {
      tab.resize(width, height)
      crowd = tab.bounding_boxes(css(".crowd svg"))
      expect crowd.size == onlookers and crowd.all(onlooker => onlooker.height >= 10.0)
      for box in tab.bounding_boxes(css(".fascia, #wall, .sill, .job, .toys, .verdict, .copy")) {
        expect not crowd.any(onlooker => onlooker.overlaps(box))
      }
    }
  }
}

test "each window that's done adds one onlooker, and the bench adds none" {
  set_time_limit(2m)
  onlookers = css(".crowd svg")
  tab = open_tab("/")
  win(tab, border)
  expect tab.count(onlookers) == 4
  tab.visit("/#{harbor_named("Harbor")}")
  for places in [side_dip, top_dip] {
    win(tab, places)
    expect tab.count(onlookers) == 5
  }

  tab.click("Copy to the workshop")
  tab.click("Try")
  win(tab, top_dip)
  expect tab.count(onlookers) == 5
  tab.click("Clear")
  expect tab.count(onlookers) == 0
}
