import test_tabs { css, open_tab }
import ../player { sketch, turn_crank }
import ../rules/cases { border }

with test_tabs

test "on a phone, the card for a win comes into sight and covers no control" {
  set_time_limit(2m)
  (width, height) = each((390, 700), (320, 568), (412, 915))
  tab = open_tab("/")
  tab.resize(width, height)
  sketch(tab, border.map(((x, y)) => (700 - y, x)))
  turn_crank(tab)
  card = tab.bounding_box(css(".verdict"))
  expect card.y >= 0.0 and card.y + card.height <= F64(height)
  for button in ["Undo", "Best", "Clear", "Hint", "Stop the crank"] {
    expect tab.bounding_box(button).y >= 0.0 and not card.overlaps(tab.bounding_box(button))
  }

  for box in tab.bounding_boxes(css(".fascia, #wall, .sill, .job, .toys, .copy")) {
    expect not card.overlaps(box)
  }

  tab.click("Next window")
  expect tab.bounding_box(css(".fascia")).y == 0.0
}
