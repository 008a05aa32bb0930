import test_tabs { css, open_tab }
import ../player { around_all, sketch, turn_crank }

with test_tabs

test "at 1366 by 768, the crowd's hats don't reach the buttons" {
  tab = open_tab("/")
  tab.set_reduced_motion(true)
  tab.resize(1366, 768)
  sketch(tab, around_all)
  turn_crank(tab)
  crowd = tab.bounding_boxes(css(".crowd svg"))
  for button in tab.bounding_boxes(css(".sill button")) {
    expect not crowd.any(onlooker => onlooker.overlaps(button))
  }
}
