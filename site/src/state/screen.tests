import test_tabs { css, open_tab }
import ../player { sketch, toys, turn_crank }

test "on a phone the wall stands on end, and a sketch catches what it's seen to" with test_tabs {
  tab = open_tab("/")
  tab.resize(360, 780)
  expect tab.attribute(css("#wall"), "viewBox") == "0 0 700 1120"
  expect tab.bounding_box(css("[data-toy=drummer]")).x > 200.0
  sketch(tab, [(30, 60), (360, 60), (360, 1080), (30, 1080)])
  turn_crank(tab)
  expect toys(tab) == ["Drummer isn't on the chain", "Teapot pours the tea"]
  expect not tab.overflows_horizontally(css("html"))
}
