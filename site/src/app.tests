import test_tabs { css, open_tab }

with test_tabs

test "the first window has a crank and two toys, all marked clockwise" {
  tab = open_tab("/")
  expect tab.count(css(".wheel")) == 3 and tab.count(css(".handle")) == 1
  expect tab.count(css(".band.clockwise")) == 3
  expect tab.count(css("[data-toy=drummer]")) == 1 and tab.count(css("[data-toy=teapot]")) == 1
}
