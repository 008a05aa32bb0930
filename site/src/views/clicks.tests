// Taking what's been typed can move the controls, and mustn't cost the click that caused it.
import test_tabs { css, open_tab }
import ../player { open_bench, win }
import ../rules/cases { harbor, top_dip }

with test_tabs

const long_name = "The Harbor on a Sunday Morning"

test "one click on Share or Try takes the name that's been typed, and works" {
  set_time_limit(2m)
  tab = open_bench(harbor)
  win(tab, top_dip)
  tab.click("Build")
  for name in [long_name, "Quay"] {
    tab.type("Name", name)
    tab.click("Share")
    code = tab.value("Address").cut('#').1 else panic("it has a code")
    expect open_tab("/#{code}", browser: "friend").texts(css(".job h2")) == [name]
    tab.click("Close")
  }

  tab.type("Name", long_name)
  tab.click("Try")
  expect tab.is_enabled("Turn the crank") and tab.texts(css(".job h2")) == [long_name]
}
