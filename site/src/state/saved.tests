import json
import test_tabs { css, open_tab }
import ../player { axles, enter, go_to_workshop, open_bench, status }
import ../rules/cases { harbor }

with test_tabs

const left_out = "Some of what's saved couldn't be read, so it's left out."

test "an older page's bench is kept even if that page's text goes, and never undoes an edit" {
  tab = open_bench(harbor)
  text = tab.stored(:local, "bench")
  tab.store(:local, "bench", each(none, some(json.encode(Bench()))))
  tab.reload()
  expect axles(tab).size == 5
  tab.click("Build")
  enter(tab, "Name", "Quay")
  tab.store(:local, "bench", text)
  tab.reload()
  expect tab.value("Name") == "Quay" and tab.stored(:local, "bench") == text
}

test "a saved bench that can't be read is reported, and set aside" {
  tab = open_tab("/")
  text = each("nonsense", `{"name":""}`)
  tab.store_file("bench/now", text.bytes)
  tab.reload()
  expect status(tab) == left_out
  go_to_workshop(tab)
  enter(tab, "Name", "Quay")
  tab.reload()
  expect status(tab) != left_out and tab.texts(css(".job h2")) == ["Quay"]
  expect tab.stored_file("unread/bench/now")?.text() == text
}
