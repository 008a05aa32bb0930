import test_tabs { css, open_tab }
import ../player { chooser, enter, go_to_workshop, status, store_win }
import ../rules/wins { Score }

with test_tabs

const left_out = "Some of what's saved couldn't be read, so it's left out."

test "a saved bench that can't be read is reported, and set aside" {
  tab = open_tab("/")
  text = each("nonsense", `{"name":""}`)
  tab.store_file("bench/now", text.bytes)
  tab.reload()
  expect status(tab) == left_out
  go_to_workshop(tab)
  enter(tab, "Name", "Quay")
  tab.reload()
  expect status(tab) != left_out and tab.texts(css(".job h2")) == ["Quay"]
  expect tab.stored_file("unread/bench/now")?.text() == text
}

test "a chain, win or shared window that can't be read is reported and set aside, and costs no other" {
  name = each("chains/1", "wins/done/99/1", "shared/A")
  tab = open_tab("/")
  store_win(tab, 1, Score { links: 115, has_star: true })
  tab.store_file(name, "nonsense".bytes)
  tab.reload()
  expect status(tab) == left_out and chooser(tab).high_street[0] == "★ Done in 115 links"
  expect tab.stored_file("unread/{name}")?.text() == "nonsense"
}
