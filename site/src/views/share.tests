import test_tabs { BrowserTab, css, open_blank_tab, open_tab, wait }
import ../player {
  axles, build, chooser, enter, gauge, go_to_workshop, links_used, share, sketch, status, stroke,
  toys, turn_crank, win,
}
import ../rules/cases {
  border, harbor, harbor_code, harbor_name, long_pinch, side_dip, top_dip, waist, waist_code,
}

with test_tabs

fn supply(tab: BrowserTab, links: Str) {
  tab.click("Build")
  enter(tab, "Supply of links", links)
}

test "Share is enabled just when the best chain fits the supply" {
  set_time_limit(3m)
  tab = open_tab("/")
  go_to_workshop(tab)
  build(tab, harbor)
  enter(tab, "Name", harbor_name)
  tab.click("Try")
  sketch(tab, border)
  turn_crank(tab)
  expect links_used(tab) == 129 and tab.texts(css(".fault")) == ["no chain"]
  sketch(tab, side_dip)
  expect links_used(tab) == 174 and tab.is_disabled("Share")
  expect tab.is_visible("To share it, win it in Try.")
  turn_crank(tab)
  expect tab.is_enabled("Share")
  win(tab, top_dip)
  win(tab, side_dip)
  tab.click("Best")
  expect links_used(tab) == 151

  supply(tab, "150")
  expect tab.is_disabled("Share") and gauge(tab) == "151 of 150 links, 1 short"
  expect tab.is_visible("To share it, supply 151 links, or win it with fewer.")
  supply(tab, "151")
  expect tab.is_enabled("Share")
  supply(tab, "180")
  expect share(tab) == "/#{harbor_code}"
}

test "a change to the wall costs the address, Undo brings it back, and a friend keeps both" {
  set_time_limit(3m)
  friend = open_tab("/#{harbor_code}", browser: "friend")
  win(friend, top_dip)
  tab = open_tab("/#{harbor_code}")
  tab.click("Copy to the workshop")
  tab.click("Try")
  win(tab, top_dip)
  tab.click("Build")
  tab.type("Sprocket", "Idler 1")
  tab.click("Remove")
  expect links_used(tab) == 0 and tab.is_disabled("Share")
  tab.click("Try")
  expect tab.is_disabled("Best")
  tab.click("Build")
  tab.click("Undo")
  expect axles(tab).size == 5 and links_used(tab) == 151
  expect share(tab) == "/#{harbor_code}"

  tab.type("Sprocket", "Idler 1")
  tab.click("Remove")
  tab.click("Try")
  sketch(tab, top_dip)
  turn_crank(tab)
  expect links_used(tab) == 134 and toys(tab)[2] == "Whale skips, on 5 of 6 teeth"
  win(tab, side_dip)
  expect links_used(tab) == 170

  friend.visit(share(tab))
  friend.visit("/#{harbor_code}")
  expect axles(friend).size == 5
  expect chooser(friend).shared
    == [(harbor_name, "★ Done in 151 links"), (harbor_name, "Not done yet")]
  friend.click("Windows")
  friend.click(css(".shared li:last-child button"))
  win(friend, side_dip)
  expect axles(friend).size == 4 and links_used(friend) == 170
  expect friend.is_visible("That's as short as the shopkeeper's own chain.")
}

test "a chain that meets a toy twice is shared, until another tab changes the wall" {
  set_time_limit(2m)
  tab = open_tab("/")
  go_to_workshop(tab)
  build(tab, waist)
  enter(tab, "Name", "Waist")
  tab.click("Try")
  win(tab, long_pinch)
  expect links_used(tab) == 82 and tab.texts(css(".tooth-count"))[1] == "6"
  expect share(tab) == "/#{waist_code}"

  tab.click("Share")
  other = open_tab("/")
  other.click("Build")
  other.click("Add the hen")
  expect tab.count(css("dialog")) == 0
  other.click("Undo")
  expect tab.count(css("dialog")) == 0 and tab.is_enabled("Share")
}

test "on a phone, Harbor is built, won and shared by touch, with no sideways scrolling" {
  set_time_limit(3m)
  tab = open_blank_tab()
  tab.add_touch_screen()
  tab.resize(390, 700)
  tab.visit("/")
  tab.set_frame_rate(10)
  tab.tap("Windows")
  tab.tap("Workshop")
  for i, sprocket in harbor[1..] {
    tab.tap("Add {words.part(sprocket.role)}")
    tab.type("Teeth", "{sprocket.teeth} teeth")
    if sprocket.role is :toy(_, wants) { tab.type("Direction", wants.name) }
    from = (tab.value("X").to_int() else panic("no X"), tab.value("Y").to_int() else panic("no Y"))

    // It goes out and back, since a press that stays within 14 units is a tap.
    stroke(tab, [from, (from.0 + 40, from.1), (sprocket.x, sprocket.y)])
    expect axles(tab)[i + 1] == "{sprocket.x} {sprocket.y}"
  }

  enter(tab, "Name", "W".repeat(30))
  expect not tab.overflows_horizontally(css("html"))
  tab.tap("Try")
  stroke(tab, top_dip)
  wait(1s)
  tab.tap("Turn the crank")
  wait(2500ms)
  expect links_used(tab) == 151 and status(tab) == "Everything turns the right way!"
  button = tab.bounding_box("Share")
  expect button.y + button.height <= 700.0
    and not tab.bounding_box(css(".verdict")).overlaps(button)
  tab.tap("Share")
  expect not tab.overflows_horizontally(css("html, dialog"))
  tab.visit("/#{tab.value("Address").cut('#').1 else panic("it has a code")}")
  expect tab.is_visible("Shared window") and not tab.overflows_horizontally(css("html"))
  tab.tap("Windows")
  expect not tab.overflows_horizontally(css("dialog"))
}

test "Help explains the workshop" {
  tab = open_tab("/")
  tab.click("Help")
  expect tab.is_visible("The workshop")
  expect tab.has_text(css("dialog"), "Share gives an address to send to a friend")
  expect tab.has_text(css("dialog"), "the chain and the best one go along and pull tight again")
}

test "random clicks and keys never break the workshop" {
  set_time_limit(3m)
  tab = open_tab("/#{harbor_code}")
  tab.click("Copy to the workshop")
  tab.click("Try")
  win(tab, top_dip)
  tab.click("Build")
  tab.run_random_steps(60)
}
