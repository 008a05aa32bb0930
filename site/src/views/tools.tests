import test_tabs { BrowserTab, open_tab, role, wait }
import ../player { axles, build, enter, gauge, go_to_workshop, move_to, share, status, won_harbor }
import ../rules/address { window_at }
import ../rules/cases { harbor }

with test_tabs

fn new_bench() -> BrowserTab {
  tab = open_tab("/")
  go_to_workshop(tab)
  tab
}

const too_near_crank =
  "That would put the crank and the teapot too close. Rims have to stay 60 apart."

test "an edit that breaks a limit changes nothing, and the page says why" {
  set_time_limit(2m)
  tab = new_bench()
  expect tab.is_disabled("Share") and tab.is_visible("To share it, add a toy, and win it in Try.")
  move_to(tab, 88, 350)
  move_to(tab, 87, 350)
  expect status(tab) == "That would put the crank too near the edge. A rim has to stay 30 from it."
  expect axles(tab) == ["88 350"] and tab.value("X") == "88"
  tab.click("Remove")
  expect status(tab) == "There's always one crank. It can only be moved."
  expect tab.is_disabled("Teeth")

  tab.click("Add the teapot")
  tab.type("Teeth", "30 teeth")
  move_to(tab, 292, 350)
  move_to(tab, 291, 350)
  expect status(tab) == too_near_crank and axles(tab) == ["88 350", "292 350"]
  tab.type("Teeth", "29 teeth")
  move_to(tab, 291, 350)
  expect status(tab) != too_near_crank and tab.value("X") == "291"
  tab.type("Teeth", "30 teeth")
  expect status(tab) == too_near_crank and tab.value("Teeth") == "29"

  tab.click("Add the teapot")
  expect status(tab) == "The teapot is already on the wall, and there's only one."
  for _ in 0..7 { tab.click("Add an idler") }
  expect status(tab) == "A wall can have 6 idlers at most."

  built = axles(tab)
  expect built.size == 8 and built[..2] == ["88 350", "291 350"]
  tab.reload()
  tab.type("Sprocket", "Teapot")
  expect axles(tab) == built and tab.value("Teeth") == "29"
}

test "what's typed for a name, a supply or a place has to keep the limits too" {
  tab = new_bench()
  for name in ["", "  ", "x".repeat(31)] {
    enter(tab, "Name", name)
    expect status(tab) == "A name needs 1 to 30 characters, and can't be blank."
    expect tab.value("Name") == "My Window"
  }

  for supply in ["", "0", "1000", "1.5", "many"] {
    enter(tab, "Supply of links", supply)
    expect status(tab) == "The supply has to be from 1 to 999 links."
    expect tab.value("Supply of links") == "300"
  }

  enter(tab, "X", "300.5")
  expect status(tab) == "An axle's X and Y have to be whole numbers."
  expect axles(tab) == ["200 350"] and tab.is_disabled("Undo")
}

test "a picture in the tray is named when the pointer rests on it" {
  tab = new_bench()
  tab.hover("Add the owl")
  wait(1s)
  expect tab.texts(role(:tooltip)) == ["Add the owl"]
}

test "Undo takes back each edit in turn" {
  tab = new_bench()
  build(tab, harbor[..2])
  enter(tab, "Name", "Quay")
  enter(tab, "Supply of links", "999")
  tab.click("Remove")
  expect axles(tab).size == 1 and gauge(tab) == "0 of 999 links, 999 spare"
  tab.click("Undo")
  expect axles(tab) == ["200 350", "900 170"]
  tab.click("Undo")
  expect tab.value("Supply of links") == "300" and tab.value("Name") == "Quay"
  for _ in 0..4 { tab.press("ctrl+z") }
  expect axles(tab) == ["200 350"] and tab.is_visible("My Window") and tab.is_disabled("Undo")
}

test "a supply may have spaces around it, and a name is shared just as it was typed" {
  set_time_limit(2m)
  tab = won_harbor()
  tab.click("Build")
  enter(tab, "Supply of links", " 200 ")
  expect gauge(tab) == "151 of 200 links, 49 spare"

  // The second is the braille blank.
  for name in [" Quay ", "\u{2800}"] {
    enter(tab, "Name", name)
    expect window_at(share(tab)[2..])?.name == name
  }
}
