// What a player does, for the page tests.
import json
import test_tabs { BrowserTab, css, open_tab, wait }
import ./rules/bench { Bench }
import ./rules/cases { harbor, top_dip }
import ./rules/chain { Chain }
import ./rules/drive { Puzzle }
import ./rules/place { Number }
import ./rules/wins { Score, Win }
import ./rules/records { Sketch }
import ./rules/sprocket { Sprocket }
import ./views/words

// Presses at the first place, and drags through the rest without letting go.
pub fn drag_through(tab: BrowserTab, places: [(Int, Int)]) {
  // Few frames make for quick tests.
  tab.set_frame_rate(10)
  for i, (x, y) in places {
    tab.point_at(css("#wall"), F64(x), F64(y))
    if i == 0 { tab.pointer_down() }
  }
}

pub fn sketch(tab: BrowserTab, places: [(Int, Int)]) {
  drag_through(tab, places)
  tab.pointer_up()
  wait(1s)
}

pub fn status(tab: BrowserTab) -> Text { tab.texts(css(".sill p")).join("") }

pub fn gauge(tab: BrowserTab) -> Text { tab.texts(css(".gauge b, .gauge span")).join(", ") }

// The gauge's count for the chain that's on, which is 0 if there's none.
pub fn links_used(tab: BrowserTab) -> Int {
  tab.texts(css(".gauge b"))[0].cut_text(" of ").0.to_int() else panic("it begins with a count")
}

pub fn turn_crank(tab: BrowserTab) {
  tab.click("Turn the crank")
  wait(2500ms)
}

pub fn toys(tab: BrowserTab) -> List<Text> { tab.texts(css(".toys li")) }

pub fn go_to(tab: BrowserTab, name: Str) {
  tab.click("Windows")
  tab.click(css(".tile b", text: name))
}

pub fn go_to_number(tab: BrowserTab, number: Int) {
  tab.click("Windows")
  tab.type(css("dialog input"), "{number}")
  tab.click("Go")
}

pub fn win(tab: BrowserTab, places: [(Int, Int)]) {
  sketch(tab, places)
  turn_crank(tab)
  expect status(tab) == "Everything turns the right way!"
}

pub fn go_to_workshop(tab: BrowserTab) {
  tab.click("Windows")
  tab.click("Workshop")
}

// Where each axle is, as in "200 350".
pub fn axles(tab: BrowserTab) -> List<Text> {
  List.filled_by(tab.count(css(".mount")), i => {
    transform = tab.attribute(css("[data-sprocket='{i}']"), "transform") else panic("it has one")
    transform.replace("translate(", "").replace(")", "")
  })
}

// Types a place for the chosen sprocket.
pub fn move_to(tab: BrowserTab, x: Int, y: Int) {
  tab.type("X", "{x}")
  tab.type("Y", "{y}")
  tab.click("Move")
}

pub fn move(tab: BrowserTab, sprocket: Str, x: Int, y: Int) {
  tab.click("Build")
  tab.type("Sprocket", sprocket)
  move_to(tab, x, y)
}

pub fn enter(tab: BrowserTab, field: Str, text: Str) {
  tab.type(field, text)
  tab.press("enter")
}

// Makes a new bench into this wall, whose crank is where the bench's starts.
pub fn build(tab: BrowserTab, wall: [Sprocket]) {
  for sprocket in wall[1..] {
    tab.click("Add {words.part(sprocket.role)}")
    tab.type("Teeth", "{sprocket.teeth} teeth")
    if sprocket.role is :toy(_, wants) { tab.type("Direction", wants.name) }
    move_to(tab, sprocket.x, sprocket.y)
  }

  expect axles(tab) == wall.map(sprocket => "{sprocket.x} {sprocket.y}")
}

// The address that Share shows, without its site.
pub fn share(tab: BrowserTab) -> Text {
  tab.click("Share")
  address = tab.value("Address")
  tab.click("Copy")
  expect tab.copied() == address and tab.is_visible("Copied.")
  expect address.starts_with("http") and address.size <= 2000
  tab.click("Close")
  "/{address.cut_last('/').1 else panic("it has a path")}"
}

// The wall stands on end, so a place on it is turned to get the place on the screen.
pub fn stroke(tab: BrowserTab, places: [(Int, Int)]) {
  for i, (x, y) in places {
    if i == 0 {
      tab.finger_down(css("#wall"), F64(700 - y), F64(x))
    } else {
      tab.finger_move(css("#wall"), F64(700 - y), F64(x))
    }
  }

  tab.finger_up()
}

// These save play just as another tab of this page would.
pub fn store_bench(tab: BrowserTab, bench: Bench) {
  tab.store_file("bench/now", json.encode(bench).bytes)
}

pub fn store_chain(tab: BrowserTab, number: Number, chain: Chain) {
  tab.store_file("chains/{number}", json.encode(Sketch { points: chain.track.outline() }).bytes)
}

pub fn store_win(tab: BrowserTab, number: Number, score: Score) {
  stored = Win { place: :numbered(number), score, sketch: [] }
  tab.store_file("wins/{stored.key()}", json.encode(stored).bytes)
}

// This is only for tests of what older pages saved, which was under "progress", "shared" and
// "bench".
pub fn store_as_older_page(tab: BrowserTab, key: Str, text: Str?) { tab.store(:local, key, text) }

pub fn bench_with(wall: List<Sprocket>) -> Bench {
  var bench = Bench()
  _ = bench.apply(:copy_window("Harbor", Puzzle { wall, links: 300 }))
  bench
}

// Opens Try, on a bench that has this wall and 300 links.
pub fn open_bench(wall: List<Sprocket>) -> BrowserTab {
  tab = open_tab("/")
  store_bench(tab, bench_with(wall))
  go_to_workshop(tab)
  tab.click("Try")
  tab
}

// Opens Try, on a bench where Harbor has just been won with the top dip.
pub fn won_harbor() -> BrowserTab {
  tab = open_bench(harbor)
  win(tab, top_dip)
  tab
}

pub fn saved_bench(tab: BrowserTab) -> Text {
  tab.stored_file("bench/now")?.text() else panic("it hasn't been saved")
}

// The high street always has the same windows, so only their standings are given. The others each
// have a name and a standing.
pub data Chooser {
  high_street: List<Text>,
  shared: List<(Text, Text)>,
  back_streets: List<(Text, Text)>,
}

// Opens the chooser, reads all of it, and closes it again.
pub fn chooser(tab: BrowserTab) -> Chooser {
  tab.click("Windows")
  seen = Chooser {
    high_street: tab.texts(css(".tiles small")),
    shared: rows(tab, ".shared"),
    back_streets: rows(tab, ".back-streets"),
  }

  tab.click("Close")
  seen
}

fn rows(tab: BrowserTab, list: Str) -> List<(Text, Text)> {
  tab.texts(css("{list} b, {list} small")).chunks(2).map(row => (row[0], row[1]))
}

// A numbered or shared window's saved chain, and its win with a star for these links.
pub fn saved_play(tab: BrowserTab, key: Str, links: Int) -> List<Text> {
  ["chains/{key}", "wins/star/{links}/{key}"].map(name => {
    tab.stored_file(name)?.text() else panic("{name} hasn't been saved")
  })
}

// The chain that's on and the best one both have these links.
pub fn expect_both_chains(tab: BrowserTab, links: Int) {
  expect links_used(tab) == links
  expect status(tab) == "The chain is on. Turn the crank, and watch the toys."
  tab.click("Clear")
  tab.click("Best")
  expect links_used(tab) == links
}

// Says yes to the question that the page is asking.
pub fn go_ahead(tab: BrowserTab) { tab.click(css("dialog .danger")) }
