// Two tabs share one store of chains. A plain model says what each should show after any steps.
import random
import test_tabs { BrowserTab, open_tab }
import ../player { go_to, links_used, sketch, turn_crank }
import ../rules/cases { around_two, border }

table Place | tile: Str          | small_loop: Int | large_loop: Int {
  first     | "1. Opening Night" | 101             | 115
  third     | "3. Get a Grip"    | 113             | 125
}

type Step = sketch_small | sketch_large | clear | undo | switch_window | keep_window | crank | best

// A chain is known by its links, and 0 is a bare wall.
data Seat { place: Place = :first, earlier: List<Int> = [] }

data Model {
  chains: Map<Place, Int> = Map(),
  best: Map<Place, Int> = Map(),
  seats: List<Seat> = [Seat {}, Seat {}],
}

fn Model.links(self, seat: Int) -> Int { @chains.get(@seats[seat].place) else 0 }

fn Model.other_best(self, seat: Int) -> Int? {
  best = try @best.get(@seats[seat].place)
  if best == @links(seat) { none } else { best }
}

// A tab can only undo its own changes, and only until another tab changes that window.
fn Model.put(edit self, seat: Int, links: Int) {
  place = @seats[seat].place
  @chains[place] = links
  if @seats[1 - seat].place == place { @seats[1 - seat].earlier.clear() }
}

fn Model.change(edit self, seat: Int, links: Int) {
  before = @links(seat)
  if links == before { return }
  @seats[seat].earlier.push(before)
  @put(seat, links)
}

fn play(edit model: Model, seat: Int, tab: BrowserTab, step: Step) {
  place = model.seats[seat].place
  match step {
    :sketch_small => {
      sketch(tab, around_two)
      model.change(seat, place.small_loop)
    }
    :sketch_large => {
      sketch(tab, border)
      model.change(seat, place.large_loop)
    }
    :clear => if model.links(seat) != 0 {
      tab.click("Clear")
      model.change(seat, 0)
    }
    :undo => {
      tab.press("ctrl+z")
      if model.seats[seat].earlier.pop() is some(links) { model.put(seat, links) }
    }
    :switch_window => {
      other: Place = if place == :first { :third } else { :first }
      go_to(tab, other.tile)
      model.seats[seat] = Seat { place: other }
    }
    :keep_window => go_to(tab, place.tile)
    :crank => if model.links(seat) != 0 {
      turn_crank(tab)
      tab.click("Stop the crank")

      // Of these four loops, only the large one in the first window wins.
      if model.links(seat) == Place.first.large_loop { model.best[place] = model.links(seat) }
    }
    :best => if model.other_best(seat) is some(links) {
      tab.click("Best")
      model.change(seat, links)
    }
  }
}

test "each tab shows its window's saved chain, and Undo takes back only its own changes"
    with test_tabs {
  set_time_limit(2m)
  var rng = random.new(each(0..4)), model = Model {}
  tabs = [open_tab("/"), open_tab("/")]
  for step in [Step.sketch_large, :crank] { play(edit model, 0, tabs[0], step) }
  for _ in 0..22 {
    seat = rng.below(2)
    play(edit model, seat, tabs[seat], Step.all[rng.below(Step.all.size)])
    for i, tab in tabs {
      expect links_used(tab) == model.links(i)
      expect tab.is_disabled("Undo") == model.seats[i].earlier.is_empty()
      expect tab.is_disabled("Best") == (model.other_best(i) is none)
    }
  }
}
