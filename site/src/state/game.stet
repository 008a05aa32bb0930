// The window that's being played, and the chain that's on its wall.
import json { Json }
import router
import storage
import extra/undo
import ../rules/address { window_at }
import ../rules/back_streets { display_for }
import ../rules/chain { Chain, Refusal, tighten, try_tighten }
import ../rules/displays { Display }
import ../rules/drive { Drive, Outcome }
import ../rules/place { Number, Place }
import ../rules/point { Point }
import ./crank
import ./hand
import ./older
import ./saved
import ./snap
import ./stores
import ./unreadable
import ./workshop

pub data Rejected { sketch: List<Point>, refusal: Refusal }

// Something that was saved or sent, and can't be used.
pub type Loss = chain | progress | bench | shared_list | records | address

// What was last open. Older pages left it out if it was a numbered window.
data LastOpen { place: Place? = none }
LastOpen is Json

// Its key is from when only the bench and the shared windows were saved here.
live last_open = storage.slot("detour", LastOpen {})

pub var place: Place = match @last_open.value.place {
  some(last) if can_open(last) => last
  else => :numbered(older.progress.value.window)
}

// Nothing can be shown or played until what's saved has been read.
pub var is_ready = false

pub var fitted: Chain? = none

// The last sketch, if it couldn't be made into a chain.
pub var rejected: Rejected? = none

// What the player is being told was lost. That can end before its cause does, or outlast it.
pub var losses = List<Loss>()

// How many runs of the shopkeeper's chain have been given away.
pub var hints = 0
var history = undo.History<Chain?>.new()

pub live number: Number? = if @place is :numbered(it) { it } else { none }

// The bench has no display, since no shopkeeper has set it out.
pub live display: Display? = match @place {
  :numbered(window) => display_for(window)
  :shared(code) => window_at(code) else panic("only a code that works is opened")
  :bench => none
}

pub live name = @display?.name else workshop.bench.name
pub live puzzle = @display?.puzzle else workshop.bench.puzzle
pub live wall = @puzzle.wall
pub live transmission = @fitted.map(it => Drive(@puzzle, it))
pub live is_driven = @transmission is some(it) and it.stall() is none
pub live outcomes = @transmission?.outcomes(@wall) else []
pub live can_undo = if workshop.is_building { workshop.can_undo } else { @history.can_undo() }

live best_chain = saved.best_chain(@place, @puzzle)

// In Build the chain is only there to be seen.
pub live has_chain_to_play = @fitted is not none and not workshop.is_building

pub live can_fit_best =
  @best_chain is not none and @best_chain != @fitted and not workshop.is_building

pub live shopkeepers_chain = @display?.shopkeepers_chain()
pub live has_more_hints = @shopkeepers_chain is some(it) and @hints < it.track.legs.size

live saved_sketch = saved.sketch(@place)
live is_left_off = @fitted is none and not @saved_sketch.is_empty() and saved_chain() is none

live is_solved = @fitted is some(it) and @puzzle.is_solved_by(it)
pub live is_won = @is_solved and crank.has_turned_once

// What a toy has been seen to do. Nobody knows until the crank has been turned.
pub fn outcome(sprocket: Int) -> Outcome? {
  if not crank.has_turned_once { return none }
  :toy(_, wants) = (try @wall.get(sprocket)).role else return none
  @transmission?.outcome(sprocket, wants)
}

fn can_open(wanted: Place) -> Bool {
  if wanted is :shared(code) { window_at(code) is not none } else { true }
}

pub fn open(wanted: Place) {
  if not can_open(wanted) {
    forget_rejected()
    return report(:address)
  }

  saved.visit(wanted)
  @last_open.set(LastOpen { place: wanted })
  if wanted == @place { return }
  @place = wanted
  @history.clear()
  @hints = 0
  workshop.forget_edits()
  show(saved_chain())
}

// The bench's wall can change while it has no chain on, and Undo mustn't fit one from before that.
task follow_wall {
  restart on @wall

  @history.clear()
  come_to_rest()
}

// A turn of the crank with too few links mustn't become a win when another tab adds some.
task follow_supply {
  restart on @puzzle.links

  crank.reset()
}

// Undo is forgotten too, or it would erase the other tab's chain.
pub fn follow_saved_chain() {
  latest = saved_chain()
  if latest == @fitted { return }
  @history.clear()
  show(latest)
}

fn saved_chain() -> Chain? { try_tighten(@wall, @saved_sketch) }

task restore {
  await until not stores.is_loading
  older.take_in()
  @fitted = saved_chain()

  // Opening an address ends a notice and can set an older page's list aside, so it comes in
  // between.
  unread = unreadable.losses()
  open_address()
  for loss in unread { report(loss) }
  @is_ready = true
}

// An address that's pasted into an open tab doesn't load the page again.
task follow_address {
  run while @is_ready
  restart on router.fragment()

  open_address()
}

// The code is taken out of the address bar, or a reload would come back to it.
fn open_address() {
  code = router.fragment()
  if code.is_empty() { return }
  router.replace("/")
  @losses.retain(loss => loss != :address)
  open(:shared(code))
}

task report_lost_chain {
  run while @is_ready and @is_left_off
  restart on @place

  report(:chain)
}

fn report(loss: Loss) {
  if not @losses.has(loss) { @losses.push(loss) }
}

task record_win {
  run while @is_won

  saved.keep_win(@place, @puzzle, @fitted else return, @shopkeepers_chain?.links())
}

// A sketch that's refused leaves the old chain where it was.
pub fn thread(sketch: [Point]) {
  tight = tighten(@wall, sketch) catch refusal {
    @rejected = Rejected { sketch, refusal }
    return
  }

  if @fitted != tight { @history.record(@fitted) }
  fit(tight)
  snap.play(@wall, sketch)
}

pub fn clear() {
  if @fitted is not none { @history.record(@fitted) }
  fit(none)
}

pub fn fit_best() {
  if not @can_fit_best { return }
  @history.record(@fitted)
  fit(@best_chain)
}

pub fn take_back() {
  if workshop.is_building { return workshop.take_back() }
  var earlier = @fitted
  if @history.undo(edit earlier) { fit(earlier) }
}

fn fit(take replacement: Chain?) {
  saved.keep_sketch(@place, replacement?.track.outline() else [])
  show(replacement)
}

fn show(take replacement: Chain?) {
  @fitted = replacement
  forget_losses()
  come_to_rest()
}

pub fn come_to_rest() {
  forget_rejected()
  crank.reset()
  hand.cancel()
  snap.finish()
}

pub fn toggle_crank() {
  if not @has_chain_to_play { return }
  forget_rejected()
  crank.toggle()
}

pub fn forget_rejected() { @rejected = none }

pub fn forget_losses() { @losses.clear() }

pub fn ask_for_hint() {
  if @has_more_hints { @hints += 1 }
}
