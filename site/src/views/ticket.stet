// The shopkeeper's ticket, which sets the job and says how it's going.
import icons { Icon }
import widgets/tabs
import ../rules/place { Number }
import ../rules/sprocket { Spin, Toy }
import ../state/current
import ../state/game
import ../state/hand
import ../state/screen
import ../state/shopkeeper
import ../state/winning
import ../state/workshop
import ../state/workshop { Mode }
import ./share { Share }
import ./tools { Tools }
import ./words

pub view Ticket() {
  <aside class="ticket">
    <div class="job">
      <hgroup>
        <p class="eyebrow">{words.heading(current.place)}</p>
        <h2>{current.name}</h2>
      </hgroup>
      if current.display is some(display) { <p class="note">{display.note}</p> } else { <Modes/> }
      <Gauge
        used={hand.preview?.links() else game.fitted?.links() else 0}
        supplied={current.puzzle.links}
      />
    </div>
    if current.place == :bench {
      <tabs.Panel id="mode" class="bench">
        if workshop.is_building { <Tools/> } else { <Toys/> }
        <Share/>
      </tabs.Panel>
    } else {
      <Toys/>
    }
    if winning.is_won and game.fitted is some(chain) { <Verdict links={chain.links()}/> }
    if current.place != :bench {
      <button class="copy" on.click={workshop.copy_open_window()}>
        <Icon name={icons.hammer}/>"Copy to the workshop"
      </button>
    }
  </aside>
}

view Modes() {
  <tabs.Tabs
    id="mode"
    class="modes"
    aria-label="Mode"
    items={Mode.all}
    selected={workshop.mode}
    on.select={workshop.switch(value)}
  >
    view label(mode) {
      <Icon name={if mode == :building { icons.hammer } else { icons.play }}/>
      if mode == :building { "Build" } else { "Try" }
    }
  </tabs.Tabs>
}

view Toys() {
  <ul class="toys">
    for i, sprocket in current.wall key i {
      if sprocket.role is :toy(toy, wants) { <ToyLine index={i} toy={toy} wants={wants}/> }
    }
    if not current.puzzle.has_toy() { <li>"There are no toys yet."</li> }
  </ul>
}

view ToyLine(index: Int, toy: Toy, wants: Spin) {
  <li>
    if winning.outcome(index) is some(outcome) {
      <i class={if outcome == :right { "good" } else { "bad" }}>
        <Icon name={if outcome == :right { icons.check } else { icons.x }}/>
      </i>
      <span>
        <b>{words.title(toy)}</b>" {words.doing(toy, outcome, game.transmission?.grip(index))}"
      </span>
    } else {
      <i class={wants.name}>
        <Icon name={if wants == :clockwise { icons.rotate_cw } else { icons.rotate_ccw }}/>
      </i>
      <span><b>{words.title(toy)}</b>" needs {wants.name}"</span>
    }
  </li>
}

view Gauge(used: Int, supplied: Int) {
  <div class="gauge" class.over={used > supplied}>
    <b>"{used} of {supplied} links"</b>
    <span>
      if used > supplied { "{used - supplied} short" } else { "{supplied - used} spare" }
    </span>
    <div class="bar"><div style.width="{min(100, used * 100 / supplied)}%"></div></div>
  </div>
}

view Verdict(links: Int) {
  // The page mustn't move under a finger that's still winding the crank.
  task come_into_sight {
    run while screen.is_on_end and hand.gesture == :resting

    Window.scroll_into_view("verdict")
  }

  par = shopkeeper.chain?.links()

  <div id="verdict" class="verdict">
    <h3>
      if par is some(count) and links <= count { "★ " } "It works!"
    </h3>
    <p>{words.verdict(links, par)}</p>
    if current.number is some(number) and Number.of(number + 1) is some(next) {
      <button class="primary" on.click={current.open(:numbered(next))}>
        "Next window"<Icon name={icons.arrow_right}/>
      </button>
    }
  </div>
}
