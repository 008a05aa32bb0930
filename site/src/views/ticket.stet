// The shopkeeper's ticket, which sets the job and says how it's going.
import ../state/game

pub view Ticket() {
  <aside class="ticket">
    <hgroup>
      <p class="eyebrow">"Window {game.number}"</p>
      <h2>{game.display.name}</h2>
    </hgroup>
    <p class="note">{game.display.note}</p>
    <Gauge needed={game.fitted?.links()} supplied={game.display.puzzle.links}/>
  </aside>
}

view Gauge(needed: Size?, supplied: Int) {
  used = needed else 0

  <div class="gauge" class.over={used > supplied}>
    <b>"{used} of {supplied} links"</b>
    <span>
      if used > supplied { "{used - supplied} short" } else { "{supplied - used} spare" }
    </span>
    <div class="bar"><div style.width="{min(100, used * 100 / supplied)}%"></div></div>
  </div>
}
