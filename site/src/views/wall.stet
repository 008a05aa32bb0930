// The pegboard in the shop window, and all that's mounted on it.
import ../rules/sprocket { wall_height, wall_width }
import ../state/crank
import ../state/current
import ../state/game
import ../state/hand
import ../state/keys
import ../state/screen
import ../state/shopkeeper
import ../state/snap
import ../state/winning
import ../state/workshop
import ./guides { Guides }
import ./hints { Demonstration, Hints }
import ./links { Chalk, Links, Slack, Stretch, Tangle, ToothCount }
import ./mount { Fault, Mount }

pub view Wall() {
  <svg
    id="wall"
    class.on-end={screen.is_on_end}
    class.building={workshop.is_building}
    viewBox="0 0 {screen.size.x} {screen.size.y}"
    role="application"
    tabindex="0"
    aria-label="The wall of sprockets. The arrow keys move, and Space {if workshop.is_building { "picks one up or puts it down" } else { "starts or ends a sketch" }}."
    on.keydown={keys.press_on_wall(event)}
    on.blur={hand.lose(hand.keyboard)}
    on.pointerdown={if event.button == 0 { hand.press(event.id, screen.place(event)) }}
    on.pointermove={hand.move(event.id, screen.place(event))}
    on.pointerup={hand.release(event.id)}
    on.pointercancel={hand.lose(event.id)}
  >
    <g transform={if screen.is_on_end { "translate({wall_height} 0) rotate(90)" }}>
      <Contents/>
    </g>
  </svg>
}

view Contents() {
  live wall = if hand.carried is some((was, now)) {
    current.wall.map(sprocket => if sprocket == was { now } else { sprocket })
  } else {
    current.wall
  }

  <Pegboard/>
  if workshop.is_building { <Guides wall={@wall}/> }
  for i, sprocket in @wall key i { <Mount index={i} sprocket={sprocket}/> }
  if current.number == 1 and game.fitted is none and not hand.is_threading { <Demonstration/> }
  <Threading/>
  if shopkeeper.chain is some(chain) { <Hints track={chain.track} count={shopkeeper.hints}/> }
  <circle class="cursor" cx={keys.cursor.x} cy={keys.cursor.y} r="14"/>
}

view Threading() {
  if not snap.string.is_empty() {
    <Slack string={snap.string}/>
  } else if game.fitted is some(chain) {
    <g class.faded={hand.is_threading or hand.carried is not none or game.rejected is not none}>
      <Links
        chain={chain}
        supplied={current.puzzle.links}
        travel={if game.is_driven { crank.travel } else { 0.0 }}
      />
      for i, sprocket in current.wall key i {
        if sprocket.role != :idler { <ToothCount chain={chain} sprocket={i}/> }
        <Fault index={i} sprocket={sprocket}/>
      }
    </g>
  }
  if hand.gesture is :pulling(opening, _, to) {
    <Stretch strands={opening.strands(to)} preview={hand.preview}/>
  }
  if game.rejected is some(rejected) { <Tangle rejected={rejected}/> }
  if hand.gesture is :sketching(points) { <Chalk points={points}/> }
}

view Pegboard() {
  <defs>
    <pattern id="holes" width="35" height="35" patternUnits="userSpaceOnUse">
      <circle cx="17.5" cy="17.5" r="2.2" fill="#0004"/>
    </pattern>
    <radialGradient id="lamplight" cy="0.3" r="0.8">
      <stop offset="0" stop-color={if winning.is_won { "#a8664e" } else { "#54405a" }}/>
      <stop offset="1" stop-color="#231c30"/>
    </radialGradient>
    <clipPath id="porthole"><circle r="50"/></clipPath>
  </defs>
  <rect width={wall_width} height={wall_height} fill="url(#lamplight)"/>
  <rect width={wall_width} height={wall_height} fill="url(#holes)"/>
}
