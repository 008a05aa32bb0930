// The dialog in which to choose a window.
import icons { Icon }
import widgets/dialog
import ../rules/address { name_and_wall_in }
import ../rules/back_streets { back_street_name }
import ../rules/displays { high_street }
import ../rules/place { Number, Place }
import ../rules/wins { Score }
import ../rules/sprocket { Role, Sprocket, wall_height, wall_width }
import ../state/current
import ../state/saved
import ../state/workshop

pub view Street(on.close) {
  var wanted: Number? = Number.of(max(current.number else 0, high_street.size) + 1)
  live done = done_back_streets()

  fn go(place: Place) {
    current.open(place)
    on.close()
  }

  <dialog.Dialog class="street" aria-label="Choose a window" on.close={on.close()}>
    <header class="row">
      <h2>"Choose a window"</h2>
      <button class="ghost icon end" aria-label="Close" on.click={on.close()}>
        <Icon name={icons.x}/>
      </button>
    </header>
    <button
      class="plain workshop"
      aria-label="Workshop"
      aria-current={if current.place == :bench { "true" }}
      on.click={go(:bench)}
    >
      <Plan wall={workshop.bench.puzzle.wall}/>
      <span>
        <b>"Workshop"</b><small>"Build a window of your own, and send it to a friend."</small>
      </span>
    </button>
    <div class="tiles">
      for i, display in high_street key i {
        <Choice
          place={:numbered(i + 1)}
          title="{i + 1}. {display.name}"
          wall={display.puzzle.wall}
          on.choose={go(value)}
        />
      }
    </div>
    if not saved.shared_codes.is_empty() {
      <h3>"Shared windows"</h3>
      <ul class="shared" aria-label="Shared windows">
        for code in saved.shared_codes {
          <li><SharedChoice code={code} on.choose={go(value)}/></li>
        }
      </ul>
    }
    <form class="row" on.submit={go(:numbered(@wanted else return))}>
      <label class="row">
        "There are more in the back streets. Number"
        <input inputmode="numeric" size="4" value={edit @wanted}/>
      </label>
      <button disabled={@wanted is none}>"Go"</button>
    </form>
    if not @done.is_empty() {
      <ul class="back-streets" aria-label="Back streets that are done">
        for number in @done {
          <li>
            <Choice
              place={:numbered(number)}
              title="{number}. {back_street_name(number)}"
              on.choose={go(value)}
            />
          </li>
        }
      </ul>
    }
  </dialog.Dialog>
}

// A window's button, which is a tile if it has a picture of its wall.
view Choice(place: Place, title: Str, wall: [Sprocket]? = none, on.choose: Place) {
  <button
    class="plain"
    class.tile={wall is not none}
    aria-current={if current.place == place { "true" }}
    on.click={on.choose(place)}
  >
    if wall is some(pictured) { <Plan wall={pictured}/> }
    <b>{title}</b>
    <Standing score={saved.scores.get(place)}/>
  </button>
}

// This is a view of its own so that a code isn't read again each time that the chooser is drawn.
view SharedChoice(code: Str, on.choose: Place) {
  (name, wall) = name_and_wall_in(code) else ("A window that can't be read", [])

  <Choice place={:shared(code)} title={name} wall={wall} on.choose={on.choose(value)}/>
}

view Plan(wall: [Sprocket]) {
  <svg class="plan" viewBox="0 0 {wall_width} {wall_height}" aria-hidden="true">
    for i, sprocket in wall key i {
      <circle class={paint(sprocket.role)} cx={sprocket.x} cy={sprocket.y} r={sprocket.radius()}/>
    }
  </svg>
}

fn done_back_streets() -> List<Number> {
  numbers = saved.scores.keys().filter_map(place => if place is :numbered(it) { it } else { none })
  numbers.filter(number => number > high_street.size).sorted()
}

view Standing(score: Score?) {
  if score is some(best) {
    <small class="done">
      if best.has_star { "★ " } "Done in {best.links} links"
    </small>
  } else {
    <small>"Not done yet"</small>
  }
}

table paint(role: Role) -> Literal {
  :crank                     => "crank"
  :idler                     => "idler"
  :toy(_, :clockwise)        => "clockwise"
  :toy(_, :counterclockwise) => "counterclockwise"
}
