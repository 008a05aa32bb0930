// The dialog in which to choose a window.
import icons { Icon }
import widgets/dialog
import ../rules/address { name_and_wall_in }
import ../rules/back_streets { back_street_name }
import ../rules/displays { Display, high_street }
import ../rules/place { Number, Place }
import ../rules/wins { Score }
import ../rules/sprocket { Role, Sprocket, wall_height, wall_width }
import ../state/current
import ../state/saved
import ../state/workshop

pub view Street(on.close) {
  var wanted: Number? = Number.of(max(current.number else 0, high_street.size) + 1)
  live done = done_back_streets()

  fn choose(number: Int) { go(:numbered(Number.of(number) else return)) }

  fn go(place: Place) {
    current.open(place)
    on.close()
  }

  <dialog.Dialog class="street" aria-label="Choose a window" on.close={on.close()}>
    <header class="row">
      <h2>"Choose a window"</h2>
      <button class="ghost icon end" aria-label="Close" on.click={on.close()}>
        <Icon name={icons.x}/>
      </button>
    </header>
    <button
      class="plain workshop"
      aria-label="Workshop"
      aria-current={if current.place == :bench { "true" }}
      on.click={go(:bench)}
    >
      <Plan wall={workshop.bench.puzzle.wall}/>
      <span>
        <b>"Workshop"</b><small>"Build a window of your own, and send it to a friend."</small>
      </span>
    </button>
    <div class="tiles">
      for i, display in high_street key i {
        <Tile number={i + 1} display={display} on.choose={choose(i + 1)}/>
      }
    </div>
    if not saved.shared_codes.is_empty() {
      <h3>"Shared windows"</h3>
      <ul class="shared" aria-label="Shared windows">
        for code in saved.shared_codes {
          <li><Shared code={code} on.choose={go(:shared(code))}/></li>
        }
      </ul>
    }
    <form class="row" on.submit={choose(@wanted else return)}>
      <label class="row">
        "There are more in the back streets. Number"
        <input inputmode="numeric" size="4" value={edit @wanted}/>
      </label>
      <button disabled={@wanted is none}>"Go"</button>
    </form>
    if not @done.is_empty() {
      <ul class="back-streets" aria-label="Back streets that are done">
        for number in @done {
          <li><BackStreet number={number} on.choose={choose(number)}/></li>
        }
      </ul>
    }
  </dialog.Dialog>
}

view Tile(number: Number, display: Display, on.choose) {
  <button
    class="plain tile"
    aria-current={if number == current.number { "true" }}
    on.click={on.choose()}
  >
    <Plan wall={display.puzzle.wall}/>
    <b>"{number}. {display.name}"</b>
    <Standing score={saved.scores.get(:numbered(number))}/>
  </button>
}

view Plan(wall: [Sprocket]) {
  <svg class="plan" viewBox="0 0 {wall_width} {wall_height}" aria-hidden="true">
    for i, sprocket in wall key i {
      <circle class={paint(sprocket.role)} cx={sprocket.x} cy={sprocket.y} r={sprocket.radius()}/>
    }
  </svg>
}

fn done_back_streets() -> List<Number> {
  numbers = saved.scores.keys().filter_map(place => if place is :numbered(it) { it } else { none })
  numbers.filter(number => number > high_street.size).sorted()
}

view BackStreet(number: Number, on.choose) {
  <button
    class="plain"
    aria-current={if number == current.number { "true" }}
    on.click={on.choose()}
  >
    <b>"{number}. {back_street_name(number)}"</b>
    <Standing score={saved.scores.get(:numbered(number))}/>
  </button>
}

view Shared(code: Str, on.choose) {
  (name, wall) = name_and_wall_in(code) else ("A window that can't be read", [])

  <button
    class="plain tile"
    aria-current={if current.place == :shared(code) { "true" }}
    on.click={on.choose()}
  >
    <Plan wall={wall}/>
    <b>{name}</b>
    <Standing score={saved.scores.get(:shared(code))}/>
  </button>
}

view Standing(score: Score?) {
  if score is some(best) {
    <small class="done">
      if best.has_star { "★ " } "Done in {best.links} links"
    </small>
  } else {
    <small>"Not done yet"</small>
  }
}

table paint(role: Role) -> Literal {
  :crank                     => "crank"
  :idler                     => "idler"
  :toy(_, :clockwise)        => "clockwise"
  :toy(_, :counterclockwise) => "counterclockwise"
}
