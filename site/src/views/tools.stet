// The tools for building a window.
import icons { Icon }
import widgets/tooltips
import ../rules/limits { teeth_for }
import ../rules/sprocket { Role, Spin, Sprocket, Teeth, Toy }
import ../state/current
import ../state/workshop
import ./toys { Scene }
import ./typing { FocusHolder }
import ./wheel { Wheel }
import ./words

pub view Tools() {
  var is_typing = false

  <div class="tools">
    <Tray/>
    <tooltips.Tooltips/>
    <Chosen sprocket={current.wall[workshop.chosen]}/>
    if @is_typing { <FocusHolder/> }
    <div class="fields label" on.input={@is_typing = true} on.focusout={@is_typing = false}>
      <label>
        "Name"
        <input value={current.name} on.change={workshop.apply(:rename(value))}/>
      </label>
      <label>
        "Supply of links"
        <input
          inputmode="numeric"
          value="{current.puzzle.links}"
          on.change={workshop.resupply(value)}
        />
      </label>
    </div>
  </div>
}

// A toy that's on the wall can still be pressed, to hear why there can't be another.
view Tray() {
  <div class="tray" role="group" aria-label="Add a sprocket">
    <small aria-hidden="true">"Add"</small>
    for toy in Toy.all {
      <Part
        role={:toy(toy, :clockwise)}
        class.used={current.wall.any(sprocket => sprocket.role is :toy(its, _) and its == toy)}
      >
        <Scene toy={toy} time={0.0}/>
      </Part>
    }
    <Part role={:idler}>
      <g transform="scale(1.3)">
        <Wheel sprocket={Sprocket { x: 0, y: 0, teeth: 10 }} degrees={0.0}/>
      </g>
    </Part>
  </div>
}

view Part(role: Role, children: view(), ...button) {
  label = "Add {words.part(role)}"

  <button
    class="plain"
    aria-label={label}
    data-tip={label}
    on.click={workshop.apply(:add(role))}
    ...
  >
    <svg viewBox="-52 -52 104 104" aria-hidden="true">children()</svg>
  </button>
}

view Chosen(sprocket: Sprocket) {
  fn change(to: Sprocket) { workshop.apply(:change(sprocket, to)) }

  (fewest, most) = teeth_for(sprocket.role)

  <div class="chosen" role="group" aria-label="The chosen sprocket">
    <div class="fields which">
      <select aria-label="Sprocket" value={workshop.chosen} on.change={workshop.choose(value)}>
        for i in 0..current.wall.size {
          <option value={i}>{words.sprocket_title(current.wall, i)}</option>
        }
      </select>
      <button on.click={workshop.remove_chosen()}><Icon name={icons.trash_2}/>"Remove"</button>
    </div>
    <Position sprocket={sprocket}/>
    <div class="fields build">
      <select
        aria-label="Teeth"
        disabled={fewest == most}
        value={sprocket.teeth}
        on.change={change(Sprocket { ..sprocket, teeth: value })}
      >
        for teeth in fewest..=most { <option value={teeth}>"{teeth} teeth"</option> }
      </select>
      if sprocket.role is :toy(toy, wants) {
        <select
          aria-label="Direction"
          value={wants}
          on.change={change(Sprocket { ..sprocket, role: :toy(toy, value) })}
        >
          for spin in Spin.all { <option value={spin.name}>{spin.name}</option> }
        </select>
      }
    </div>
  </div>
}

// Both numbers are taken together, since the place halfway might be blocked.
view Position(sprocket: Sprocket) {
  var x = ""
  var y = ""

  fn show_place() { (@x, @y) = ("{sprocket.x}", "{sprocket.y}") }

  task follow_sprocket {
    restart on (sprocket.x, sprocket.y)

    show_place()
  }

  <form
    class="fields position"
    on.submit={
      workshop.move_chosen(@x, @y)
      show_place()
    }
  >
    <label>"X" <input inputmode="numeric" value={edit @x}/></label>
    <label>"Y" <input inputmode="numeric" value={edit @y}/></label>
    <button>"Move"</button>
  </form>
}
