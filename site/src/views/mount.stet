// A sprocket in its place on the wall, moving as the chain makes it.
import ../rules/drive { Motion }
import ../rules/sprocket { Sprocket }
import ../state/crank
import ../state/game
import ./toys { Scene }
import ./wheel { Band, Handle, Wheel }
import ./words

pub view Mount(index: Int, sprocket: Sprocket) {
  live motion = game.transmission?.motion(index) else Motion.still
  live meshed = game.fitted?.tooth_angle(index) else 0.0
  live teeth_turned = advance(@motion, crank.travel)
  live band = sprocket.radius() - 13.0

  <g class="mount" data-sprocket={index} transform="translate({sprocket.x} {sprocket.y})">
    <Wheel
      sprocket={sprocket}
      degrees={@meshed.to_degrees() + @teeth_turned * 360.0 / F64(sprocket.teeth)}
    />
    match sprocket.role {
      :crank => {
        <Band radius={@band} spin={:clockwise}/>
        <Handle degrees={crank.degrees}/>
      }
      :toy(toy, wants) => {
        <g transform="scale({(@band - 5.0) / 50.0})">
          <Scene toy={toy} time={@teeth_turned * wants.sign / crank.links_a_second}/>
        </g>
        <Band radius={@band} spin={wants}/>
      }
      :idler => {}
    }
  </g>
}

// How many teeth a sprocket has moved clockwise. One that skips is nudged by each link, and drops
// back again.
table advance(motion: Motion, travel: F64) -> F64 {
  :turns(spin) | _ => travel * spin.sign
  :skips       | _ => 0.3 * (travel / 2.0).floor_mod(1.0)
  :still       | _ => 0.0
}

// A label on a toy that has gone wrong, or on a crank that skips.
pub view Fault(index: Int, sprocket: Sprocket) {
  if not crank.has_turned_once { return }

  label = words.fault(game.transmission else return, index, sprocket.role) else return

  <g class="fault" transform="translate({sprocket.x} {sprocket.y})">
    <g class="upright" transform="translate(0 {sprocket.radius() - 17.0})">
      <rect x="-49" y="-13" width="98" height="26" rx="13"/>
      <text>{label}</text>
    </g>
  </g>
}
