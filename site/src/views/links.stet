// The chain, and the chalk lines that come before it.
import ../rules/chain { Chain }
import ../rules/drive { teeth_needed }
import ../rules/point { Point, polar }
import ../state/game { Rejected }
import ./shapes

// The path is measured in links, so the style sheet's dashes come out one to a link. Where the
// supply runs out, there's just a line to show what's missing.
pub view Links(chain: Chain, supplied: Int, travel: F64) {
  live path = shapes.runs_and_arcs(chain.track)
  live links = min(chain.links(), supplied)
  live reach = if @links < chain.links() {
    shapes.polyline(chain.points()[..@links + 1])
  } else {
    @path
  }

  if @links < chain.links() { <path class="missing" d={@path}/> }
  <g class="chain" stroke-dashoffset={-travel.floor_mod(1.0)}>
    <path class="within-reach" d={@path}/>
    <path class="edge" d={@reach}/>
    <path class="rims" d={@reach} pathLength={@links}/>
    <path class="plates" d={@reach}/>
    <path class="rollers" d={@reach} pathLength={@links}/>
    <path class="pins" d={@reach} pathLength={@links}/>
  </g>
}

// How many teeth hold a sprocket, shown beside the longest arc that the chain makes on it.
pub view ToothCount(chain: Chain, sprocket: Int) {
  grip = chain.grip(sprocket) else return
  leg = chain.track.legs.filter(leg => leg.sprocket == sprocket).max_by(leg => leg.sweep)
    else return
  at = leg.center + polar(leg.angle_at(0.5), leg.radius + 19.0)

  <g class="tooth-count" class.few={grip.teeth < teeth_needed} transform="translate({at.x} {at.y})">
    <g class="upright"><circle r="13"/><text>"{grip.teeth}"</text></g>
  </g>
}

// A sketch, with a fainter line where it will be closed.
pub view Chalk(points: [Point]) {
  first = points.first() else return

  <path class="chalk" d={shapes.polyline(points)}/>
  <path class="closing" d={shapes.polyline([points[points.size - 1], first])}/>
  <circle class="start" cx={first.x} cy={first.y} r="9"/>
}

pub view Tangle(rejected: Rejected) {
  <path class="rejected" d="{shapes.polyline(rejected.sketch)}Z"/>
  if rejected.refusal is :tangled(at) { <circle class="clash" cx={at.x} cy={at.y} r="32"/> }
}

// A piece of the chain in the hand, and where the chain would settle.
pub view Stretch(strands: [Point], preview: Chain?) {
  if preview is some(chain) {
    <path class="preview" d={shapes.runs_and_arcs(chain.track)}/>
  }
  <path class={if preview is none { "rejected" } else { "chalk" }} d={shapes.polyline(strands)}/>
  <circle class="start" cx={strands[1].x} cy={strands[1].y} r="9"/>
}

pub view Slack(string: [Point]) { <path class="slack" d="{shapes.polyline(string)}Z"/> }
