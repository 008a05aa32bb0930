// The shopkeeper's chalk marks.
import ../rules/track { Track }
import ./shapes

// The first few runs of a chain that works, counting from the crank.
pub view Hints(track: Track, count: Int) {
  for i, leg in track.legs key i {
    if i >= count { continue }
    run = shapes.polyline([leg.run.from, leg.run.to])
    <path class="backing" d={run}/>
    <path class="hint" d={run}/>
    <path
      class="arrow"
      d="M-11-14L14 0-11 14Z"
      transform="translate({shapes.pair(leg.run.at(0.5))}) rotate({leg.run.heading().to_degrees()})"
    />
  }
}

// A loose loop that draws itself, to show a newcomer what to do.
pub view Demonstration() {
  <path
    class="demonstration"
    pathLength="1"
    d="M110 500C110 380 400 40 560 45S1050 330 1045 480 760 620 560 620 110 640 110 500"
  />
  <g transform="translate(545 450)">
    <text class="invitation upright">"Drag a loop around us"</text>
  </g>
}
