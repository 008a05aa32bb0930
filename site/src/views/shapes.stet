// The text of SVG paths.
import math { tau }
import ../rules/point { Point, polar }
import ../rules/sprocket { Sprocket }
import ../rules/track { Track }

pub fn pair(point: Point) -> Text { "{point.x.to_fixed(1)} {point.y.to_fixed(1)}" }

pub fn polyline(points: [Point]) -> Text {
  if points.is_empty() { "" } else { "M" + points.map(pair).join("L") }
}

// A sprocket's outline around its own axle, with a tooth pointing to the right.
pub fn teeth(sprocket: Sprocket) -> Text {
  var corners = List<Point>()
  for tooth in 0..sprocket.teeth {
    for (offset, height) in [
      (-0.34, -4.5), (-0.2, 2.0), (-0.08, 8.0), (0.08, 8.0), (0.2, 2.0), (0.34, -4.5),
    ] {
      angle = (F64(tooth) + offset) * tau / F64(sprocket.teeth)
      corners.push(polar(angle, sprocket.radius() + height))
    }
  }

  polyline(corners) + "Z"
}

// Each arc is drawn in halves, so that neither can be more than half a turn.
pub fn runs_and_arcs(track: Track) -> Text {
  var path = "M{pair(track.at(0.0))}"
  for leg in track.legs {
    radius = leg.radius.to_fixed(1)
    arc = "A{radius} {radius} 0 0 {if leg.spin == :clockwise { 1 } else { 0 }}"
    path.add("{arc} {pair(leg.on_arc(0.5))}{arc} {pair(leg.run.from)}L{pair(leg.run.to)}")
  }

  path
}
