// The text of SVG paths.
import math { tau }
import ../rules/point { Point, polar }
import ../rules/sprocket { Sprocket }

pub fn pair(point: Point) -> Text { "{point.x.to_fixed(1)} {point.y.to_fixed(1)}" }

pub fn polyline(points: [Point]) -> Text {
  if points.is_empty() { "" } else { "M" + points.map(pair).join("L") }
}

// A sprocket's outline around its own axle, with a tooth pointing to the right.
pub fn teeth(sprocket: Sprocket) -> Text {
  var corners = List<Point>()
  for tooth in 0..sprocket.teeth {
    for (offset, height) in [
      (-0.34, -4.5), (-0.2, 2.0), (-0.08, 8.0), (0.08, 8.0), (0.2, 2.0), (0.34, -4.5),
    ] {
      angle = (F64(tooth) + offset) * tau / F64(sprocket.teeth)
      corners.push(polar(angle, sprocket.radius() + height))
    }
  }

  polyline(corners) + "Z"
}
