import ../rules/helpers { any_wall, woven_chain }
import ../rules/point { angle_near }

const styles: [u8] = embed "links.css"

test "no part of the chain is drawn wider than 15, since the rules keep it only 16 from itself" {
  part = each("edge", "rims", "plates", "rollers", "pins")
  rules = styles.utf8_lossy()
  widths = rules.lines().filter(line => line.contains(".{part}")).filter_map(stroke_width)
  expect widths is [width] and width <= 15.0
}

fn stroke_width(rule: Str) -> F64? {
  rest = try rule.cut_text("stroke-width: ").1
  rest.cut(' ').0.to_float()
}

// Splits "M1 2L3 4" into its letters, each with its numbers.
fn commands(path: Str) -> List<(u8, List<F64>)> {
  spaced = path.replace("A", ";A").replace("L", ";L")
  spaced.split(';').list().map(command => {
    (
      command[0],
      command[1..].words().list().map(word => word.to_float() else panic("not a number")),
    )
  })
}

// The path's numbers are rounded to a tenth.
test "the path that's drawn is the track that was checked" (seed: u32) {
  set_time_limit(2m)
  chain = woven_chain(any_wall(seed), seed) else return
  steps = commands(shapes.runs_and_arcs(chain.track))
  ends = steps.map(((_, numbers)) => Point(numbers[numbers.size - 2], numbers[numbers.size - 1]))
  expect steps.size == 1 + 3 * chain.track.legs.size and steps[0].0 == 'M'
  expect ends[0].distance(ends[ends.size - 1]) < 0.15
  for i, leg in chain.track.legs {
    for half in 3 * i + 1..=3 * i + 2 {
      ('A', [radius, other_radius, _, is_large, is_clockwise, _, _]) =
        steps[half] else panic("not an arc")
      expect radius.is_near(leg.radius, 0.06) and other_radius == radius and is_large == 0.0
      (from, to) = (ends[half - 1] - leg.center, ends[half] - leg.center)
      turned = (to.angle() - from.angle()) * if is_clockwise == 1.0 { 1.0 } else { -1.0 }
      expect angle_near(turned, leg.sweep / 2.0).is_near(leg.sweep / 2.0, 0.01)
      expect to.length().is_near(leg.radius, 0.1)
    }

    expect ends[3 * i + 2].distance(leg.run.from) < 0.1
    expect steps[3 * i + 3].0 == 'L' and ends[3 * i + 3].distance(leg.run.to) < 0.1
  }
}
