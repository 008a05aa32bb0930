// On a phone the wall is given a quarter turn clockwise, to stand on end and fill the screen. Only
// the picture turns, so the puzzle is the same.
import ../rules/point { Point }
import ../rules/sprocket { wall_height, wall_width }

const phone = "(max-width: 36rem) and (orientation: portrait)"

pub var is_on_end = Window.matches_media(phone)

pub live size = if @is_on_end {
  Point(wall_height, wall_width)
} else {
  Point(wall_width, wall_height)
}

task follow_size {
  loop {
    await Window.wait_for(["resize"])
    @is_on_end = Window.matches_media(phone)
  }
}

// Which way on the wall a direction on the screen is.
pub fn direction(seen: Point) -> Point {
  if @is_on_end { Point(seen.y, -seen.x) } else { seen }
}

// Where on the wall a pointer is.
pub fn place(event: PointerEvent) -> Point {
  seen = Point(event.x, event.y) * (@size.x / event.width)
  Point(wall_width, wall_height) / 2.0 + direction(seen - @size / 2.0)
}
