// The rule that a chain never crosses itself. A chain is a ring of rollers, each joined to the next
// by a straight link. If the links are short and the rollers keep apart, no two links can meet.
import ./point { Point }

// Rollers are placed in whole hundredths of the wall's unit, so that this rule is exact.
pub const precision = 100.0
const longest_link = 1810
const least_gap = 1600

type Coordinate = Int where -1_000_000 <= it <= 1_000_000

pub data Roller { x: Coordinate, y: Coordinate }

pub fn Roller.near(point: Point) -> Roller {
  Roller { x: coordinate(point.x), y: coordinate(point.y) }
}

fn coordinate(value: F64) -> Coordinate {
  (value * precision).round().to_int_clamped(-1_000_000, 1_000_000)
}

pub fn Roller.point(self) -> Point { Point(F64(@x), F64(@y)) / precision }

fn gap_squared(a: Roller, b: Roller) -> Int {
  (a.x - b.x) * (a.x - b.x) + (a.y - b.y) * (a.y - b.y)
}

pub data Clash { at: Point }

pub type Ring { pub readonly rollers: List<Roller> }
  claim every i in 0..@rollers.size { is_linked(@rollers, i) }
  claim every later in 0..@rollers.size {
    every earlier in 0..later { keep_apart(@rollers, earlier, later) }
  }

pub fn Ring.new(take rollers: List<Roller>) -> Ring {
  claim if succeeds { result.rollers == old rollers }

  for later in 0..rollers.size {
    if not is_linked(rollers, later) { fail Clash { at: rollers[later].point() } }
    for earlier in 0..later {
      if not keep_apart(rollers, earlier, later) { fail Clash { at: rollers[later].point() } }
    }
  }

  Ring { rollers }
}

pub fn Ring.points(self) -> List<Point> { @rollers.map(roller => roller.point()) }

fn after(rollers: [Roller], i: Int) -> Roller {
  if i + 1 == rollers.size { rollers[0] } else { rollers[i + 1] }
}

fn is_linked(rollers: [Roller], i: Int) -> Bool {
  gap_squared(rollers[i], after(rollers, i)) <= longest_link * longest_link
}

fn keep_apart(rollers: [Roller], earlier: Int, later: Int) -> Bool {
  gap_squared(rollers[earlier], rollers[later]) >= least_gap * least_gap
}

// The square of the distance between a place on the link ab and one on the link cd, all magnified
// `whole` times. The places are `s / whole` and `t / whole` of the way along their links.
pub spec fn spread(a: Roller, b: Roller, c: Roller, d: Roller, s: Int, t: Int, whole: Int) -> Int {
  x = (whole - s) * a.x + s * b.x - (whole - t) * c.x - t * d.x
  y = (whole - s) * a.y + s * b.y - (whole - t) * c.y - t * d.y
  x * x + y * y
}

// Unless two links share a roller, no place on one is within 9 units of any place on the other.
pub proof fn links_never_meet(ring: Ring, i: Int, j: Int, s: Int, t: Int, whole: Int) {
  spec all = ring.rollers

  require 0 <= i < j < all.size, j - i != 1, j - i != all.size - 1
  require 0 <= s <= whole, 0 <= t <= whole

  claim spread(all[i], after(all, i), all[j], after(all, j), s, t, whole)
    >= 900 * 900 * whole * whole

  short_links_stay_apart(all[i], after(all, i), all[j], after(all, j), s, t, whole)
}

proof fn short_links_stay_apart(
  a: Roller,
  b: Roller,
  c: Roller,
  d: Roller,
  s: Int,
  t: Int,
  whole: Int,
) {
  spec least = least_gap * least_gap
  spec longest = longest_link * longest_link

  require gap_squared(a, b) <= longest, gap_squared(c, d) <= longest
  require gap_squared(a, c) >= least, gap_squared(a, d) >= least
  require gap_squared(b, c) >= least, gap_squared(b, d) >= least
  require 0 <= s <= whole, 0 <= t <= whole

  claim spread(a, b, c, d, s, t, whole) >= 900 * 900 * whole * whole

  (u, v) = (whole - s, whole - t)
  between = u * v * gap_squared(a, c)
    + u * t * gap_squared(a, d)
    + s * v * gap_squared(b, c)
    + s * t * gap_squared(b, d)

  // The spread is a weighted mean of the four gaps between the ends, less a part of each link.
  prove spread(a, b, c, d, s, t, whole)
    == between - u * s * gap_squared(a, b) - v * t * gap_squared(c, d)
  weigh(u, v, least, gap_squared(a, c))
  weigh(u, t, least, gap_squared(a, d))
  weigh(s, v, least, gap_squared(b, c))
  weigh(s, t, least, gap_squared(b, d))
  weigh(u, s, gap_squared(a, b), longest)
  weigh(v, t, gap_squared(c, d), longest)
  prove (u - s) * (u - s) >= 0 and (v - t) * (v - t) >= 0
}

proof fn weigh(p: Int, q: Int, small: Int, large: Int) {
  require p >= 0, q >= 0, small <= large
  claim p * q * small <= p * q * large
}
