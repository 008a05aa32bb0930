import ./cases { border, chain_on, harbor, side_dip, top_dip }
import ./displays { idler, toy }
import ./limits { Breach }
import ./sprocket { Toy }

fn harbor_bench() -> Bench {
  Bench { name: "Harbor", puzzle: Puzzle { wall: harbor, links: 300 } }
}

fn win(edit bench: Bench, places: [(Int, Int)]) {
  chain = chain_on(bench.puzzle.wall, places)
  bench.keep_sketch(chain.track.outline())
  bench.record(copy bench.puzzle, chain)
}

test "the crank can only be moved" {
  var bench = Bench()
  expect bench.apply(:remove(crank_at(200, 350))) fails Breach.not_one_crank
  expect bench.apply(:add(:crank)) fails Breach.not_one_crank
  expect bench.apply(:change(crank_at(200, 350), idler(200, 350, 10))) fails Breach.not_one_crank
  _ = bench.apply(:move(crank_at(200, 350), 88, 350))
  expect bench.puzzle.wall == [crank_at(88, 350)]
}

test "an edit that changes nothing keeps the chains, and isn't a step" {
  var bench = harbor_bench()
  win(edit bench, top_dip)
  before = copy bench
  expect bench.apply(
    each(
      Edit.change(harbor[1], harbor[1]),
      :remove(idler(1, 1, 10)),
      :move(harbor[1], 900, 170),
      :move(idler(1, 1, 10), 400, 100),
    )
  ) is none
  expect bench == before
}

test "only a win with fewer links replaces the best, which outlasts a cut in the supply" {
  var bench = harbor_bench()
  for (places, best) in [(side_dip, 174), (top_dip, 151), (side_dip, 151)] {
    win(edit bench, places)
    expect bench.best_chain()?.links() == best
  }

  _ = bench.apply(:resupply(150))
  expect json.decode<Bench>(json.encode(bench)).best_chain() == chain_on(harbor, top_dip)
}

test "a win of the wall as it was isn't recorded, and a stored best has to win" {
  var bench = harbor_bench()
  _ = bench.apply(:remove(harbor[4]))
  bench.record(harbor_bench().puzzle, chain_on(harbor, side_dip))
  expect bench.best_chain() is none
  bench.best_sketch = chain_on(harbor, border).track.outline()
  expect bench.best_chain() is none
}

test "Undo brings back the chains that an edit cost, and no others" {
  var bench = harbor_bench()
  renaming = bench.apply(:rename("Quay")) else panic("no step")
  win(edit bench, top_dip)
  won = copy bench
  cost = bench.apply(each(Edit.remove(harbor[4]), :copy_window("Quay", won.puzzle)))
    else panic("no step")
  expect bench.sketch.is_empty() and bench.best_chain() is none
  win(edit bench, side_dip)
  bench.take_back(cost)
  expect bench == won
  bench.take_back(renaming)
  expect bench == Bench { ..won, name: "Harbor" }
}

test "a new name that's taken back out of order doesn't leave another wall's chains on" {
  var bench = harbor_bench()
  renaming = bench.apply(:rename("Quay")) else panic("no step")
  _ = bench.apply(:remove(harbor[4]))
  win(edit bench, side_dip)
  expect bench.win_at_stake(renaming)?.links() == 170
  bench.take_back(renaming)
  expect bench == harbor_bench()
}

// The links of the chain that's on, and of the best one.
fn counts(bench: Bench) -> (Int, Int) {
  (bench.chain()?.links() else 0, bench.best_chain()?.links() else 0)
}

test "a move takes each chain along if it can, and Undo gives both back" {
  var bench = harbor_bench()
  win(edit bench, top_dip)
  (places, i, x, y, expected, cost) = each<(List<(Int, Int)>, Int, Int, Int, (Int, Int), Cost?)>(
    (top_dip, 4, 400, 100, (152, 152), none),
    (side_dip, 1, 860, 170, (169, 150), none),
    // The whale is left with too few teeth in the top dip.
    (top_dip, 3, 560, 150, (134, 0), :best),
    // It pushes the side dip into the top run, and then both dips into the bottom one.
    (side_dip, 3, 560, 170, (0, 135), :chain),
    (side_dip, 3, 540, 590, (0, 0), :both),
  )
  bench.keep_sketch(chain_on(harbor, places).track.outline())
  before = copy bench
  step = bench.apply(:move(harbor[i], x, y)) else panic("no step")
  expect counts(bench) == expected and step.cost == cost and bench.puzzle.links == 300
  bench.keep_sketch([])
  bench.take_back(step)
  expect bench == before
}

test "a stored sketch that makes no chain, or a best one that doesn't win, is no loss" {
  var bench = harbor_bench()
  bench.keep_sketch([Point(1, 1)])
  bench.best_sketch = chain_on(harbor, border).track.outline()
  step = bench.apply(each(Edit.remove(harbor[4]), :move(harbor[4], 400, 100)))
  expect step is some(it) and it.cost is none
}

test "a best chain that outgrows the supply is kept, and can't be shared until there's more" {
  var bench = harbor_bench()
  win(edit bench, top_dip)
  _ = bench.apply(:resupply(151))
  _ = bench.apply(:move(harbor[4], 400, 100))
  expect bench.offer() == :lacks(:links(152))
  _ = bench.apply(:resupply(152))
  expect bench.offer() is :ready(_)
}

test "a move doesn't make a best chain of one that was forgotten, or that never won" {
  var bench = harbor_bench()
  win(edit bench, top_dip)
  _ = bench.apply(:move(harbor[3], 560, 150))
  if each(true, false) { bench.best_sketch = copy bench.sketch }
  _ = bench.apply(:move(bench.puzzle.wall[3], 560, 350))
  expect counts(bench) == (151, 0)
}

test "a stored bench that breaks a limit can't be read" {
  text = json.encode(harbor_bench())
  expect json.try_decode<Bench>(text) == harbor_bench()
  (good, bad) = each(("Harbor", " "), (":300", ":0"), (":560", ":900"), ("whale", "hen"))
  expect text.contains(good) and json.try_decode<Bench>(text.replace(good, bad)) is none
}

test "every toy and six idlers can be added, and no more" {
  set_time_limit(2m)
  var bench = Bench()
  for kind in Toy.all { _ = bench.apply(:add(:toy(kind, :clockwise))) }
  expect bench.apply(:add(:toy(:hen, :counterclockwise))) fails Breach.second_toy(:hen)
  for _ in 0..6 { _ = bench.apply(:add(:idler)) }
  expect bench.puzzle.wall.size == 15
  expect bench.apply(:add(:idler)) fails Breach.too_many_idlers
}

// Each square of toys leaves a hole that only 23 teeth fit, and only at its very middle.
test "a toy is refused for want of room only when there's none for the smallest" {
  set_time_limit(2m)
  toys =
    List.filled_by(6, i => toy(Toy.all[i], 230 + i / 2 * 300, 200 + i % 2 * 300, 30, :clockwise))
  wall =
    [crank_at(1000, 350), idler(1020, 100, 10), idler(1020, 600, 10), idler(380, 350, 10)] + toys
  whale = Role.toy(:whale, :clockwise)
  expect find_room(wall, whale) == toy(:whale, 680, 350, 23, :clockwise)
  expect find_room(wall + [idler(680, 350, 10)], whale) fails Breach.no_room
}
