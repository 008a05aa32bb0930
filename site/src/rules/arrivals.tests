type Code = c | a | b

test "windows are listed once, in the order first opened, whatever the clock says" (
  opened: List<(Code, i32)>,
) {
  var arrivals = Map<Text, Arrival>(), first_opened = List<Text>()
  for (code, now_ms) in opened {
    if new_arrival(arrivals, code.name, now_ms) is some(arrival) { arrivals[code.name] = arrival }
    if not first_opened.has(code.name) { first_opened.push(code.name) }
  }

  expect in_order(arrivals) == first_opened
}

test "a window comes after one that was opened earlier, even if its tab hadn't heard of that" {
  var arrivals = Map<Text, Arrival>()
  for (code, now_ms) in [("b", 1000), ("a", 1001)] {
    arrivals[code] = new_arrival(Map(), code, now_ms) else panic("it's new")
  }

  expect in_order(arrivals) == ["b", "a"]
}

test "every tab lists two that were opened at once in the same order" {
  arrivals = Map.of(each(["a", "b"], ["b", "a"]), code => ("{code}", Arrival { turn: 1 }))
  expect in_order(arrivals) == ["a", "b"]
}
