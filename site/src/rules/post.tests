type Code = c | a | b

test "windows are listed once, in the order first opened" (opened: List<Code>) {
  var post = Map<Text, Arrival>(), first_opened = List<Text>()
  for code in opened {
    if new_arrival(post, code.name) is some(arrival) { post[code.name] = arrival }
    if not first_opened.has(code.name) { first_opened.push(code.name) }
  }

  expect in_order(post) == first_opened
}

test "every tab lists two that were opened at once in the same order" {
  post = Map.of(each(["a", "b"], ["b", "a"]), code => ("{code}", Arrival { turn: 1 }))
  expect in_order(post) == ["a", "b"]
}
