const eastward = Line(Point(0, 0), Point(10, 0))

test "the distance to a line is to its nearest point, which may be an end" {
  expect eastward.distance(Point(4, 3)) == 3.0
  expect eastward.distance(Point(13, 4)) == 5.0
  expect Line(Point(1, 1), Point(1, 1)).distance(Point(4, 5)) == 5.0
}

test "down the screen is on the right of someone who walks east" {
  expect eastward.rightness(Point(5, 2)) > 0.0
  expect eastward.rightness(Point(5, -2)) < 0.0
}

test "an angle moves by whole turns only" {
  expect angle_near(tau - 0.25, 0.0).is_near(-0.25, 1e-9)
  expect angle_near(0.25, tau).is_near(tau + 0.25, 1e-9)
}

test "the shortest way between two lines may start or end partway along either" {
  upright = Line(Point(4, 9), Point(4, 3))
  expect eastward.shortest_to(upright) == Line(Point(4, 0), Point(4, 3))
  expect upright.shortest_to(eastward) == Line(Point(4, 3), Point(4, 0))
}
