test "the axes have round ticks that reach past the largest figure" {
  expect Scale(0.0).ticks() == [0, 1, 2, 3, 4]
  expect Scale(20.0).ticks() == [0, 5, 10, 15, 20, 25]
  expect Scale(138.0) == Scale { step: 20, steps: 8 }
}

test "expected runs to the right, and actual runs up" {
  expect Scale(20.0).point(25.0, 0.0) == Point { x: right, y: bottom }
  expect Scale(20.0).point(0.0, 25.0) == Point { x: left, y: top }
}

test "with 25 expected, the band runs from 15 to 36" {
  scale = Scale(20.0)
  edge = scale.luck_outline().filter(corner => corner.x == right)
  expect edge == [scale.point(25.0, 36.0), scale.point(25.0, 15.0)]
}

test "a name moves aside for a neighbor, and is dropped in a crowd" {
  dot = Point { x: 300.0, y: 200.0 }
  expect place_names([dot, Point { x: 330.0, y: 200.0 }], ["Rosa", "Dean"]).map(one => one?.x)
    == [some(-35.0), some(35.0)]
  expect place_names([dot; 5], List.filled(5, "Rosa")).count(one => one is none) == 1
}

test "a long name keeps further off, and needs more room" {
  dots = [Point { x: 300.0, y: 200.0 }, Point { x: 390.0, y: 200.0 }]
  expect place_names(dots, ["Sam", "Ana"])[0]?.x == 35.0
  expect place_names(dots, ["Sam Ortega", "Ana"])[0]?.x == -53.0
}
