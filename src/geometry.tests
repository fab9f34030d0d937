fn cube(x: Coordinate, y: Coordinate, z: Coordinate) -> Space {
  Space {
    x: Span { from: x, to: x + 1 },
    y: Span { from: y, to: y + 1 },
    z: Span { from: z, to: z + 1 },
  }
}

test "distance is measured between the nearest edges" {
  expect cube(0, 0, 0).distance(cube(3, 0, 0)) == 2
  expect cube(3, 0, 0).distance(cube(0, 0.5, 0)) == 2
  expect cube(0, 0, 0).distance(cube(3, -4, 7)) == 7
}

test "a distance is never rounded up" {
  expect cube(0, 0, 0).distance(cube(3, 3, 3)) == 3.464
  expect cube(0, 0, 0).distance(cube(3, 2, 2)) == 2.449
  expect cube(0, 0, 0).distance(cube(2, 2, 3.999)) == 3.315
}

test "spaces that touch are no distance apart, and don't overlap" {
  neighbor = each(cube(1, 0, 0), cube(0, -1, 0), cube(0, 0, 1))
  expect cube(0, 0, 0).distance(neighbor) == 0
  expect not cube(0, 0, 0).overlaps(neighbor)
}

test "a millimeter in common is an overlap" {
  expect cube(0, 0, 0).overlaps(cube(0.999, 0.999, -0.999))
  expect cube(0, 0, 0).overlaps(cube(0, 0, 0))
}

test "the farthest corners don't overflow" {
  expect cube(-100_000, -100_000, -100_000).distance(cube(99_999, 99_999, 99_999)) == 346_406.697
}

test "an empty or backward span is refused" {
  expect json.decode_strict<Span>(each(`{"from":2,"to":2}`, `{"from":2,"to":1}`)) fails json.Error {
    ..,
  }
}
