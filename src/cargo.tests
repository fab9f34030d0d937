import ./samples { container_of, stowed_at }

fn breaches_of(container: Container) -> List<LimitBreach> {
  limit_breaches(stowed_at(10, container))
}

test "a container may be exactly as heavy and as large as its position allows" {
  expect breaches_of(container_of(1000)) == []
}

test "a gram too much is too heavy" {
  expect breaches_of(container_of(1000.001)) == [:too_heavy(1000.001)]
}

test "a millimeter too much in any direction is too large" {
  size = each(
    Dimensions { length: 2.001, width: 1, height: 1 },
    Dimensions { length: 1, width: 1.501, height: 1 },
    Dimensions { length: 1, width: 1, height: 1.001 },
  )
  expect breaches_of(Container { ..container_of(1), size_m: size }) == [:too_large]
}

test "a missing weight is a breach, and doesn't hide another" {
  large = Container { ..container_of(none), size_m: Dimensions { length: 3, width: 3, height: 3 } }
  expect breaches_of(large) == [:missing_weight, :too_large]
}

test "a weight that's left out or null is missing" {
  weight = each("", `"weight_kg":null,`)
  text = `{` + weight + `"size_m":{"length":1,"width":1,"height":1},"classes":[]}`
  expect json.decode_strict<Container>(text).weight_kg is none
}

test "a container isn't read with a false weight, or without its classes" {
  fields = each(
    `"weight_kg":0,"classes":[]`,
    `"weight_kg":-5,"classes":[]`,
    `"weight_kg":1000.0004,"classes":[]`,
    `"weight_kg":5`,
    `"weight_kg":5,"classes":null`,
  )
  text = `{"size_m":{"length":1,"width":1,"height":1},` + fields + `}`
  expect json.decode_strict<Container>(text) fails json.Error { .. }
}

test "every class in a file is read once, in the order that it first comes" (given: List<Text>) {
  var expected = List<Text>()
  for name in given { expected.push_unique(name) }

  expect json.decode_strict<Classes>(json.encode(given + given)).names == expected
}
