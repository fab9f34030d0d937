import server/scenarios { CommandResult }
import ./command { example }
import ./samples { container_of, stowed_at }

fn breaches_of(container: Container) -> List<LimitBreach> {
  limit_breaches(stowed_at(10, container))
}

test "a container may be exactly as heavy and as large as its position allows" {
  expect breaches_of(container_of(1000)) == []
}

test "a gram too much is too heavy" {
  expect breaches_of(container_of(1000.001)) == [:too_heavy(1000.001)]
}

test "a millimeter too much in any direction is too large" {
  size = each(
    Dimensions { length: 2.001, width: 1, height: 1 },
    Dimensions { length: 1, width: 1.501, height: 1 },
    Dimensions { length: 1, width: 1, height: 1.001 },
  )
  expect breaches_of(Container { ..container_of(1), size_m: size }) == [:too_large]
}

test "a missing weight is a breach, and doesn't hide another" {
  large = Container { ..container_of(none), size_m: Dimensions { length: 3, width: 3, height: 3 } }
  expect breaches_of(large) == [:missing_weight, :too_large]
}

test "a weight that's left out or null is missing" {
  weight = each("", `"weight_kg":null,`)
  text = `{` + weight + `"size_m":{"length":1,"width":1,"height":1},"classes":[]}`
  expect json.decode_strict<Container>(text).weight_kg is none
}

test "a container isn't read with a false weight, or without its classes" {
  fields = each(
    `"weight_kg":0,"classes":[]`,
    `"weight_kg":-5,"classes":[]`,
    `"weight_kg":1000.0004,"classes":[]`,
    `"weight_kg":5`,
    `"weight_kg":5,"classes":null`,
  )
  text = `{"size_m":{"length":1,"width":1,"height":1},` + fields + `}`
  expect json.decode_strict<Container>(text) fails json.Error { .. }
}

test "every class in a file is read once, in the order that it first comes" (given: List<Text>) {
  var expected = List<Text>()
  for name in given { expected.push_unique(name) }

  expect json.decode_strict<Classes>(json.encode(given + given)).names == expected
}

test "a container passes at its position's limits, but not past them or in its space"
    with scenarios {
  plan = `
    {"stops": [{"name": "FRA", "steps": [
      {"action": "load", "container": "MAIL", "position": "11"},
      {"action": "load", "container": "PARTS", "position": "12"},
      {"action": "unload", "containers": ["PARTS"]},
      {"action": "load", "container": "BLEACH", "position": "11"}
    ]}]}
    `
  stdout = """
    Step  Stop  Action             CG (m)  Result
       0        start              18.900  ok
       1  FRA   load MAIL at 11    18.619  ok
       2  FRA   load PARTS at 12   18.393  FAIL
       3  FRA   unload PARTS       18.619  ok
       4  FRA   load BLEACH at 11  18.466  FAIL

    step 2 (FRA, load PARTS at 12): weight limit: PARTS at 12: 1134.001 kg is over the position's 1134 kg
    step 2 (FRA, load PARTS at 12): size limit: PARTS at 12: 1.6 x 2.5 x 1.201 m doesn't fit the position's 1.6 x 2.5 x 1.2 m
    step 4 (FRA, load BLEACH at 11): overlap: MAIL at 11, BLEACH at 11: they take the same space

    Never aboard, so not checked: PAINT
    FAIL: 5 stages checked, 2 failed

    """
  size = `, "size_m": {"length": 1.53, "width": 2.44, "height": 1.14}`
  exact_size = `, "size_m": {"length": 1.6, "width": 2.5, "height": 1.2}`
  files = example()
    .edited("containers", "1050{size}", "1134{exact_size}")
    .edited("containers", "1100{size}", "1134.001{exact_size.replace("1.2", "1.201")}")
    .having("plan", plan)
  expect files.check() == CommandResult { exit_code: 1, stdout }
}
