test "a range can't be backward" {
  expect json.decode_strict<Range>(`{"forward":2,"aft":2}`) == Range { forward: 2, aft: 2 }
  expect json.decode_strict<Range>(`{"forward":2.001,"aft":2}`) fails json.Error { .. }
}

fn read_position(arm: Str) -> Position {
  space = `{"x":{"from":4,"to":6},"y":{"from":0,"to":1},"z":{"from":0,"to":1}}`
  json.decode_strict<Position>(`{"max_weight_kg":1,"arm_m":` + arm + `,"space_m":` + space + `}`)
}

test "a position's weight can't act outside it" {
  expect read_position("5.25").arm_m == 5.25
  expect read_position(each("3.999", "6.001")) fails json.Error { .. }
}
