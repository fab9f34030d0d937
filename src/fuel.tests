import ./samples { fuel_of, sample_tanks }

test "each tank's fuel acts at that tank's arm, in whatever order they're listed" {
  backward: FuelList = Map.of_pairs([("TAIL", 0.5), ("WING", 2)])
  fuel = fill(sample_tanks(), each(fuel_of(2, 0.5), backward))
  expect fuel.grams == 2500 and fuel.moment == 2000 * 20_000 + 500 * 30_000
}

test "a tank may be empty or full, but not a gram over" {
  expect fill(sample_tanks(), fuel_of(0, 0)) == Fuel.empty()
  expect fill(sample_tanks(), fuel_of(2000, 1500)).grams == 3_500_000
  expect fill(sample_tanks(), fuel_of(0, 1500.001)) fails :wrong_tanks([:overfilled("TAIL", _)])
}

test "every tank at fault is named" {
  list: FuelList = Map.of_pairs([("WING", 2001), ("TALE", 0)])
  expect tank_faults(sample_tanks(), list)
    == [:unknown("TALE"), :overfilled("WING", 2000), :omitted("TAIL")]
}

test "an aircraft with `flight` needs a list, even if it has no tanks" {
  expect fill(each(sample_tanks(), Map<Text, Tank>()), none) fails :missing
  expect fill(Map<Text, Tank>(), FuelList()) == Fuel.empty()
}

test "an aircraft without `flight` takes no list, not even an empty one" {
  expect fill(none, none) == Fuel.empty()
  expect fill(none, each(fuel_of(0, 0), FuelList())) fails :no_flight
}
