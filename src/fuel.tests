import server/scenarios { CommandResult }
import ./command { flight_example, full_freighter }
import ./samples {
  container_of, flight_inputs, fuel_of, fuel_to, load, passed_stages, sample_tanks, unload,
}

test "each tank's fuel acts at that tank's arm, in whatever order they're listed" {
  backward: FuelList = Map.of_pairs([("TAIL", 0.5), ("WING", 2)])
  fuel = fill(sample_tanks(), each(fuel_of(2, 0.5), backward))
  expect fuel.grams == 2500 and fuel.moment == 2000 * 20_000 + 500 * 30_000
}

test "a tank may be empty or full, but not a gram over" {
  expect fill(sample_tanks(), fuel_of(0, 0)) == Fuel.empty()
  expect fill(sample_tanks(), fuel_of(2000, 1500)).grams == 3_500_000
  expect fill(sample_tanks(), fuel_of(0, 1500.001)) fails :wrong_tanks([:overfilled("TAIL", _)])
}

test "every tank at fault is named" {
  list: FuelList = Map.of_pairs([("WING", 2001), ("TALE", 0)])
  expect tank_faults(sample_tanks(), list)
    == [:unknown("TALE"), :overfilled("WING", 2000), :omitted("TAIL")]
}

test "an aircraft with `flight` needs a list, even if it has no tanks" {
  expect fill(each(sample_tanks(), Map<Text, Tank>()), none) fails :missing
  expect fill(Map<Text, Tank>(), FuelList()) == Fuel.empty()
}

test "an aircraft without `flight` takes no list, not even an empty one" {
  expect fill(none, none) == Fuel.empty()
  expect fill(none, each(fuel_of(0, 0), FuelList())) fails :no_flight
}

test "fuel counts from the start, and a fuel step gives the tanks' whole contents" {
  steps = [
    load("FORE", "P12"),
    unload("FORE"),
    fuel_to(fuel_of(0, 1000)),
    fuel_to(fuel_of(0, 1000)),
  ]
  var inputs = flight_inputs([("FORE", container_of(1000))], steps)
  inputs.plan.fuel_kg = fuel_of(0, 1000.001)
  expect passed_stages(inputs) == [false, true, false, true, true]
}

test "unloading is checked with the fuel that's left on landing" with scenarios {
  stdout = """
    Step  Stop  Action            Weight (kg)  CG (m)  Result
       0        start                   40000  19.000  ok
       1  FRA   load MAIL at 11         41540  18.666  ok
       2  FRA   load PARTS at 41        44000  19.300  ok
       3  FRA   fuel to 10000 kg        54000  19.200  ok
       4  FRA   takeoff                 54000  19.200  ok
       5  LIS   landing                 46000  19.287  ok
       6  LIS   unload MAIL             44460  19.609  FAIL
       7  LIS   unload PARTS            42000  19.000  ok

    step 6 (LIS, unload MAIL): balance: PARTS at 41: CG 19.609 m is behind the aft limit, 19.6 m

    FAIL: 8 stages checked, 1 failed

    """
  files = full_freighter(`{"WING": 2000, "CENTER": 0}`)
  expect files.check() == CommandResult { exit_code: 1, stdout }
}

test "a fuel step is checked only at its end, and a plan that fails is warned too" with scenarios {
  plan = `
    {"fuel_kg": {"WING": 0, "CENTER": 2000}, "stops": [{"name": "FRA", "steps": [
      {"action": "fuel", "fuel_kg": {"WING": 8000, "CENTER": 0}},
      {"action": "fuel", "fuel_kg": {"WING": 0, "CENTER": 0}},
      {"action": "fuel", "fuel_kg": {"WING": 0, "CENTER": 2000}}
    ]}]}
    `
  stdout = """
    Step  Stop  Action           Weight (kg)  CG (m)  Result
       0        start                  38000  18.921  ok
       1  FRA   fuel to 8000 kg        44000  18.964  ok
       2  FRA   fuel to 0 kg           36000  19.000  FAIL
       3  FRA   fuel to 2000 kg        38000  18.921  ok

    step 2 (FRA, fuel to 0 kg): balance: no containers aboard: CG 19 m is behind the aft limit, 18.98 m

    No takeoff checked after step 3: the plan has no stop to land at
    FAIL: 4 stages checked, 1 failed

    """
  files = flight_example()
    .edited("aircraft", `"aft": 19.5`, `"aft": 18.98`)
    .having("containers", `{}`)
    .having("plan", plan)
  expect files.check() == CommandResult { exit_code: 1, stdout }
}
