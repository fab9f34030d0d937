// The maximum weights and the envelope, on the ramp and in the air.
import server/scenarios { CommandResult }
import ./command { Files, flight_example, full_freighter }
import ./plan { Placement }
import ./samples { container_of, failures_in, fuel_of, leg_inputs, sample_flight, unload_list }

test "each state may be at its own maximum weight, but not a gram over" {
  expect failures_in(leg_inputs(2000, fuel_of(2000, 500), fuel_of(1000, 0))) == []
  expect failures_in(leg_inputs(2000.001, fuel_of(0, 0), fuel_of(0, 0))) == [
    "1 (FRA, takeoff): aircraft weight: A at P20: zero-fuel weight 11000.001 kg is over the limit, 11000 kg",
  ]
  expect failures_in(leg_inputs(2000, fuel_of(2000, 500.001), fuel_of(1000.001, 0))) == [
    "0 (start): aircraft weight: A at P20: ramp weight 13500.001 kg is over the limit, 13500 kg",
    "1 (FRA, takeoff): aircraft weight: A at P20: takeoff weight 13500.001 kg is over the limit, 13500 kg",
    "2 (LIS, landing): aircraft weight: A at P20: landing weight 12000.001 kg is over the limit, 12000 kg",
  ]
}

test "the ramp limit holds after an unload, but not at takeoff or landing, or partway" {
  var inputs = leg_inputs(1000, fuel_of(0, 0), fuel_of(0, 0))
  inputs.aircraft.flight = Flight { ..sample_flight(), max_ramp_kg: 8999.999 }
  inputs.containers["B"] = container_of(1)
  inputs.plan.aboard.push(Placement { container: "B", position: "P22" })
  inputs.plan.stops[1].steps = [unload_list(["A", "B"])]
  expect failures_in(inputs) == [
    "0 (start): aircraft weight: A at P20, B at P22: ramp weight 10001 kg is over the limit, 8999.999 kg",
    "3 (LIS, unload 2 containers): aircraft weight: no containers aboard: ramp weight 9000 kg is over the limit, 8999.999 kg",
  ]
}

test "the envelope's failures follow the balance's, and an empty aircraft is checked too" {
  var inputs = leg_inputs(1, fuel_of(0, 1500), fuel_of(0, 0.001))
  inputs.plan.aboard = []
  inputs.aircraft.weight_kg = 8999.999
  inputs.aircraft.cg_m = 19.499
  inputs.aircraft.cg_range_m.aft = 20.9
  balance = "balance: no containers aboard: CG 21 m is behind the aft limit, 20.9 m"
  expect failures_in(inputs) == [
    "0 (start): {balance}",
    "1 (FRA, takeoff): {balance}",
    "1 (FRA, takeoff): envelope: no containers aboard: zero-fuel weight 8999.999 kg is outside the envelope",
    "1 (FRA, takeoff): envelope: no containers aboard: takeoff CG 21 m is behind the aft limit, 20.874 m at 10499.999 kg",
    "2 (LIS, landing): envelope: no containers aboard: landing CG 19.499 m is ahead of the forward limit, 19.5 m at 9000 kg",
  ]
}

test "with an unweighed container aboard, the states add no lines" {
  var inputs = leg_inputs(none, fuel_of(2000, 0), fuel_of(0, 0))
  inputs.aircraft.weight_kg = 20_000
  expect failures_in(inputs).map(text => "{text.split_text(": ").list()[1]}")
    == ["missing weight", "balance", "missing weight", "balance", "missing weight", "balance"]
}

test "a flight that's exactly at its limits passes" with scenarios {
  stdout = """
    Step  Stop  Action            Weight (kg)  CG (m)  Result
       0        start                   40000  19.000  ok
       1  FRA   load MAIL at 11         41540  18.666  ok
       2  FRA   load PARTS at 41        44000  19.300  ok
       3  FRA   fuel to 10000 kg        54000  19.200  ok
       4  FRA   takeoff                 54000  19.200  ok
       5  LIS   landing                 48000  19.275  ok
       6  LIS   unload MAIL             46460  19.582  ok
       7  LIS   unload PARTS            44000  19.000  ok

    PASS: 8 stages checked, none failed

    """
  expect full_freighter().check() == CommandResult { stdout }
}

test "one more gram fails every state" with scenarios {
  stdout = """
    Step  Stop  Action            Weight (kg)  CG (m)  Result
       0        start                   40000  19.000  ok
       1  FRA   load MAIL at 11         41540  18.666  ok
       2  FRA   load PARTS at 41        44001  19.300  ok
       3  FRA   fuel to 10000 kg        54001  19.200  FAIL
       4  FRA   takeoff                 54001  19.200  FAIL
       5  LIS   landing                 48001  19.275  FAIL
       6  LIS   unload MAIL             46461  19.582  ok
       7  LIS   unload PARTS            44000  19.000  ok

    step 3 (FRA, fuel to 10000 kg): aircraft weight: MAIL at 11, PARTS at 41: ramp weight 54000.001 kg is over the limit, 54000 kg
    step 4 (FRA, takeoff): aircraft weight: MAIL at 11, PARTS at 41: zero-fuel weight 44000.001 kg is over the limit, 44000 kg
    step 4 (FRA, takeoff): envelope: MAIL at 11, PARTS at 41: zero-fuel CG 19.301 m is behind the aft limit, 19.3 m at 44000.001 kg
    step 4 (FRA, takeoff): aircraft weight: MAIL at 11, PARTS at 41: takeoff weight 54000.001 kg is over the limit, 54000 kg
    step 4 (FRA, takeoff): envelope: MAIL at 11, PARTS at 41: takeoff weight 54000.001 kg is outside the envelope
    step 5 (LIS, landing): aircraft weight: MAIL at 11, PARTS at 41: landing weight 48000.001 kg is over the limit, 48000 kg

    FAIL: 8 stages checked, 3 failed

    """
  files = full_freighter().edited("containers", "2460", "2460.001")
  expect files.check() == CommandResult { exit_code: 1, stdout }
}

// The example's trip, with full tanks just before FRA's own fuel step.
fn overfueled() -> Files {
  fueling = `{"action": "fuel", "fuel_kg": {"WING": 8000, "CENTER": 2000}}`
  flight_example().edited("plan", fueling, "{fueling.replace("2000", "4000")}, {fueling}")
}

fn overfueled_table(result: Str) -> Text {
  """
    Step  Stop  Action             Weight (kg)  CG (m)  Result
       0        start                    38550  18.698  ok
       1  FRA   load PARTS at 42         39650  18.945  ok
       2  FRA   load PAINT at 41         40471  19.088  ok
       3  FRA   load BLEACH at 12        41111  18.943  ok
       4  FRA   fuel to 12000 kg         51611  18.814  {result}
       5  FRA   fuel to 10000 kg         49611  18.866  ok
       6  FRA   takeoff                  49611  18.866  ok
       7  LIS   landing                  42811  18.938  ok
       8  LIS   unload PAINT             41990  18.800  ok
       9  LIS   unload BLEACH            41350  18.939  ok
      10  LIS   fuel to 6500 kg          44650  18.929  ok
      11  LIS   takeoff                  44650  18.929  ok
      12  FNC   landing                  40550  18.942  ok
      13  FNC   unload PARTS             39450  18.700  ok

    """
}

test "too much weight on the ground fails, even if it's drained before takeoff" with scenarios {
  stdout = overfueled_table("FAIL") + """

    step 4 (FRA, fuel to 12000 kg): aircraft weight: MAIL at 11, PARTS at 42, PAINT at 41, BLEACH at 12: ramp weight 51610.5 kg is over the limit, 50000 kg

    FAIL: 14 stages checked, 1 failed

    """
  files = each(overfueled(), overfueled().with_ramp_limit("null"))
  expect files.check() == CommandResult { exit_code: 1, stdout }
}

test "the aircraft may be exactly at a ramp limit of its own, but not a gram over" with scenarios {
  stdout = overfueled_table("ok") + "\nPASS: 14 stages checked, none failed\n"
  expect overfueled().with_ramp_limit("51610.5").check() == CommandResult { stdout }
  expect overfueled().with_ramp_limit("51610.499").check().exit_code == 1
}

test "a ramp limit below the takeoff's holds from the start, and its line is last" with scenarios {
  plan = `
    {"fuel_kg": {"WING": 8000, "CENTER": 4000}, "aboard": [{"container": "MAIL", "position": "11"}],
     "stops": []}
    `
  stdout = """
    Step  Stop  Action  Weight (kg)  CG (m)  Result
       0        start         49050  18.613  FAIL

    step 0 (start): balance: MAIL at 11: CG 18.613 m is ahead of the forward limit, 18.65 m
    step 0 (start): aircraft weight: MAIL at 11: ramp weight 49050 kg is over the limit, 49049.999 kg

    Never aboard, so not checked: PARTS, PAINT, BLEACH
    No takeoff checked after step 0: the plan has no stop to land at
    FAIL: 1 stage checked, 1 failed

    """
  files = flight_example()
    .with_ramp_limit("49049.999")
    .edited("aircraft", `"forward": 18.2`, `"forward": 18.65`)
    .having("plan", plan)
  expect files.check() == CommandResult { exit_code: 1, stdout }
}

// With empty tanks the CG is at 19 m, which is in the envelope.
test "the zero-fuel state isn't held to `cg_range_m`" with scenarios {
  plan = `
    {"fuel_kg": {"WING": 6000, "CENTER": 2000}, "stops": [
      {"name": "FRA", "steps": []},
      {"name": "LIS", "landing_fuel_kg": {"WING": 2000, "CENTER": 2000}, "steps": []}
    ]}
    `
  stdout = """
    Step  Stop  Action   Weight (kg)  CG (m)  Result
       0        start          44000  18.905  ok
       1  FRA   takeoff        44000  18.905  ok
       2  LIS   landing        40000  18.915  ok

    PASS: 3 stages checked, none failed

    """
  files = flight_example()
    .with_ramp_limit("null")
    .edited("aircraft", `"aft": 19.5`, `"aft": 18.95`)
    .having("containers", `{}`)
    .having("plan", plan)
  expect files.check() == CommandResult { stdout }
}
