// The cases that came with the ticket for lists of containers, run through the real main.
import server/scenarios { CommandResult, run_command }
import ./main

const hold = `
  "weight_kg": 40000, "cg_m": 19, "cg_range_m": {"forward": 18.6, "aft": 19.4},
  "positions": {
    "11": {"max_weight_kg": 3000, "arm_m": 10,
      "space_m": {"x": {"from": 9, "to": 11}, "y": {"from": -1, "to": 1}, "z": {"from": 0, "to": 2}}},
    "12": {"max_weight_kg": 3000, "arm_m": 12,
      "space_m": {"x": {"from": 11, "to": 13}, "y": {"from": -1, "to": 1}, "z": {"from": 0, "to": 2}}},
    "31": {"max_weight_kg": 3000, "arm_m": 26,
      "space_m": {"x": {"from": 25, "to": 27}, "y": {"from": -1, "to": 1}, "z": {"from": 0, "to": 2}}},
    "41": {"max_weight_kg": 3000, "arm_m": 30,
      "space_m": {"x": {"from": 29, "to": 31}, "y": {"from": -1, "to": 1}, "z": {"from": 0, "to": 2}}}
  }
  `

const flight = `
  "flight": {
    "tanks": {"WING": {"max_weight_kg": 8000, "arm_m": 19}},
    "max_zero_fuel_kg": 46000, "max_takeoff_kg": 54000, "max_landing_kg": 50000,
    "envelope": [
      {"weight_kg": 40000, "forward": 18.7, "aft": 19.3},
      {"weight_kg": 54000, "forward": 18.8, "aft": 19.2}
    ]
  }
  `

const segregation = `{"separation_m": {"3": {"3": 0, "5.1": 3}, "5.1": {"5.1": 0}}}`

const containers = `
  {
    "MAIL": {"weight_kg": 1500, "size_m": {"length": 1.5, "width": 2, "height": 1.6}, "classes": []},
    "BLEACH": {"weight_kg": 600, "size_m": {"length": 1.5, "width": 2, "height": 1.6}, "classes": ["5.1"]},
    "PAINT": {"weight_kg": 500, "size_m": {"length": 1.5, "width": 2, "height": 1.6}, "classes": ["3"]},
    "PARTS": {"weight_kg": 1600, "size_m": {"length": 1.5, "width": 2, "height": 1.6}, "classes": []}
  }
  `

const full_hold = `
  "aboard": [
    {"container": "MAIL", "position": "11"}, {"container": "BLEACH", "position": "12"},
    {"container": "PAINT", "position": "31"}, {"container": "PARTS", "position": "41"}
  ]
  `

fn object(members: [Text]) -> Text { "\{" + members.join(", ") + "}" }

fn unload(names: [Text]) -> Text {
  list = names.map(name => "\"{name}\"").join(", ")
  object([`"action": "unload"`, "\"containers\": [{list}]"])
}

// A plan with one stop, on one line.
fn at_lisbon(steps: [Text], aboard: Str = full_hold) -> Text {
  stop = object([`"name": "LIS"`, "\"steps\": [{steps.join(", ")}]"])
  object([aboard.replace("\n", " "), "\"stops\": [{stop}]"])
}

fn expect_outcome(aircraft: [Text], plan: Str, outcome: CommandResult) {
  aircraft_text = object(aircraft)
  files: List<(Str, [u8])> = [
    ("aircraft", aircraft_text.bytes),
    ("table", segregation.bytes),
    ("containers", containers.bytes),
    ("plan", plan.bytes),
  ]
  scenarios.run(main.main, autostart: false, files: files, () => {
    expect run_command("aircraft table containers plan") == outcome
  })
}

test "a list is one step of a trip, and leaves the fuel as it was" with scenarios {
  stops = `
    "stops": [
      {"name": "FRA", "steps": []},
      {"name": "LIS", "landing_fuel_kg": {"WING": 4500},
       "steps": [{"action": "unload", "containers": ["PAINT", "BLEACH"]}]},
      {"name": "FNC", "landing_fuel_kg": {"WING": 2000},
       "steps": [{"action": "unload", "containers": ["PARTS", "MAIL"]}]}
    ]
    `
  stdout = """
    Step  Stop  Action               Weight (kg)  CG (m)  Result
       0        start                      51200  19.066  ok
       1  FRA   takeoff                    51200  19.066  ok
       2  LIS   landing                    48700  19.070  ok
       3  LIS   unload 2 containers        47600  19.086  ok
       4  LIS   takeoff                    47600  19.086  ok
       5  FNC   landing                    45100  19.091  ok
       6  FNC   unload 2 containers        42000  19.000  ok

    PASS: 7 stages checked, none failed

    """
  plan = object([`"fuel_kg": {"WING": 7000}`, full_hold, stops])
  expect_outcome([hold, flight], plan, CommandResult { stdout })
}

test "a listed container may come back, and a list of one reads as its name" with scenarios {
  plan = at_lisbon([
    unload(["BLEACH", "PAINT", "PARTS"]),
    `{"action": "load", "container": "PAINT", "position": "41"}`,
    unload(["MAIL"]),
    `{"action": "unload", "container": "PAINT"}`,
  ])
  stdout = """
    Step  Stop  Action               CG (m)  Result
       0        start                19.077  ok
       1  LIS   unload 3 containers  18.675  ok
       2  LIS   load PAINT at 41     18.810  ok
       3  LIS   unload MAIL          19.136  ok
       4  LIS   unload PAINT         19.000  ok

    PASS: 5 stages checked, none failed

    """
  expect_outcome([hold], plan, CommandResult { stdout })
}

test "a list that leaves the aircraft out of balance fails" with scenarios {
  plan = at_lisbon([unload(["PAINT", "BLEACH", "MAIL"]), unload(["PARTS"])])
  stdout = """
    Step  Stop  Action               CG (m)  Result
       0        start                19.077  ok
       1  LIS   unload 3 containers  19.424  FAIL
       2  LIS   unload PARTS         19.000  ok

    step 1 (LIS, unload 3 containers): balance: PARTS at 41: CG 19.424 m is behind the aft limit, 19.4 m

    FAIL: 3 stages checked, 1 failed

    """
  expect_outcome([hold], plan, CommandResult { exit_code: 1, stdout })
}

test "a list that ends a failure passes" with scenarios {
  aboard = `
    "aboard": [
      {"container": "PAINT", "position": "11"}, {"container": "BLEACH", "position": "12"},
      {"container": "PARTS", "position": "31"}
    ]
    `
  stdout = """
    Step  Stop  Action               CG (m)  Result
       0        start                19.059  FAIL
       1  LIS   unload 2 containers  19.269  ok

    step 0 (start): segregation: PAINT at 11, BLEACH at 12: classes 3 and 5.1 need 3 m between them, but are 0 m apart

    Never aboard, so not checked: MAIL
    FAIL: 2 stages checked, 1 failed

    """
  plan = at_lisbon([unload(["PAINT", "BLEACH"])], aboard)
  expect_outcome([hold], plan, CommandResult { exit_code: 1, stdout })
}

test "an impossible list, or a mistake in one, gets no verdict" with scenarios {
  (steps, message): (List<Text>, Str) = each(
    (
      [unload(["PAINT"]), unload(["BLEACH", "PAINT", "PARTS"])],
      " step 2 (LIS, unload 3 containers): container PAINT isn't aboard",
    ),
    (
      [unload(["BLEACH", "PAINT", "BLEACH"])],
      " step 1 (LIS, unload 3 containers): container BLEACH isn't aboard",
    ),
    ([unload([])], "1: stops[0].steps[0].containers: needs one or more names"),
    (
      [`{"action": "unload", "containers": ["PAINT"], "container": "BLEACH"}`],
      "1: stops[0].steps[0]: can't have both `container` and `containers`",
    ),
  )
  stderr = "holdcheck: plan:{message}\n"
  expect_outcome([hold], at_lisbon(steps), CommandResult { exit_code: 2, stderr })
}
