// The cases that came with the ticket for lists of containers, run through the real main.
import server/scenarios { CommandResult }
import ./command { Files, container_json, freighter, json_object }

const full_hold = `
  "aboard": [
    {"container": "MAIL", "position": "11"}, {"container": "BLEACH", "position": "12"},
    {"container": "PAINT", "position": "31"}, {"container": "PARTS", "position": "41"}
  ]
  `

// The freighter with four containers, and a range that's narrow enough for them to tip it.
fn narrow_freighter(plan: Str, has_flight: Bool) -> Files {
  containers = [
    container_json("MAIL", "1500"),
    container_json("BLEACH", "600", `["5.1"]`),
    container_json("PAINT", "500", `["3"]`),
    container_json("PARTS", "1600"),
  ]
  freighter(containers, plan, has_flight)
    .edited("aircraft", `18.4, "aft": 19.6`, `18.6, "aft": 19.4`)
}

fn unload_json(names: [Text]) -> Text {
  list = names.map(name => "\"{name}\"").join(", ")
  json_object([`"action": "unload"`, "\"containers\": [{list}]"])
}

// The plan has one stop, and is on one line.
fn at_lisbon(steps: [Text], aboard: Str = full_hold) -> Files {
  stop = json_object([`"name": "LIS"`, "\"steps\": [{steps.join(", ")}]"])
  plan = json_object([aboard.replace("\n", " "), "\"stops\": [{stop}]"])
  narrow_freighter(plan, has_flight: false)
}

test "a list is one step of a trip, and leaves the fuel as it was" with scenarios {
  stops = `
    "stops": [
      {"name": "FRA", "steps": []},
      {"name": "LIS", "landing_fuel_kg": {"WING": 4500, "CENTER": 0},
       "steps": [{"action": "unload", "containers": ["PAINT", "BLEACH"]}]},
      {"name": "FNC", "landing_fuel_kg": {"WING": 2000, "CENTER": 0},
       "steps": [{"action": "unload", "containers": ["PARTS", "MAIL"]}]}
    ]
    `
  stdout = """
    Step  Stop  Action               Weight (kg)  CG (m)  Result
       0        start                      51200  19.066  ok
       1  FRA   takeoff                    51200  19.066  ok
       2  LIS   landing                    48700  19.070  ok
       3  LIS   unload 2 containers        47600  19.086  ok
       4  LIS   takeoff                    47600  19.086  ok
       5  FNC   landing                    45100  19.091  ok
       6  FNC   unload 2 containers        42000  19.000  ok

    PASS: 7 stages checked, none failed

    """
  plan = json_object([`"fuel_kg": {"WING": 7000, "CENTER": 0}`, full_hold, stops])
  files = narrow_freighter(plan, has_flight: true)
    .edited("aircraft", `"max_zero_fuel_kg": 44000`, `"max_zero_fuel_kg": 46000`)
    .edited("aircraft", `"max_landing_kg": 48000`, `"max_landing_kg": 50000`)
  expect files.check() == CommandResult { stdout }
}

test "a listed container may come back, and a list of one reads as its name" with scenarios {
  files = at_lisbon([
    unload_json(["BLEACH", "PAINT", "PARTS"]),
    `{"action": "load", "container": "PAINT", "position": "41"}`,
    unload_json(["MAIL"]),
    `{"action": "unload", "container": "PAINT"}`,
  ])
  stdout = """
    Step  Stop  Action               CG (m)  Result
       0        start                19.077  ok
       1  LIS   unload 3 containers  18.675  ok
       2  LIS   load PAINT at 41     18.810  ok
       3  LIS   unload MAIL          19.136  ok
       4  LIS   unload PAINT         19.000  ok

    PASS: 5 stages checked, none failed

    """
  expect files.check() == CommandResult { stdout }
}

test "a list that leaves the aircraft out of balance fails" with scenarios {
  files = at_lisbon([unload_json(["PAINT", "BLEACH", "MAIL"]), unload_json(["PARTS"])])
  stdout = """
    Step  Stop  Action               CG (m)  Result
       0        start                19.077  ok
       1  LIS   unload 3 containers  19.424  FAIL
       2  LIS   unload PARTS         19.000  ok

    step 1 (LIS, unload 3 containers): balance: PARTS at 41: CG 19.424 m is behind the aft limit, 19.4 m

    FAIL: 3 stages checked, 1 failed

    """
  expect files.check() == CommandResult { exit_code: 1, stdout }
}

test "a list that ends a failure passes" with scenarios {
  aboard = `
    "aboard": [
      {"container": "PAINT", "position": "11"}, {"container": "BLEACH", "position": "12"},
      {"container": "PARTS", "position": "31"}
    ]
    `
  stdout = """
    Step  Stop  Action               CG (m)  Result
       0        start                19.059  FAIL
       1  LIS   unload 2 containers  19.269  ok

    step 0 (start): segregation: PAINT at 11, BLEACH at 12: classes 3 and 5.1 need 3 m between them, but are 0 m apart

    Never aboard, so not checked: MAIL
    FAIL: 2 stages checked, 1 failed

    """
  files = at_lisbon([unload_json(["PAINT", "BLEACH"])], aboard)
  expect files.check() == CommandResult { exit_code: 1, stdout }
}

test "an impossible list, or a mistake in one, gets no verdict" with scenarios {
  (steps, message): (List<Text>, Str) = each(
    (
      [unload_json(["PAINT"]), unload_json(["BLEACH", "PAINT", "PARTS"])],
      " step 2 (LIS, unload 3 containers): container PAINT isn't aboard",
    ),
    (
      [unload_json(["BLEACH", "PAINT", "BLEACH"])],
      " step 1 (LIS, unload 3 containers): container BLEACH isn't aboard",
    ),
    ([unload_json([])], "1: stops[0].steps[0].containers: needs one or more names"),
    (
      [`{"action": "unload", "containers": ["PAINT"], "container": "BLEACH"}`],
      "1: stops[0].steps[0]: can't have both `container` and `containers`",
    ),
  )
  stderr = "holdcheck: plan:{message}\n"
  expect at_lisbon(steps).check() == CommandResult { exit_code: 2, stderr }
}
