// Unloading a list of containers in one step.
import server/scenarios { CommandResult }
import ./cargo { Container }
import ./command { Files, container_json, flight_example, freighter, json_object }
import ./plan { Names, Placement, Plan, Stop }
import ./refusal { ImpossibleStep }
import ./samples {
  container_of, failures_in, flight_inputs, fuel_of, fuel_to, load, loads_of, passed_stages,
  report_on, sample_inputs, seesaw, unload_list,
}
import ./units { FuelWeight }
import ./verdict { judge }

const full_hold = `
  "aboard": [
    {"container": "MAIL", "position": "11"}, {"container": "BLEACH", "position": "12"},
    {"container": "PAINT", "position": "31"}, {"container": "PARTS", "position": "41"}
  ]
  `

// The freighter with four containers, and a range that's narrow enough for them to tip it.
fn narrow_freighter(plan: Str, has_flight: Bool) -> Files {
  containers = [
    container_json("MAIL", "1500"),
    container_json("BLEACH", "600", `["5.1"]`),
    container_json("PAINT", "500", `["3"]`),
    container_json("PARTS", "1600"),
  ]
  freighter(containers, plan, has_flight)
    .edited("aircraft", `18.4, "aft": 19.6`, `18.6, "aft": 19.4`)
}

fn unload_json(names: [Text]) -> Text {
  list = names.map(name => "\"{name}\"").join(", ")
  json_object([`"action": "unload"`, "\"containers\": [{list}]"])
}

// The plan has one stop, and is on one line.
fn at_lisbon(steps: [Text], aboard: Str = full_hold) -> Files {
  stop = json_object([`"name": "LIS"`, "\"steps\": [{steps.join(", ")}]"])
  plan = json_object([aboard.replace("\n", " "), "\"stops\": [{stop}]"])
  narrow_freighter(plan, has_flight: false)
}

test "a list is one step of a trip, and leaves the fuel as it was" with scenarios {
  stops = `
    "stops": [
      {"name": "FRA", "steps": []},
      {"name": "LIS", "landing_fuel_kg": {"WING": 4500, "CENTER": 0},
       "steps": [{"action": "unload", "containers": ["PAINT", "BLEACH"]}]},
      {"name": "FNC", "landing_fuel_kg": {"WING": 2000, "CENTER": 0},
       "steps": [{"action": "unload", "containers": ["PARTS", "MAIL"]}]}
    ]
    `
  stdout = """
    Step  Stop  Action               Weight (kg)  CG (m)  Result
       0        start                      51200  19.066  ok
       1  FRA   takeoff                    51200  19.066  ok
       2  LIS   landing                    48700  19.070  ok
       3  LIS   unload 2 containers        47600  19.086  ok
       4  LIS   takeoff                    47600  19.086  ok
       5  FNC   landing                    45100  19.091  ok
       6  FNC   unload 2 containers        42000  19.000  ok

    PASS: 7 stages checked, none failed

    """
  plan = json_object([`"fuel_kg": {"WING": 7000, "CENTER": 0}`, full_hold, stops])
  files = narrow_freighter(plan, has_flight: true)
    .edited("aircraft", `"max_zero_fuel_kg": 44000`, `"max_zero_fuel_kg": 46000`)
    .edited("aircraft", `"max_landing_kg": 48000`, `"max_landing_kg": 50000`)
  expect files.check() == CommandResult { stdout }
}

test "a listed container may come back, and a list of one reads as its name" with scenarios {
  files = at_lisbon([
    unload_json(["BLEACH", "PAINT", "PARTS"]),
    `{"action": "load", "container": "PAINT", "position": "41"}`,
    unload_json(["MAIL"]),
    `{"action": "unload", "container": "PAINT"}`,
  ])
  stdout = """
    Step  Stop  Action               CG (m)  Result
       0        start                19.077  ok
       1  LIS   unload 3 containers  18.675  ok
       2  LIS   load PAINT at 41     18.810  ok
       3  LIS   unload MAIL          19.136  ok
       4  LIS   unload PAINT         19.000  ok

    PASS: 5 stages checked, none failed

    """
  expect files.check() == CommandResult { stdout }
}

test "a list that leaves the aircraft out of balance fails" with scenarios {
  files = at_lisbon([unload_json(["PAINT", "BLEACH", "MAIL"]), unload_json(["PARTS"])])
  stdout = """
    Step  Stop  Action               CG (m)  Result
       0        start                19.077  ok
       1  LIS   unload 3 containers  19.424  FAIL
       2  LIS   unload PARTS         19.000  ok

    step 1 (LIS, unload 3 containers): balance: PARTS at 41: CG 19.424 m is behind the aft limit, 19.4 m

    FAIL: 3 stages checked, 1 failed

    """
  expect files.check() == CommandResult { exit_code: 1, stdout }
}

test "a list that ends a failure passes" with scenarios {
  aboard = `
    "aboard": [
      {"container": "PAINT", "position": "11"}, {"container": "BLEACH", "position": "12"},
      {"container": "PARTS", "position": "31"}
    ]
    `
  stdout = """
    Step  Stop  Action               CG (m)  Result
       0        start                19.059  FAIL
       1  LIS   unload 2 containers  19.269  ok

    step 0 (start): segregation: PAINT at 11, BLEACH at 12: classes 3 and 5.1 need 3 m between them, but are 0 m apart

    Never aboard, so not checked: MAIL
    FAIL: 2 stages checked, 1 failed

    """
  files = at_lisbon([unload_json(["PAINT", "BLEACH"])], aboard)
  expect files.check() == CommandResult { exit_code: 1, stdout }
}

test "an impossible list, or a mistake in one, gets no verdict" with scenarios {
  (steps, message): (List<Text>, Str) = each(
    (
      [unload_json(["PAINT"]), unload_json(["BLEACH", "PAINT", "PARTS"])],
      " step 2 (LIS, unload 3 containers): container PAINT isn't aboard",
    ),
    (
      [unload_json(["BLEACH", "PAINT", "BLEACH"])],
      " step 1 (LIS, unload 3 containers): container BLEACH isn't aboard",
    ),
    ([unload_json([])], "1: stops[0].steps[0].containers: needs one or more names"),
    (
      [`{"action": "unload", "containers": ["PAINT"], "container": "BLEACH"}`],
      "1: stops[0].steps[0]: can't have both `container` and `containers`",
    ),
  )
  stderr = "holdcheck: plan:{message}\n"
  expect at_lisbon(steps).check() == CommandResult { exit_code: 2, stderr }
}

test "a list that ends up balanced fails if it tips the aircraft on the way" {
  loads = [load("FORE", "P12"), load("AFT", "P32")]
  expect judge(seesaw(loads + [unload_list(["AFT", "FORE"])])).passes()

  nose_first = seesaw(loads + [unload_list(["FORE", "AFT"])])
  expect passed_stages(nose_first) == [true, true, true, false]
  expect not judge(nose_first).passes()
}

test "partway through a list, the CG may be at its limit with the fuel aboard, but not past it" {
  (tail, passes): (FuelWeight, Bool) = each((1000, true), (1000.001, false))
  containers: List<(Text, Container)> = [("A", container_of(1000)), ("B", container_of(1000))]
  steps = [load("A", "P12"), load("B", "P22"), fuel_to(fuel_of(1000, tail))]
  inputs = flight_inputs(containers, steps + [unload_list(["A", "B"])])
  expect passed_stages(inputs) == [true, true, true, true, passes]
}

// The containers are aboard at the start, and some come off in one list.
fn unloading(aboard: [(Text, Text, Container)], names: Names) -> Inputs {
  containers = aboard.map(((name, _, container)) => (name, container))
  var inputs = sample_inputs(containers, [unload_list(names)])
  inputs.plan.aboard = aboard.map(((container, position, _)) => Placement { container, position })
  inputs
}

test "each time that a list tips the aircraft is reported, with what's aboard then" {
  ton = container_of(1000)
  inputs = unloading(
    [("A", "P2", ton), ("B", "P4", ton), ("C", "P36", ton), ("D", "P38", ton)],
    ["A", "D", "C", "B"],
  )
  expect report_on(inputs) == """
    Step  Stop  Action               CG (m)  Result
       0        start                20.000  ok
       1  FRA   unload 4 containers  20.000  FAIL

    step 1 (FRA, unload 4 containers): balance: B at P4, C at P36, D at P38: CG 21.5 m is behind the aft limit, 21 m, once A is off
    step 1 (FRA, unload 4 containers): balance: B at P4: CG 18.4 m is ahead of the forward limit, 19 m, once C is off

    FAIL: 2 stages checked, 1 failed

    """
}

test "a missing weight isn't assumed safe partway through a list, whose own lines come last" {
  aboard: List<(Text, Text, Container)> = [
    ("A", "P18", container_of(1)),
    ("B", "P20", container_of(none)),
    ("C", "P22", container_of(1, ["7"])),
  ]
  expect failures_in(unloading(aboard, ["A", "B"])).filter(text => text.starts_with("1 ")) == [
    "1 (FRA, unload 2 containers): balance: B at P20: the CG can't be found without every weight, once A is off",
    "1 (FRA, unload 2 containers): unlisted class: C at P22: class 7 isn't in the segregation table",
  ]
}

test "a failure that a list ends is reported at the stage before, and not again" {
  aboard: List<(Text, Text, Container)> = [
    ("A", "P18", container_of(1)),
    ("B", "P20", container_of(1, ["7"])),
  ]
  expect failures_in(unloading(aboard, ["A", "B"]))
    == ["0 (start): unlisted class: B at P20: class 7 isn't in the segregation table"]
}

test "a list takes off just its containers, in one stage, and they may come back" {
  steps = [load("A", "P2"), load("B", "P4"), unload_list(["B", "A"]), load("B", "P6")]
  expect loads_of(Plan { stops: [Stop { name: "FRA", steps }] })
    == ["", "A@P2", "A@P2 B@P4", "", "B@P6"]

  partial = [load("A", "P2"), load("B", "P4"), unload_list(["A"])]
  expect loads_of(Plan { stops: [Stop { name: "FRA", steps: partial }] }).last() == "B@P4"
}

test "of a list, the first container that isn't aboard when its turn comes is named" {
  (names, missing): (Names, Text) =
    each((["B", "A"], "B"), (["A", "Z", "B"], "Z"), (["A", "A", "B"], "A"), (["A", "B", "A"], "B"))
  stops: List<Stop> = [Stop { name: "FRA", steps: [load("A", "P2"), unload_list(names)] }]
  expect loads_of(Plan { stops }) fails :impossible(ImpossibleStep {
    number: 2,
    obstacle: :not_aboard(name),
    ..,
  }) and name == missing
}

test "a list that takes off an unweighed container is then held to the ramp limit" with scenarios {
  plan = `
    {"fuel_kg": {"WING": 1500, "CENTER": 0},
     "aboard": [
      {"container": "MAIL", "position": "11"}, {"container": "PARTS", "position": "42"},
      {"container": "BLEACH", "position": "12"}
     ],
     "stops": [{"name": "LIS", "steps": [{"action": "unload", "containers": ["BLEACH", "PARTS"]}]}]}
    `
  stdout = """
    Step  Stop  Action               Weight (kg)   CG (m)  Result
       0        start                    unknown  unknown  FAIL
       1  LIS   unload 2 containers        38550   18.698  FAIL

    step 0 (start): missing weight: PARTS at 42: the containers file gives no weight
    step 0 (start): balance: PARTS at 42: the CG can't be found without every weight
    step 1 (LIS, unload 2 containers): balance: PARTS at 42: the CG can't be found without every weight, once BLEACH is off
    step 1 (LIS, unload 2 containers): aircraft weight: MAIL at 11: ramp weight 38550 kg is over the limit, 38000 kg

    Never aboard, so not checked: PAINT
    No takeoff checked after step 1: the plan has no stop to land at
    FAIL: 2 stages checked, 2 failed

    """
  files = flight_example()
    .with_ramp_limit("38000")
    .edited("containers", `"weight_kg": 1100, `, "")
    .having("plan", plan)
  expect files.check() == CommandResult { exit_code: 1, stdout }
}
