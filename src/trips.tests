// The cases that came with the ticket for flights, run through the real main.
import server/scenarios { CommandResult, run_command }
import ./main

const hold = `
  "weight_kg": 40000, "cg_m": 19, "cg_range_m": {"forward": 18.4, "aft": 19.6},
  "positions": {
    "11": {"max_weight_kg": 3000, "arm_m": 10,
      "space_m": {"x": {"from": 9, "to": 11}, "y": {"from": -1, "to": 1}, "z": {"from": 0, "to": 2}}},
    "12": {"max_weight_kg": 3000, "arm_m": 12,
      "space_m": {"x": {"from": 11, "to": 13}, "y": {"from": -1, "to": 1}, "z": {"from": 0, "to": 2}}},
    "41": {"max_weight_kg": 3000, "arm_m": 30,
      "space_m": {"x": {"from": 29, "to": 31}, "y": {"from": -1, "to": 1}, "z": {"from": 0, "to": 2}}}
  }
  `

const flight = `
  "flight": {
    "tanks": {
      "WING": {"max_weight_kg": 8000, "arm_m": 19},
      "CENTER": {"max_weight_kg": 4000, "arm_m": 17.8}
    },
    "max_zero_fuel_kg": 44000, "max_takeoff_kg": 54000, "max_landing_kg": 48000,
    "envelope": [
      {"weight_kg": 40000, "forward": 18.6, "aft": 19.1},
      {"weight_kg": 48000, "forward": 18.6, "aft": 19.5},
      {"weight_kg": 54000, "forward": 18.9, "aft": 19.2}
    ]
  }
  `

const segregation = `{"separation_m": {"3": {"3": 0, "5.1": 3}, "5.1": {"5.1": 0}}}`

fn object(members: [Text]) -> Text { "\{" + members.join(", ") + "}" }

fn container(name: Str, weight: Str, classes: Str = "[]") -> Text {
  size = `"size_m": {"length": 1.5, "width": 2, "height": 1.6}`
  "\"{name}\": " + object(["\"weight_kg\": {weight}", size, "\"classes\": {classes}"])
}

fn mail_and_parts(parts_kg: Str = "2460") -> List<Text> {
  [container("MAIL", "1540"), container("PARTS", parts_kg)]
}

fn one_leg(landing_fuel: Str = `{"WING": 4000, "CENTER": 0}`) -> Text {
  plan = `
    {"fuel_kg": {"WING": 0, "CENTER": 0}, "stops": [
      {"name": "FRA", "steps": [
        {"action": "load", "container": "MAIL", "position": "11"},
        {"action": "load", "container": "PARTS", "position": "41"},
        {"action": "fuel", "fuel_kg": {"WING": 8000, "CENTER": 2000}}
      ]},
      {"name": "LIS", "landing_fuel_kg": LANDING, "steps": [
        {"action": "unload", "container": "MAIL"},
        {"action": "unload", "container": "PARTS"}
      ]}
    ]}
    `
  plan.replace("LANDING", landing_fuel)
}

fn expect_outcome(aircraft: [Text], containers: [Text], plan: Str, outcome: CommandResult) {
  texts = [object(aircraft), object(containers)]
  files: List<(Str, [u8])> = [
    ("aircraft", texts[0].bytes),
    ("table", segregation.bytes),
    ("containers", texts[1].bytes),
    ("plan", plan.bytes),
  ]
  scenarios.run(main.main, autostart: false, files: files, () => {
    expect run_command("aircraft table containers plan") == outcome
  })
}

test "a flight that's exactly at its limits passes" with scenarios {
  stdout = """
    Step  Stop  Action            Weight (kg)  CG (m)  Result
       0        start                   40000  19.000  ok
       1  FRA   load MAIL at 11         41540  18.666  ok
       2  FRA   load PARTS at 41        44000  19.300  ok
       3  FRA   fuel to 10000 kg        54000  19.200  ok
       4  FRA   takeoff                 54000  19.200  ok
       5  LIS   landing                 48000  19.275  ok
       6  LIS   unload MAIL             46460  19.582  ok
       7  LIS   unload PARTS            44000  19.000  ok

    PASS: 8 stages checked, none failed

    """
  expect_outcome([hold, flight], mail_and_parts(), one_leg(), CommandResult { stdout })
}

test "unloading is checked with the fuel that's left on landing" with scenarios {
  stdout = """
    Step  Stop  Action            Weight (kg)  CG (m)  Result
       0        start                   40000  19.000  ok
       1  FRA   load MAIL at 11         41540  18.666  ok
       2  FRA   load PARTS at 41        44000  19.300  ok
       3  FRA   fuel to 10000 kg        54000  19.200  ok
       4  FRA   takeoff                 54000  19.200  ok
       5  LIS   landing                 46000  19.287  ok
       6  LIS   unload MAIL             44460  19.609  FAIL
       7  LIS   unload PARTS            42000  19.000  ok

    step 6 (LIS, unload MAIL): balance: PARTS at 41: CG 19.609 m is behind the aft limit, 19.6 m

    FAIL: 8 stages checked, 1 failed

    """
  plan = one_leg(`{"WING": 2000, "CENTER": 0}`)
  expect_outcome([hold, flight], mail_and_parts(), plan, CommandResult { exit_code: 1, stdout })
}

test "one more gram fails every state" with scenarios {
  stdout = """
    Step  Stop  Action            Weight (kg)  CG (m)  Result
       0        start                   40000  19.000  ok
       1  FRA   load MAIL at 11         41540  18.666  ok
       2  FRA   load PARTS at 41        44001  19.300  ok
       3  FRA   fuel to 10000 kg        54001  19.200  FAIL
       4  FRA   takeoff                 54001  19.200  FAIL
       5  LIS   landing                 48001  19.275  FAIL
       6  LIS   unload MAIL             46461  19.582  ok
       7  LIS   unload PARTS            44000  19.000  ok

    step 3 (FRA, fuel to 10000 kg): aircraft weight: MAIL at 11, PARTS at 41: ramp weight 54000.001 kg is over the limit, 54000 kg
    step 4 (FRA, takeoff): aircraft weight: MAIL at 11, PARTS at 41: zero-fuel weight 44000.001 kg is over the limit, 44000 kg
    step 4 (FRA, takeoff): envelope: MAIL at 11, PARTS at 41: zero-fuel CG 19.301 m is behind the aft limit, 19.3 m at 44000.001 kg
    step 4 (FRA, takeoff): aircraft weight: MAIL at 11, PARTS at 41: takeoff weight 54000.001 kg is over the limit, 54000 kg
    step 4 (FRA, takeoff): envelope: MAIL at 11, PARTS at 41: takeoff weight 54000.001 kg is outside the envelope
    step 5 (LIS, landing): aircraft weight: MAIL at 11, PARTS at 41: landing weight 48000.001 kg is over the limit, 48000 kg

    FAIL: 8 stages checked, 3 failed

    """
  containers = mail_and_parts("2460.001")
  expect_outcome([hold, flight], containers, one_leg(), CommandResult { exit_code: 1, stdout })
}

test "each leg of a trip is checked with its own fuel" with scenarios {
  plan = `
    {"fuel_kg": {"WING": 3000, "CENTER": 0}, "aboard": [{"container": "MAIL", "position": "11"}],
     "stops": [
      {"name": "FRA", "steps": []},
      {"name": "LIS", "landing_fuel_kg": {"WING": 1000, "CENTER": 500},
       "steps": [{"action": "fuel", "fuel_kg": {"WING": 7999, "CENTER": 3000}}]},
      {"name": "DKR", "landing_fuel_kg": {"WING": 2000, "CENTER": 4000},
       "steps": [{"action": "unload", "container": "MAIL"}]},
      {"name": "FRA", "landing_fuel_kg": {"WING": 0, "CENTER": 0}, "steps": []}
    ]}
    `
  stdout = """
    Step  Stop  Action            Weight (kg)  CG (m)  Result
       0        start                   44500  18.697  ok
       1  FRA   takeoff                 44500  18.697  ok
       2  LIS   landing                 43000  18.672  ok
       3  LIS   fuel to 10999 kg        52499  18.674  ok
       4  LIS   takeoff                 52499  18.674  FAIL
       5  DKR   landing                 47500  18.615  ok
       6  DKR   unload MAIL             46000  18.896  ok
       7  DKR   takeoff                 46000  18.896  ok
       8  FRA   landing                 40000  19.000  ok

    step 4 (LIS, takeoff): envelope: MAIL at 11: takeoff CG 18.674 m is ahead of the forward limit, 18.825 m at 52499 kg

    FAIL: 9 stages checked, 1 failed

    """
  containers = [container("MAIL", "1500")]
  expect_outcome([hold, flight], containers, plan, CommandResult { exit_code: 1, stdout })
}

test "the rules for cargo hold at takeoff and landing" with scenarios {
  plan = `
    {"fuel_kg": {"WING": 8000, "CENTER": 4000}, "stops": [
      {"name": "FRA", "steps": [
        {"action": "load", "container": "BLEACH", "position": "12"},
        {"action": "load", "container": "PAINT", "position": "11"}
      ]},
      {"name": "LIS", "landing_fuel_kg": {"WING": 8000, "CENTER": 4000},
       "steps": [{"action": "unload", "container": "PAINT"}]}
    ]}
    `
  stdout = """
    Step  Stop  Action             Weight (kg)   CG (m)  Result
       0        start                    52000   18.908  ok
       1  FRA   load BLEACH at 12        52600   18.829  ok
       2  FRA   load PAINT at 11       unknown  unknown  FAIL
       3  FRA   takeoff                unknown  unknown  FAIL
       4  LIS   landing                unknown  unknown  FAIL
       5  LIS   unload PAINT             52600   18.829  ok

    step 2 (FRA, load PAINT at 11): missing weight: PAINT at 11: the containers file gives no weight
    step 2 (FRA, load PAINT at 11): segregation: BLEACH at 12, PAINT at 11: classes 5.1 and 3 need 3 m between them, but are 0 m apart
    step 2 (FRA, load PAINT at 11): balance: PAINT at 11: the CG can't be found without every weight
    step 3 (FRA, takeoff): missing weight: PAINT at 11: the containers file gives no weight
    step 3 (FRA, takeoff): segregation: BLEACH at 12, PAINT at 11: classes 5.1 and 3 need 3 m between them, but are 0 m apart
    step 3 (FRA, takeoff): balance: PAINT at 11: the CG can't be found without every weight
    step 4 (LIS, landing): missing weight: PAINT at 11: the containers file gives no weight
    step 4 (LIS, landing): segregation: BLEACH at 12, PAINT at 11: classes 5.1 and 3 need 3 m between them, but are 0 m apart
    step 4 (LIS, landing): balance: PAINT at 11: the CG can't be found without every weight

    FAIL: 6 stages checked, 3 failed

    """
  containers = [container("PAINT", "null", `["3"]`), container("BLEACH", "600", `["5.1"]`)]
  expect_outcome([hold, flight], containers, plan, CommandResult { exit_code: 1, stdout })
}

test "a landing that omits a tank or gains fuel gets no verdict" with scenarios {
  (landing_fuel, reason) = each(
    (`{"WING": 4000}`, "omits tank CENTER"),
    (`{"WING": 6000.001, "CENTER": 4000}`, "totals 10000.001 kg, more than the takeoff's 10000 kg"),
  )
  stderr = "holdcheck: plan: step 5 (LIS, landing): landing_fuel_kg {reason}\n"
  plan = one_leg(landing_fuel)
  expect_outcome([hold, flight], mail_and_parts(), plan, CommandResult { exit_code: 2, stderr })
}

test "without `flight`, there are no legs and no weights" with scenarios {
  plan = `
    {"stops": [
      {"name": "FRA", "steps": [
        {"action": "load", "container": "MAIL", "position": "11"},
        {"action": "load", "container": "PARTS", "position": "41"}
      ]},
      {"name": "LIS", "steps": [
        {"action": "unload", "container": "PARTS"},
        {"action": "unload", "container": "MAIL"}
      ]}
    ]}
    `
  stdout = """
    Step  Stop  Action            CG (m)  Result
       0        start             19.000  ok
       1  FRA   load MAIL at 11   18.666  ok
       2  FRA   load PARTS at 41  19.300  ok
       3  LIS   unload PARTS      18.666  ok
       4  LIS   unload MAIL       19.000  ok

    PASS: 5 stages checked, none failed

    """
  expect_outcome([hold], mail_and_parts(), plan, CommandResult { stdout })
}
