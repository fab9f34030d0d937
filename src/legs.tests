// The takeoff and the landing between two stops, and the warning of a takeoff that has no leg.
import server/scenarios { CommandResult }
import ./command { container_json, flight_example, freighter }
import ./plan { Step }
import ./samples {
  fuel_of, fuel_to, leg_inputs, load, report_on, sample_tanks, unload, unload_list,
}
import ./stages { play_out }
import ./verdict { Inputs }

test "every leg is flown, even from a stop with no steps or to one of the same name" {
  stops: List<Stop> = [
    Stop { name: "FRA", steps: [] },
    Stop { name: "FRA", landing_fuel_kg: fuel_of(0, 5), steps: [fuel_to(fuel_of(9, 0))] },
    Stop { name: "LIS", landing_fuel_kg: fuel_of(1, 1), steps: [] },
  ]
  catalog = Catalog { containers: Map(), positions: Map(), tanks: sample_tanks() }
  stages = play_out(Plan { fuel_kg: fuel_of(2, 3), stops }, catalog)
  expect stages.map(stage => stage.fuel.grams) == [5000, 5000, 5000, 9000, 9000, 2000]
  expect stages.filter_map(stage => stage.move) == [
    Move { stop: "FRA", action: :takeoff },
    Move { stop: "FRA", action: :landing(fuel_of(0, 5)) },
    Move { stop: "FRA", action: :step(fuel_to(fuel_of(9, 0))) },
    Move { stop: "FRA", action: :takeoff },
    Move { stop: "LIS", action: :landing(fuel_of(1, 1)) },
  ]
}

test "each leg of a trip is checked with its own fuel" with scenarios {
  plan = `
    {"fuel_kg": {"WING": 3000, "CENTER": 0}, "aboard": [{"container": "MAIL", "position": "11"}],
     "stops": [
      {"name": "FRA", "steps": []},
      {"name": "LIS", "landing_fuel_kg": {"WING": 1000, "CENTER": 500},
       "steps": [{"action": "fuel", "fuel_kg": {"WING": 7999, "CENTER": 3000}}]},
      {"name": "DKR", "landing_fuel_kg": {"WING": 2000, "CENTER": 4000},
       "steps": [{"action": "unload", "container": "MAIL"}]},
      {"name": "FRA", "landing_fuel_kg": {"WING": 0, "CENTER": 0}, "steps": []}
    ]}
    `
  stdout = """
    Step  Stop  Action            Weight (kg)  CG (m)  Result
       0        start                   44500  18.697  ok
       1  FRA   takeoff                 44500  18.697  ok
       2  LIS   landing                 43000  18.672  ok
       3  LIS   fuel to 10999 kg        52499  18.674  ok
       4  LIS   takeoff                 52499  18.674  FAIL
       5  DKR   landing                 47500  18.615  ok
       6  DKR   unload MAIL             46000  18.896  ok
       7  DKR   takeoff                 46000  18.896  ok
       8  FRA   landing                 40000  19.000  ok

    step 4 (LIS, takeoff): envelope: MAIL at 11: takeoff CG 18.674 m is ahead of the forward limit, 18.825 m at 52499 kg

    FAIL: 9 stages checked, 1 failed

    """
  containers = [container_json("MAIL", "1500")]
  files = freighter(containers, plan, has_flight: true)
  expect files.check() == CommandResult { exit_code: 1, stdout }
}

test "the rules for cargo hold at takeoff and landing" with scenarios {
  plan = `
    {"fuel_kg": {"WING": 8000, "CENTER": 4000}, "stops": [
      {"name": "FRA", "steps": [
        {"action": "load", "container": "BLEACH", "position": "12"},
        {"action": "load", "container": "PAINT", "position": "11"}
      ]},
      {"name": "LIS", "landing_fuel_kg": {"WING": 8000, "CENTER": 4000},
       "steps": [{"action": "unload", "container": "PAINT"}]}
    ]}
    `
  stdout = """
    Step  Stop  Action             Weight (kg)   CG (m)  Result
       0        start                    52000   18.908  ok
       1  FRA   load BLEACH at 12        52600   18.829  ok
       2  FRA   load PAINT at 11       unknown  unknown  FAIL
       3  FRA   takeoff                unknown  unknown  FAIL
       4  LIS   landing                unknown  unknown  FAIL
       5  LIS   unload PAINT             52600   18.829  ok

    step 2 (FRA, load PAINT at 11): missing weight: PAINT at 11: the containers file gives no weight
    step 2 (FRA, load PAINT at 11): segregation: BLEACH at 12, PAINT at 11: classes 5.1 and 3 need 3 m between them, but are 0 m apart
    step 2 (FRA, load PAINT at 11): balance: PAINT at 11: the CG can't be found without every weight
    step 3 (FRA, takeoff): missing weight: PAINT at 11: the containers file gives no weight
    step 3 (FRA, takeoff): segregation: BLEACH at 12, PAINT at 11: classes 5.1 and 3 need 3 m between them, but are 0 m apart
    step 3 (FRA, takeoff): balance: PAINT at 11: the CG can't be found without every weight
    step 4 (LIS, landing): missing weight: PAINT at 11: the containers file gives no weight
    step 4 (LIS, landing): segregation: BLEACH at 12, PAINT at 11: classes 5.1 and 3 need 3 m between them, but are 0 m apart
    step 4 (LIS, landing): balance: PAINT at 11: the CG can't be found without every weight

    FAIL: 6 stages checked, 3 failed

    """
  containers = [
    container_json("PAINT", "null", `["3"]`),
    container_json("BLEACH", "600", `["5.1"]`),
  ]
  files = freighter(containers, plan, has_flight: true)
  expect files.check() == CommandResult { exit_code: 1, stdout }
}

test "without `flight`, there are no legs and no weights" with scenarios {
  plan = `
    {"stops": [
      {"name": "FRA", "steps": [
        {"action": "load", "container": "MAIL", "position": "11"},
        {"action": "load", "container": "PARTS", "position": "41"}
      ]},
      {"name": "LIS", "steps": [
        {"action": "unload", "container": "PARTS"},
        {"action": "unload", "container": "MAIL"}
      ]}
    ]}
    `
  stdout = """
    Step  Stop  Action            CG (m)  Result
       0        start             19.000  ok
       1  FRA   load MAIL at 11   18.666  ok
       2  FRA   load PARTS at 41  19.300  ok
       3  LIS   unload PARTS      18.666  ok
       4  LIS   unload MAIL       19.000  ok

    PASS: 5 stages checked, none failed

    """
  containers = [container_json("MAIL", "1540"), container_json("PARTS", "2460")]
  expect freighter(containers, plan, has_flight: false).check() == CommandResult { stdout }
}

fn is_warned(inputs: Inputs) -> Bool { report_on(inputs).contains("\nNo takeoff checked after ") }

test "any load or fuel step at the last stop brings the warning, even if it's undone" {
  (steps, is_due): (List<Step>, Bool) = each(
    ([], false),
    ([unload("A")], false),
    ([unload_list(["A"])], false),
    ([fuel_to(fuel_of(0, 0)), unload("A")], true),
    ([unload("A"), load("A", "P20"), unload("A")], true),
  )
  var inputs = leg_inputs(1, fuel_of(0, 0), fuel_of(0, 0))
  inputs.plan.stops[1].steps = steps
  expect is_warned(inputs) == is_due
}

test "a plan with fewer than two stops is warned, even if it only unloads" {
  var inputs = leg_inputs(1, fuel_of(0, 0), fuel_of(0, 0))
  inputs.plan.stops[0].steps = [unload("A")]
  inputs.plan.stops.truncate(each(0, 1))
  expect is_warned(inputs)
}

test "a trip that ends by taking on fuel is warned of its next takeoff" with scenarios {
  plan = `
    {"fuel_kg": {"WING": 1500, "CENTER": 0}, "aboard": [{"container": "MAIL", "position": "11"}],
     "stops": [
      {"name": "FRA", "steps": [
        {"action": "load", "container": "PARTS", "position": "42"},
        {"action": "load", "container": "PAINT", "position": "41"},
        {"action": "load", "container": "BLEACH", "position": "12"},
        {"action": "fuel", "fuel_kg": {"WING": 8000, "CENTER": 2000}}
      ]},
      {"name": "LIS", "landing_fuel_kg": {"WING": 3200, "CENTER": 0}, "steps": [
        {"action": "unload", "container": "PAINT"},
        {"action": "unload", "container": "BLEACH"},
        {"action": "fuel", "fuel_kg": {"WING": 6500, "CENTER": 0}}
      ]}
    ]}
    `
  stdout = """
    Step  Stop  Action             Weight (kg)  CG (m)  Result
       0        start                    38550  18.698  ok
       1  FRA   load PARTS at 42         39650  18.945  ok
       2  FRA   load PAINT at 41         40471  19.088  ok
       3  FRA   load BLEACH at 12        41111  18.943  ok
       4  FRA   fuel to 10000 kg         49611  18.866  ok
       5  FRA   takeoff                  49611  18.866  ok
       6  LIS   landing                  42811  18.938  ok
       7  LIS   unload PAINT             41990  18.800  ok
       8  LIS   unload BLEACH            41350  18.939  ok
       9  LIS   fuel to 6500 kg          44650  18.929  ok

    No takeoff checked after step 9: the plan has no stop to land at
    PASS: 10 stages checked, none failed

    """
  expect flight_example().having("plan", plan).check() == CommandResult { stdout }
}
