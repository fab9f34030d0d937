// The cases that came with the ticket for flights, run through the real main.
import server/scenarios { CommandResult }
import ./command { container_json, freighter, full_freighter }

test "unloading is checked with the fuel that's left on landing" with scenarios {
  stdout = """
    Step  Stop  Action            Weight (kg)  CG (m)  Result
       0        start                   40000  19.000  ok
       1  FRA   load MAIL at 11         41540  18.666  ok
       2  FRA   load PARTS at 41        44000  19.300  ok
       3  FRA   fuel to 10000 kg        54000  19.200  ok
       4  FRA   takeoff                 54000  19.200  ok
       5  LIS   landing                 46000  19.287  ok
       6  LIS   unload MAIL             44460  19.609  FAIL
       7  LIS   unload PARTS            42000  19.000  ok

    step 6 (LIS, unload MAIL): balance: PARTS at 41: CG 19.609 m is behind the aft limit, 19.6 m

    FAIL: 8 stages checked, 1 failed

    """
  files = full_freighter(`{"WING": 2000, "CENTER": 0}`)
  expect files.check() == CommandResult { exit_code: 1, stdout }
}

test "each leg of a trip is checked with its own fuel" with scenarios {
  plan = `
    {"fuel_kg": {"WING": 3000, "CENTER": 0}, "aboard": [{"container": "MAIL", "position": "11"}],
     "stops": [
      {"name": "FRA", "steps": []},
      {"name": "LIS", "landing_fuel_kg": {"WING": 1000, "CENTER": 500},
       "steps": [{"action": "fuel", "fuel_kg": {"WING": 7999, "CENTER": 3000}}]},
      {"name": "DKR", "landing_fuel_kg": {"WING": 2000, "CENTER": 4000},
       "steps": [{"action": "unload", "container": "MAIL"}]},
      {"name": "FRA", "landing_fuel_kg": {"WING": 0, "CENTER": 0}, "steps": []}
    ]}
    `
  stdout = """
    Step  Stop  Action            Weight (kg)  CG (m)  Result
       0        start                   44500  18.697  ok
       1  FRA   takeoff                 44500  18.697  ok
       2  LIS   landing                 43000  18.672  ok
       3  LIS   fuel to 10999 kg        52499  18.674  ok
       4  LIS   takeoff                 52499  18.674  FAIL
       5  DKR   landing                 47500  18.615  ok
       6  DKR   unload MAIL             46000  18.896  ok
       7  DKR   takeoff                 46000  18.896  ok
       8  FRA   landing                 40000  19.000  ok

    step 4 (LIS, takeoff): envelope: MAIL at 11: takeoff CG 18.674 m is ahead of the forward limit, 18.825 m at 52499 kg

    FAIL: 9 stages checked, 1 failed

    """
  containers = [container_json("MAIL", "1500")]
  files = freighter(containers, plan, has_flight: true)
  expect files.check() == CommandResult { exit_code: 1, stdout }
}

test "the rules for cargo hold at takeoff and landing" with scenarios {
  plan = `
    {"fuel_kg": {"WING": 8000, "CENTER": 4000}, "stops": [
      {"name": "FRA", "steps": [
        {"action": "load", "container": "BLEACH", "position": "12"},
        {"action": "load", "container": "PAINT", "position": "11"}
      ]},
      {"name": "LIS", "landing_fuel_kg": {"WING": 8000, "CENTER": 4000},
       "steps": [{"action": "unload", "container": "PAINT"}]}
    ]}
    `
  stdout = """
    Step  Stop  Action             Weight (kg)   CG (m)  Result
       0        start                    52000   18.908  ok
       1  FRA   load BLEACH at 12        52600   18.829  ok
       2  FRA   load PAINT at 11       unknown  unknown  FAIL
       3  FRA   takeoff                unknown  unknown  FAIL
       4  LIS   landing                unknown  unknown  FAIL
       5  LIS   unload PAINT             52600   18.829  ok

    step 2 (FRA, load PAINT at 11): missing weight: PAINT at 11: the containers file gives no weight
    step 2 (FRA, load PAINT at 11): segregation: BLEACH at 12, PAINT at 11: classes 5.1 and 3 need 3 m between them, but are 0 m apart
    step 2 (FRA, load PAINT at 11): balance: PAINT at 11: the CG can't be found without every weight
    step 3 (FRA, takeoff): missing weight: PAINT at 11: the containers file gives no weight
    step 3 (FRA, takeoff): segregation: BLEACH at 12, PAINT at 11: classes 5.1 and 3 need 3 m between them, but are 0 m apart
    step 3 (FRA, takeoff): balance: PAINT at 11: the CG can't be found without every weight
    step 4 (LIS, landing): missing weight: PAINT at 11: the containers file gives no weight
    step 4 (LIS, landing): segregation: BLEACH at 12, PAINT at 11: classes 5.1 and 3 need 3 m between them, but are 0 m apart
    step 4 (LIS, landing): balance: PAINT at 11: the CG can't be found without every weight

    FAIL: 6 stages checked, 3 failed

    """
  containers = [
    container_json("PAINT", "null", `["3"]`),
    container_json("BLEACH", "600", `["5.1"]`),
  ]
  files = freighter(containers, plan, has_flight: true)
  expect files.check() == CommandResult { exit_code: 1, stdout }
}

test "without `flight`, there are no legs and no weights" with scenarios {
  plan = `
    {"stops": [
      {"name": "FRA", "steps": [
        {"action": "load", "container": "MAIL", "position": "11"},
        {"action": "load", "container": "PARTS", "position": "41"}
      ]},
      {"name": "LIS", "steps": [
        {"action": "unload", "container": "PARTS"},
        {"action": "unload", "container": "MAIL"}
      ]}
    ]}
    `
  stdout = """
    Step  Stop  Action            CG (m)  Result
       0        start             19.000  ok
       1  FRA   load MAIL at 11   18.666  ok
       2  FRA   load PARTS at 41  19.300  ok
       3  LIS   unload PARTS      18.666  ok
       4  LIS   unload MAIL       19.000  ok

    PASS: 5 stages checked, none failed

    """
  containers = [container_json("MAIL", "1540"), container_json("PARTS", "2460")]
  expect freighter(containers, plan, has_flight: false).check() == CommandResult { stdout }
}
