// Plans that are read, but can't be carried out. Impossible lists are in lists.tests.
import server/scenarios { CommandResult }
import ./command { example, flight_example, full_freighter }
import ./fuel { FuelList }
import ./plan { Placement, Plan, Stop }
import ./samples { flight_inputs, fuel_of, fuel_to, load, loads_of, sample_inputs, unload }
import ./units { FuelWeight }
import ./verdict { Inputs, judge }

test "a step that can't be carried out is refused, with its number in the whole plan" {
  (step, obstacle) = each(
    (load("Z", "P4"), Obstacle.unknown_container("Z")),
    (load("B", "P5"), Obstacle.unknown_position("P5")),
    (load("A", "P4"), Obstacle.already_aboard("A")),
    (unload("B"), Obstacle.not_aboard("B")),
  )
  stops: List<Stop> = [
    Stop { name: "FRA", steps: [load("A", "P2")] },
    Stop { name: "DXB", steps: [step] },
  ]
  _ = loads_of(Plan { stops }) catch :impossible(e) {
    expect e
      == ImpossibleStep { number: 2, move: Move { stop: "DXB", action: :step(step) }, obstacle }
    return
  }

  panic("the plan was accepted")
}

test "a container can't start in two places" {
  aboard = ["P2", "P4"].map(position => Placement { container: "A", position })
  expect loads_of(Plan { aboard, stops: [] }) fails :impossible(ImpossibleStep {
    number: 0,
    move: none,
    obstacle: :already_aboard("A"),
  })
}

test "of several impossible steps, the first is named" {
  stops: List<Stop> = [
    Stop { name: "FRA", steps: [load("A", "P2"), unload("A"), unload("A"), load("Z", "P4")] },
    Stop { name: "DXB", steps: [unload("B")] },
  ]
  expect loads_of(Plan { stops }) fails :impossible(ImpossibleStep {
    number: 3,
    obstacle: :not_aboard("A"),
    ..,
  })
}

fn refusal_of(inputs: Inputs) -> Text {
  _ = judge(inputs) catch refusal { return refusal.message() }

  panic("the plan got a verdict")
}

test "fuel that's refused is named by its step and its field, with every tank at fault" {
  list = Map.of_pairs<Text, FuelWeight>([("WING", 2000.05), ("TALE", 1)])
  faults = "names unknown tank TALE and fills tank WING past its 2000 kg and omits tank TAIL"
  var inputs = flight_inputs([], [fuel_to(fuel_of(1, 1)), fuel_to(list), unload("A")])
  expect refusal_of(inputs) == "step 2 (FRA, fuel to 2001.05 kg): fuel_kg {faults}"

  inputs.plan.fuel_kg = list
  expect refusal_of(inputs) == "step 0 (start): fuel_kg {faults}"

  inputs.plan.fuel_kg = none
  expect refusal_of(inputs) == "step 0 (start): fuel_kg is needed, since the aircraft has `flight`"
}

test "an aircraft without `flight` takes no fuel" {
  reason = "fuel_kg is given, but the aircraft has no `flight`"
  var inputs = sample_inputs([], [fuel_to(Map())])
  expect refusal_of(inputs) == "step 1 (FRA, fuel to 0 kg): {reason}"

  inputs.plan.fuel_kg = fuel_of(0, 0)
  expect refusal_of(inputs) == "step 0 (start): {reason}"

  inputs.plan.stops.push(Stop { name: "LIS", landing_fuel_kg: Map(), steps: [] })
  expect refusal_of(inputs) == "stops[1].landing_{reason}"
}

test "a landing needs every tank's fuel, and no more in all than its takeoff had" {
  (landing_fuel_kg, reason): (FuelList?, Str) = each(
    (none, "is needed, since the aircraft has `flight`"),
    (Map.of_pairs([("WING", 0)]), "omits tank TAIL"),
    (fuel_of(0, 30.001), "totals 30.001 kg, more than the takeoff's 30 kg"),
  )
  var inputs = flight_inputs([], [fuel_to(fuel_of(100, 100)), fuel_to(fuel_of(10, 20))])
  inputs.plan.stops.push(Stop { name: "LIS", landing_fuel_kg, steps: [] })
  expect refusal_of(inputs) == "step 4 (LIS, landing): landing_fuel_kg {reason}"
}

test "the first stop has no landing" {
  var inputs = flight_inputs([], [])
  inputs.plan.stops[0].landing_fuel_kg = fuel_of(0, 0)
  expect refusal_of(inputs) == "stops[0].landing_fuel_kg is given, but this is the first stop"
}

test "a landing that omits a tank or gains fuel gets no verdict" with scenarios {
  (landing_fuel, reason) = each(
    (`{"WING": 4000}`, "omits tank CENTER"),
    (`{"WING": 6000.001, "CENTER": 4000}`, "totals 10000.001 kg, more than the takeoff's 10000 kg"),
  )
  stderr = "holdcheck: plan: step 5 (LIS, landing): landing_fuel_kg {reason}\n"
  expect full_freighter(landing_fuel).check() == CommandResult { exit_code: 2, stderr }
}

test "a name can't forge a line in the message for an impossible step" with scenarios {
  stderr = `holdcheck: plan: step 2 (FRA, load A\x0aPASS at 41): container A\x0aPASS isn't in the containers file`
  expect example().edited("plan", "PAINT", `A\nPASS`).check()
    == CommandResult { exit_code: 2, stderr: stderr + "\n" }
}

test "a fuel step with a misspelled tank and an overfilled one names each fault" with scenarios {
  stderr = "holdcheck: plan: step 4 (FRA, fuel to 10000.001 kg): fuel_kg names unknown tank CENTRE and fills tank WING past its 8000 kg and omits tank CENTER\n"
  files = flight_example().edited("plan", `8000, "CENTER"`, `8000.001, "CENTRE"`)
  expect files.check() == CommandResult { exit_code: 2, stderr }
}

test "stray landing fuel is named ahead of an impossible start" with scenarios {
  stderr = "holdcheck: plan: stops[1].landing_fuel_kg is given, but the aircraft has no `flight`\n"
  files = example()
    .edited("plan", `"11"`, `"99"`)
    .edited("plan", `"LIS",`, `"LIS", "landing_fuel_kg": {"WING": 0},`)
  expect files.check() == CommandResult { exit_code: 2, stderr }
}
