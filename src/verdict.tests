import server/scenarios
import ./command { example }
import ./plan { Placement }
import ./samples { load, passed_stages, seesaw, unload }

test "a load that ends up balanced fails if it tips the aircraft on the way" {
  expect judge(seesaw([load("FORE", "P12"), load("AFT", "P32")])).passes()

  tail_first = seesaw([load("AFT", "P32"), load("FORE", "P12")])
  expect passed_stages(tail_first) == [true, false, true]
  expect not judge(tail_first).passes()
}

test "unloading is checked too" {
  inputs = seesaw([load("FORE", "P12"), load("AFT", "P32"), unload("FORE"), unload("AFT")])
  expect passed_stages(inputs) == [true, true, true, false, true]
}

test "what's aboard at the start is checked, even if it's the first thing off" {
  var inputs = seesaw([unload("AFT")])
  inputs.plan.aboard = [Placement { container: "AFT", position: "P32" }]
  expect passed_stages(inputs) == [false, true]
}

test "an aircraft that's out of balance when it's empty fails at the start" {
  var inputs = seesaw([load("FORE", "P12")])
  inputs.aircraft.cg_m = 21.5
  expect passed_stages(inputs) == [false, true]
}

test "a missing weight or an unlisted class turns a safe plan into a failure" with scenarios {
  (original, replacement, failure) = each(
    (`"weight_kg": 1050, `, "", "step 0 (start): missing weight: MAIL at 11"),
    (`"5.1"`, `"5.2"`, "step 3 (FRA, load BLEACH at 12): unlisted class: BLEACH at 12"),
  )
  outcome = example().edited("containers", original, replacement).check()
  expect outcome.exit_code == 1 and outcome.stdout.contains(failure)
}
