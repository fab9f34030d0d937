import ./plan { Placement }
import ./samples {
  container_of, flight_inputs, fuel_of, fuel_to, load, passed_stages, seesaw, unload, unload_list,
}
import ./units { FuelWeight }

test "a load that ends up balanced fails if it tips the aircraft on the way" {
  expect judge(seesaw([load("FORE", "P12"), load("AFT", "P32")])).passes()

  tail_first = seesaw([load("AFT", "P32"), load("FORE", "P12")])
  expect passed_stages(tail_first) == [true, false, true]
  expect not judge(tail_first).passes()
}

test "unloading is checked too" {
  inputs = seesaw([load("FORE", "P12"), load("AFT", "P32"), unload("FORE"), unload("AFT")])
  expect passed_stages(inputs) == [true, true, true, false, true]
}

test "a list that ends up balanced fails if it tips the aircraft on the way" {
  loads = [load("FORE", "P12"), load("AFT", "P32")]
  expect judge(seesaw(loads + [unload_list(["AFT", "FORE"])])).passes()

  nose_first = seesaw(loads + [unload_list(["FORE", "AFT"])])
  expect passed_stages(nose_first) == [true, true, true, false]
  expect not judge(nose_first).passes()
}

test "partway through a list, the CG may be at its limit with the fuel aboard, but not past it" {
  (tail, passes): (FuelWeight, Bool) = each((1000, true), (1000.001, false))
  containers: List<(Text, Container)> = [("A", container_of(1000)), ("B", container_of(1000))]
  steps = [load("A", "P12"), load("B", "P22"), fuel_to(fuel_of(1000, tail))]
  inputs = flight_inputs(containers, steps + [unload_list(["A", "B"])])
  expect passed_stages(inputs) == [true, true, true, true, passes]
}

test "what's aboard at the start is checked, even if it's the first thing off" {
  var inputs = seesaw([unload("AFT")])
  inputs.plan.aboard = [Placement { container: "AFT", position: "P32" }]
  expect passed_stages(inputs) == [false, true]
}

test "an aircraft that's out of balance when it's empty fails at the start" {
  var inputs = seesaw([load("FORE", "P12")])
  inputs.aircraft.cg_m = 21.5
  expect passed_stages(inputs) == [false, true]
}
