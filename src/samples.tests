// Sample values for the tests that call functions. Those that run the command use command.tests.
import json
import ./aircraft { Aircraft, Envelope, EnvelopePoint, Flight, Position, Range, Tank }
import ./cargo { Classes, Container, Dimensions, Stowage, Stowed }
import ./fuel { FuelList }
import ./geometry { Space, Span }
import ./plan { Fueling, Names, Placement, Plan, Removal, Step, Stop }
import ./report
import ./segregation { Table }
import ./stages { Catalog, play_out }
import ./units { Coordinate, FuelWeight, Weight }
import ./verdict { Inputs, judge }

// Takes 1000 kg, and is 2 m long, 1.5 m wide and 1 m high, with its middle at `arm`.
pub fn position_at(arm: Coordinate) -> Position {
  Position {
    max_weight_kg: 1000,
    arm_m: arm,
    space_m: Space {
      x: Span { from: arm - 1, to: arm + 1 },
      y: Span { from: 0, to: 1.5 },
      z: Span { from: -1, to: 0 },
    },
  }
}

// Exactly fills a sample position.
pub fn container_of(weight: Weight?, classes: [Text] = []) -> Container {
  size_m = Dimensions { length: 2, width: 1.5, height: 1 }
  Container { weight_kg: weight, size_m, classes: Classes(classes) }
}

pub fn stowed_at(arm: Coordinate, container: Container) -> Stowed {
  Frozen.of(Stowage {
    name: "C{arm}",
    container,
    position_name: "P{arm}",
    position: position_at(arm),
  })
}

// Weighs 9000 kg at 20 m, and may balance from 19 m to 21 m. It has a position every 2 m, from P2
// to P38, each named for its arm.
pub fn sample_aircraft() -> Aircraft {
  var positions = Map<Text, Position>()
  for arm in 2..=38 by 2 { positions["P{arm}"] = position_at(Coordinate(arm)) }

  Aircraft { weight_kg: 9000, cg_m: 20, cg_range_m: Range { forward: 19, aft: 21 }, positions }
}

pub fn sample_tanks() -> Map<Text, Tank> {
  Map.of_pairs([
    ("WING", Tank { max_weight_kg: 2000, arm_m: 20 }),
    ("TAIL", Tank { max_weight_kg: 1500, arm_m: 30 }),
  ])
}

pub fn fuel_of(wing: FuelWeight, tail: FuelWeight) -> FuelList {
  Map.of_pairs([("WING", wing), ("TAIL", tail)])
}

// It widens up to 11,000 kg, and then narrows.
pub fn sample_envelope() -> Envelope {
  [
    EnvelopePoint { weight_kg: 9000, forward: 19.5, aft: 20.5 },
    EnvelopePoint { weight_kg: 11_000, forward: 19.5, aft: 21 },
    EnvelopePoint { weight_kg: 14_000, forward: 20, aft: 20.5 },
  ]
}

pub fn sample_flight() -> Flight {
  Flight {
    tanks: sample_tanks(),
    max_zero_fuel_kg: 11_000,
    max_takeoff_kg: 13_500,
    max_landing_kg: 12_000,
    envelope: sample_envelope(),
  }
}

// The rows disagree on 3 with 5.1, and there's no entry for 8 with 9.
pub fn sample_table() -> Table {
  text = `
    {"separation_m": {
      "3":   {"3": 0, "5.1": 1, "8": 0, "9": 0},
      "5.1": {"3": 2, "5.1": 0, "8": 6, "9": 0},
      "8":   {"8": 0},
      "9":   {"9": 4}
    }}
    `
  json.decode_strict<Table>(text) catch _ { panic("the sample is a table") }
}

pub fn load(container: Text, position: Text) -> Step { :load(Placement { container, position }) }

pub fn unload(container: Text) -> Step { :unload(Removal { container }) }

pub fn unload_list(containers: Names) -> Step { :unload(Removal { containers }) }

pub fn fuel_to(fuel_kg: FuelList) -> Step { :fuel(Fueling { fuel_kg }) }

// A plan with one stop, FRA, for the sample aircraft and table.
pub fn sample_inputs(containers: [(Text, Container)], steps: [Step]) -> Inputs {
  Inputs {
    aircraft: sample_aircraft(),
    table: sample_table(),
    containers: Map.of_pairs(containers),
    plan: Plan { stops: [Stop { name: "FRA", steps }] },
  }
}

// The same, for an aircraft with `flight` that starts with empty tanks.
pub fn flight_inputs(containers: [(Text, Container)], steps: [Step]) -> Inputs {
  var inputs = sample_inputs(containers, steps)
  inputs.aircraft.flight = sample_flight()
  inputs.plan.fuel_kg = fuel_of(0, 0)
  inputs
}

// One leg, with container A at P20.
pub fn leg_inputs(cargo: Weight?, takeoff: FuelList, landing: FuelList) -> Inputs {
  var inputs = flight_inputs([("A", container_of(cargo))], [])
  inputs.aircraft.positions["P20"].max_weight_kg = 9000
  inputs.plan.aboard = [Placement { container: "A", position: "P20" }]
  inputs.plan.fuel_kg = takeoff
  inputs.plan.stops.push(Stop { name: "LIS", landing_fuel_kg: landing, steps: [] })
  inputs
}

pub fn report_on(inputs: Inputs) -> Text { report.write(inputs, judge(inputs)) }

// The report's failure lines, each from its step's number on.
pub fn failures_in(inputs: Inputs) -> List<Text> {
  report_on(inputs).lines().filter_map(text => text.strip_prefix("step ").map(rest => "{rest}"))
}

// FORE and AFT balance each other at P12 and P32, but AFT alone tips the aircraft.
pub fn seesaw(steps: [Step]) -> Inputs {
  sample_inputs([("FORE", container_of(1000)), ("AFT", container_of(1000))], steps)
}

pub fn passed_stages(inputs: Inputs) -> List<Bool> {
  judge(inputs).inspections.map(inspection => inspection.passes())
}

// Lists what's aboard at each stage, as in "A@P2 B@P4".
pub fn loads_of(plan: Plan) -> List<Text> {
  containers: Map<Text, Container> = Map.of_pairs([("A", container_of(1)), ("B", container_of(2))])
  stages = play_out(plan, Catalog { containers, positions: sample_aircraft().positions })
  stages.map(stage => stage.aboard.map(stowed => "{stowed.name}@{stowed.position_name}").join(" "))
}
