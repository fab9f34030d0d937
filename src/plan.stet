// The order in which containers and fuel go on and off, and what's aboard after each step.
import json { Json }
import ./aircraft { Position, Tank }
import ./cargo { Container, Stowage, Stowed }
import ./fuel { Fuel, FuelFault, FuelList, can_fill, fill, is_fuel_of, stops_filling }

// `fuel_kg` and `aboard` are what the aircraft arrives with at its first stop.
pub data Plan { fuel_kg: FuelList? = none, aboard: List<Placement> = [], stops: List<Stop> }
pub data Stop { name: Text, steps: List<Step> }
pub type Step = load(Placement) | unload(Removal) | fuel(Fueling)
pub data Placement { container: Text, position: Text }
pub data Removal { container: Text }
pub data Fueling { fuel_kg: FuelList }

pub Plan is Json { null_is_none = false }
pub Step is Json { tag = :member("action") }

// What the names in a plan stand for. `tanks` is none for an aircraft without `flight`.
pub data Catalog {
  containers: Map<Text, Container>,
  positions: Map<Text, Position>,
  tanks: Map<Text, Tank>? = none,
}

pub data Move { stop: Text, step: Step }

// A stage's number is its place in the list of stages. Stage 0 is the start, which has no move.
pub data Stage { move: Move?, fuel: Fuel, aboard: List<Stowed> }

// A step that can't be carried out leaves no stage to check.
pub data ImpossibleStep { number: Int, move: Move?, obstacle: Obstacle }

pub type Obstacle =
  | unknown_container(Text)
  | unknown_position(Text)
  | already_aboard(Text)
  | not_aboard(Text)
  | bad_fuel(FuelFault)

pub fn Plan.stages(self, catalog: Catalog) -> List<Stage> {
  claim succeeds == can_be_carried_out(self, catalog)
  claim if succeeds { are_stages_of(self, catalog, result) }
  claim if fails ImpossibleStep(step) { is_first_impossible(self, catalog, step) }

  start_fuel = fill(catalog.tanks, @fuel_kg) catch fault {
    fail ImpossibleStep { number: 0, move: none, obstacle: :bad_fuel(fault) }
  }

  start = starting_load(catalog, @aboard) catch obstacle {
    fail ImpossibleStep { number: 0, move: none, obstacle }
  }

  moves = @moves()
  var stages: List<Stage> = [Stage { move: none, fuel: start_fuel, aboard: start }]
  for at, move in moves {
    // Each stage so far follows from the one before it, by that step's move.
    invariant every i in 0..at { leads_to(catalog, stages[i], moves[i], stages[i + 1]) }
    invariant are_possible(catalog, steps_through(self, at))
    invariant is_left_by(steps_through(self, at), stages[at].aboard)
    invariant can_fuel_through(self, catalog, at)
    invariant every i in 0..=at {
      is_fuel_of(catalog.tanks, last_fuel(self, i), stages[i].fuel)
    }

    // This step comes next among all of the plan's, so if it's impossible then the plan is.
    spec done = steps_through(self, at)
    spec steps = steps_through(self, moves.size)
    prove steps[..done.size] == done and steps[done.size] == move.step
    prove steps_through(self, at + 1) == done + [move.step]
    prove is_possible(catalog, stages[at].aboard, move.step) == can_follow(catalog, done, move.step)

    aboard = after(catalog, stages[at].aboard, move.step) catch obstacle {
      prove stands_in_way(catalog, done, move.step, obstacle)
      fail ImpossibleStep { number: at + 1, move, obstacle }
    }

    fuel = fuel_after(catalog, stages[at].fuel, move.step) catch fault {
      fail ImpossibleStep { number: at + 1, move, obstacle: :bad_fuel(fault) }
    }

    stages.push(Stage { move, fuel, aboard })
  }

  stages
}

fn Plan.moves(self) -> List<Move> {
  claim result == moves_of(self)

  @stops.flat_map(stop => stop.steps.map(step => Move { stop: stop.name, step }))
}

fn starting_load(catalog: Catalog, placements: [Placement]) -> List<Stowed> {
  claim succeeds == are_possible(catalog, loads_for(placements))
  claim if succeeds { are_placed(catalog, placements, result) }
  claim if succeeds { is_left_by(loads_for(placements), result) }
  claim if fails Obstacle(obstacle) { stops_start(catalog, placements, obstacle) }

  var aboard = List<Stowed>()
  for at, placement in placements {
    invariant are_possible(catalog, loads_for(placements[..at]))
    invariant is_left_by(loads_for(placements[..at]), aboard)

    aboard = after(catalog, aboard, :load(placement))
  }

  aboard
}

// Loading into a position that's taken is carried out, so that inspection reports the overlap.
fn after(catalog: Catalog, aboard: [Stowed], step: Step) -> List<Stowed> {
  claim succeeds == is_possible(catalog, aboard, step)
  claim if succeeds { follows(catalog, aboard, step, result) }

  match step {
    :load(Placement { container: name, position: position_name }) => {
      container = catalog.containers.get(name) else fail Obstacle.unknown_container(name)
      position =
        catalog.positions.get(position_name) else fail Obstacle.unknown_position(position_name)
      if aboard.any(stowed => stowed.name == name) { fail Obstacle.already_aboard(name) }
      aboard + [Frozen.of(Stowage { name, container, position_name, position })]
    }
    :unload(Removal { container: name }) => {
      if not aboard.any(stowed => stowed.name == name) { fail Obstacle.not_aboard(name) }
      aboard.filter(stowed => stowed.name != name)
    }
    :fuel(_) => copy aboard
  }
}

fn fuel_after(catalog: Catalog, fuel: Fuel, step: Step) -> Fuel {
  match step {
    :fuel(fueling) => fill(catalog.tanks, fueling.fuel_kg)
    :load(_) | :unload(_) => fuel
  }
}

// What follows is for claims.

spec fn moves_of(plan: Plan) -> [Move] {
  plan.stops.flat_map(stop => stop.steps.map(step => Move { stop: stop.name, step }))
}

// It's the named container in the named position, as their files describe them.
spec fn is_placed(catalog: Catalog, placement: Placement, stowed: Stowed) -> Bool {
  stowed.name == placement.container
    and stowed.position_name == placement.position
    and catalog.containers.get(placement.container) == stowed.container
    and catalog.positions.get(placement.position) == stowed.position
}

spec fn are_placed(catalog: Catalog, placements: [Placement], aboard: [Stowed]) -> Bool {
  aboard.size == placements.size
    and every i in 0..aboard.size { is_placed(catalog, placements[i], aboard[i]) }
}

spec fn is_possible(catalog: Catalog, aboard: [Stowed], step: Step) -> Bool {
  match step {
    :load(placement) => catalog.containers.has(placement.container)
      and catalog.positions.has(placement.position)
      and every stowed in aboard { stowed.name != placement.container }
    :unload(removal) => any stowed in aboard { stowed.name == removal.container }
    :fuel(_) => true
  }
}

// The step's container has come or gone, and all the others are where they were.
spec fn follows(catalog: Catalog, earlier: [Stowed], step: Step, later: [Stowed]) -> Bool {
  match step {
    :load(placement) => later.size == earlier.size + 1
      and later[..earlier.size] == earlier
      and is_placed(catalog, placement, later[earlier.size])
    :unload(removal) => later == earlier.filter(stowed => stowed.name != removal.container)
    :fuel(_) => later == earlier
  }
}

spec fn leads_to(catalog: Catalog, earlier: Stage, move: Move, later: Stage) -> Bool {
  later.move == move
    and is_possible(catalog, earlier.aboard, move.step)
    and follows(catalog, earlier.aboard, move.step, later.aboard)
}

// There's a stage for the start and one for every step, in order.
pub spec fn are_stages_of(plan: Plan, catalog: Catalog, stages: [Stage]) -> Bool {
  moves = moves_of(plan)
  stages.size == moves.size + 1
    and stages[0].move is none
    and are_placed(catalog, plan.aboard, stages[0].aboard)
    and every i in 0..moves.size { leads_to(catalog, stages[i], moves[i], stages[i + 1]) }
    and every i, stage in stages { is_fuel_of(catalog.tanks, last_fuel(plan, i), stage.fuel) }
}

// The last list that the plan has given once the step with this number is done.
spec fn last_fuel(plan: Plan, number: Int) -> FuelList? {
  if not 0 < number <= moves_of(plan).size { return plan.fuel_kg }
  match moves_of(plan)[number - 1].step {
    :fuel(fueling) => fueling.fuel_kg
    :load(_) | :unload(_) => last_fuel(plan, number - 1)
  }
}

// The rest says which plans can be carried out, from their steps alone and with no list of what's
// aboard. The start counts as loading each of its containers in turn.

spec fn loads_for(placements: [Placement]) -> [Step] {
  placements.map(placement => Step.load(placement))
}

// All that has been done once the step with this number has.
spec fn steps_through(plan: Plan, number: Int) -> [Step] {
  require 0 <= number <= moves_of(plan).size

  loads_for(plan.aboard) + moves_of(plan)[..number].map(move => move.step)
}

// The last step to name the container loaded it.
spec fn is_aboard(done: [Step], name: Text) -> Bool {
  step = done.last() else return false
  match step {
    :load(placement) if placement.container == name => true
    :unload(removal) if removal.container == name => false
    else => is_aboard(done[..done.size - 1], name)
  }
}

spec fn is_left_by(done: [Step], aboard: [Stowed]) -> Bool {
  every name: Text {
    is_aboard(done, name) == any stowed in aboard { stowed.name == name }
  }
}

spec fn can_follow(catalog: Catalog, done: [Step], step: Step) -> Bool {
  match step {
    :load(placement) => catalog.containers.has(placement.container)
      and catalog.positions.has(placement.position)
      and not is_aboard(done, placement.container)
    :unload(removal) => is_aboard(done, removal.container)
    :fuel(_) => true
  }
}

spec fn are_possible(catalog: Catalog, steps: [Step]) -> Bool {
  every i in 0..steps.size { can_follow(catalog, steps[..i], steps[i]) }
}

spec fn can_fuel_through(plan: Plan, catalog: Catalog, number: Int) -> Bool {
  every i in 0..=number { can_fill(catalog.tanks, last_fuel(plan, i)) }
}

pub spec fn can_be_carried_out(plan: Plan, catalog: Catalog) -> Bool {
  last = moves_of(plan).size
  are_possible(catalog, steps_through(plan, last)) and can_fuel_through(plan, catalog, last)
}

// What the obstacle says about the step is true.
spec fn stands_in_way(catalog: Catalog, done: [Step], step: Step, obstacle: Obstacle) -> Bool {
  match obstacle {
    :unknown_container(name) =>
      step is :load(placement) and placement.container == name and not catalog.containers.has(name)
    :unknown_position(name) =>
      step is :load(placement) and placement.position == name and not catalog.positions.has(name)
    :already_aboard(name) =>
      step is :load(placement) and placement.container == name and is_aboard(done, name)
    :not_aboard(name) =>
      step is :unload(removal) and removal.container == name and not is_aboard(done, name)
    :bad_fuel(_) => false
  }
}

spec fn is_first_obstacle(catalog: Catalog, done: [Step], step: Step, obstacle: Obstacle) -> Bool {
  are_possible(catalog, done) and stands_in_way(catalog, done, step, obstacle)
}

spec fn stops_start(catalog: Catalog, placements: [Placement], obstacle: Obstacle) -> Bool {
  any at, placement in placements {
    is_first_obstacle(catalog, loads_for(placements[..at]), :load(placement), obstacle)
  }
}

pub spec fn is_first_impossible(plan: Plan, catalog: Catalog, named: ImpossibleStep) -> Bool {
  moves = moves_of(plan)
  number = named.number
  move = named.move else {
    return number == 0
      and if named.obstacle is :bad_fuel(fault) {
        stops_filling(catalog.tanks, plan.fuel_kg, fault)
      } else {
        stops_start(catalog, plan.aboard, named.obstacle)
      }
  }

  1 <= number <= moves.size
    and move == moves[number - 1]
    and are_possible(catalog, steps_through(plan, number - 1))
    and can_fuel_through(plan, catalog, number - 1)
    and if named.obstacle is :bad_fuel(fault) {
      stops_filling(catalog.tanks, last_fuel(plan, number), fault)
    } else {
      stands_in_way(catalog, steps_through(plan, number - 1), move.step, named.obstacle)
    }
}
