// The order in which containers and fuel go on and off, and what's aboard after each step.
import json { Json }
import ./aircraft { Position, Tank }
import ./cargo { Container, Stowage, Stowed }
import ./fuel { Fuel, FuelList, fill, is_fuel_of }
import ./history {
  can_be_carried_out, can_fuel_through, history_allows, history_allows_all, is_left_by,
  is_true_refusal, loads_for, steps_through, stops_start,
}
import ./refusal { ImpossibleStep, Obstacle, Refusal }

// `fuel_kg` and `aboard` are what the aircraft arrives with at its first stop.
pub data Plan { fuel_kg: FuelList? = none, aboard: List<Placement> = [], stops: List<Stop> }
pub data Stop { name: Text, landing_fuel_kg: FuelList? = none, steps: List<Step> }
pub type Step = load(Placement) | unload(Removal) | fuel(Fueling)
pub data Placement { container: Text, position: Text }
pub data Fueling { fuel_kg: FuelList }

pub data Removal { container: Text? = none, containers: Names? = none }
  where container is none or containers is none, "can't have both `container` and `containers`",
    container is not none or containers is not none, "needs `container` or `containers`"

pub type Names = List<Text> where it.size > 0, "needs one or more names"

pub Plan is Json { null_is_none = false }
pub Stop is Json { null_is_none = false }
pub Step is Json { tag = :member("action") }
pub Removal is Json { null_is_none = false }

// The containers, in the order in which they come off.
pub fn Removal.names(self) -> Names {
  // Other claims use this too, so it has its own.
  claim if @container is some(only) { result == [only] }
  claim if @containers is some(listed) { result == listed }

  if @container is some(name) { return [name] }
  @containers else panic("a removal has one field or the other")
}

// What the names in a plan stand for. `tanks` is none for an aircraft without `flight`.
pub data Catalog {
  containers: Map<Text, Container>,
  positions: Map<Text, Position>,
  tanks: Map<Text, Tank>? = none,
}

// A plan can't write a takeoff or a landing, so it can't leave one out. They're numbered as steps.
pub type Action = step(Step) | takeoff | landing(FuelList?)
pub data Move { stop: Text, action: Action }

// A stage's number is its place in the list of stages. Stage 0 is the start, which has no move.
pub data Stage { move: Move?, fuel: Fuel, aboard: List<Stowed>, partway: List<PartwayHold> = [] }

// A list's containers come off one at a time. This is the hold after one of them, other than the
// last.
pub data PartwayHold { last_off: Text, aboard: List<Stowed> }

pub fn Plan.stages(self, catalog: Catalog) -> List<Stage> {
  claim succeeds == can_be_carried_out(self, catalog)
  claim if succeeds { are_stages_of(self, catalog, result) }
  claim if fails Refusal(refusal) { is_true_refusal(self, catalog, refusal) }

  for at, stop in @stops {
    if stop.landing_fuel_kg is not none and not catalog.lands_at(at) {
      fail Refusal.stray_landing_fuel(at)
    }
  }

  start_fuel = fill(catalog.tanks, @fuel_kg) catch fault {
    fail Refusal.impossible(ImpossibleStep { number: 0, move: none, obstacle: :bad_fuel(fault) })
  }

  start = starting_load(catalog, @aboard) catch obstacle {
    fail Refusal.impossible(ImpossibleStep { number: 0, move: none, obstacle })
  }

  moves = @moves(catalog)
  var stages: List<Stage> = [Stage { move: none, fuel: start_fuel, aboard: start }]
  for at, move in moves {
    // Each stage so far follows from the one before it, by that step's move.
    invariant every i in 0..at { leads_to(catalog, stages[i], moves[i], stages[i + 1]) }
    invariant history_allows_all(catalog, steps_through(self, catalog, at))
    invariant is_left_by(steps_through(self, catalog, at), stages[at].aboard)
    invariant can_fuel_through(self, catalog, at)
    invariant every i in 0..=at {
      is_fuel_of(catalog.tanks, last_fuel(self, catalog, i), stages[i].fuel)
    }

    // This step comes next among all of the plan's, so if it's impossible then the plan is.
    spec done = steps_through(self, catalog, at)
    spec steps = steps_through(self, catalog, moves.size)
    prove identical(steps[..done.size], done) and identical(steps[done.size], move.action)
    prove identical(steps_through(self, catalog, at + 1), done + [move.action])
    prove hold_allows(catalog, stages[at].aboard, move.action)
      == history_allows(catalog, done, move.action)

    aboard = after(catalog, stages[at].aboard, move.action) catch obstacle {
      fail Refusal.impossible(ImpossibleStep { number: at + 1, move, obstacle })
    }

    fuel = fuel_after(catalog, stages[at].fuel, move.action) catch obstacle {
      fail Refusal.impossible(ImpossibleStep { number: at + 1, move, obstacle })
    }

    partway = partway_through(stages[at].aboard, move.action)
    stages.push(Stage { move, fuel, aboard, partway })
  }

  stages
}

fn Catalog.lands_at(self, stop: Int) -> Bool { @tanks is not none and stop > 0 }

fn Plan.moves(self, catalog: Catalog) -> List<Move> {
  claim identical(result, moves_of(self, catalog))

  var moves = List<Move>()
  for at, stop in @stops {
    if catalog.lands_at(at) {
      moves.push(Move { stop: @stops[at - 1].name, action: :takeoff })
      moves.push(Move { stop: stop.name, action: :landing(stop.landing_fuel_kg) })
    }

    moves.append(stop.steps.map(step => Move { stop: stop.name, action: :step(step) }))
  }

  moves
}

fn starting_load(catalog: Catalog, placements: [Placement]) -> List<Stowed> {
  claim succeeds == history_allows_all(catalog, loads_for(placements))
  claim if succeeds { are_placed(catalog, placements, result) }
  claim if succeeds { is_left_by(loads_for(placements), result) }
  claim if fails Obstacle(obstacle) { stops_start(catalog, placements, obstacle) }

  var aboard = List<Stowed>()
  for at, placement in placements {
    invariant history_allows_all(catalog, loads_for(placements[..at]))
    invariant is_left_by(loads_for(placements[..at]), aboard)

    aboard = after(catalog, aboard, :step(:load(placement)))
  }

  aboard
}

// Loading into a position that's taken is carried out, so that inspection reports the overlap.
fn after(catalog: Catalog, aboard: [Stowed], action: Action) -> List<Stowed> {
  claim succeeds == hold_allows(catalog, aboard, action)
  claim if succeeds { follows(catalog, aboard, action, result) }
  claim if fails Obstacle(obstacle) { hold_blocks(catalog, aboard, action, obstacle) }

  match action {
    :step(:load(Placement { container: name, position: position_name })) => {
      container = catalog.containers.get(name) else fail Obstacle.unknown_container(name)
      position =
        catalog.positions.get(position_name) else fail Obstacle.unknown_position(position_name)
      if aboard.any(stowed => stowed.name == name) { fail Obstacle.already_aboard(name) }
      aboard + [Frozen.of(Stowage { name, container, position_name, position })]
    }
    :step(:unload(removal)) => after_unloading(aboard, removal.names())
    :step(:fuel(_)) | :takeoff | :landing(_) => copy aboard
  }
}

fn after_unloading(aboard: [Stowed], names: [Text]) -> List<Stowed> {
  claim succeeds == hold_allows_unloading(aboard, names)
  claim if succeeds { result == without(aboard, names) }
  claim if fails Obstacle(obstacle) {
    obstacle is :not_aboard(missing) and is_first_missing(aboard, names, missing)
  }

  var left = copy aboard
  for at, name in names {
    invariant hold_allows_unloading(aboard, names[..at])
    invariant left == without(aboard, names[..at])

    if not left.any(stowed => stowed.name == name) { fail Obstacle.not_aboard(name) }
    proof one_more_off(aboard, names, at)
    left = left.filter(stowed => stowed.name != name)
  }

  left
}

fn partway_through(aboard: [Stowed], action: Action) -> List<PartwayHold> {
  claim are_partway(aboard, action, result)

  :step(:unload(removal)) = action else return []
  names = removal.names()
  var holds = List<PartwayHold>()
  for at, name in names[..names.size - 1] {
    invariant every i, hold in holds {
      hold.last_off == names[i] and hold.aboard == without(aboard, names[..i + 1])
    }

    proof one_more_off(aboard, names, at)
    earlier: [Stowed] = if holds.last() is some(hold) { hold.aboard } else { aboard }
    holds.push(PartwayHold {
      last_off: name,
      aboard: earlier.filter(stowed => stowed.name != name),
    })
  }

  holds
}

fn fuel_after(catalog: Catalog, fuel: Fuel, action: Action) -> Fuel {
  list: FuelList? = match action {
    :step(:fuel(fueling)) => fueling.fuel_kg
    :landing(given) => given
    :step(:load(_)) | :step(:unload(_)) | :takeoff => return fuel
  }

  // Fuel may move between tanks in flight, so it's only the total that can't rise.
  later = fill(catalog.tanks, list) catch fault { fail Obstacle.bad_fuel(fault) }
  if action is :landing(_) and later.grams > fuel.grams {
    fail Obstacle.gained_fuel(fuel.grams, later.grams)
  }

  later
}

// What follows is for claims.

// Each stop's steps, and if the aircraft has `flight`, a takeoff and a landing between two stops.
pub spec fn moves_at(stops: [Stop], flies: Bool) -> [Move] {
  stop = stops.last() else return []
  earlier = stops[..stops.size - 1]
  leg: [Move] = if flies and earlier.last() is some(left) {
    [
      Move { stop: left.name, action: :takeoff },
      Move { stop: stop.name, action: :landing(stop.landing_fuel_kg) },
    ]
  } else {
    []
  }

  moves_at(earlier, flies)
    + leg
    + stop.steps.map(step => Move { stop: stop.name, action: :step(step) })
}

pub spec fn moves_of(plan: Plan, catalog: Catalog) -> [Move] {
  moves_at(plan.stops, catalog.tanks is not none)
}

// It's the named container in the named position, as their files describe them.
spec fn is_placed(catalog: Catalog, placement: Placement, stowed: Stowed) -> Bool {
  stowed.name == placement.container
    and stowed.position_name == placement.position
    and catalog.containers.get(placement.container) == stowed.container
    and catalog.positions.get(placement.position) == stowed.position
}

spec fn are_placed(catalog: Catalog, placements: [Placement], aboard: [Stowed]) -> Bool {
  aboard.size == placements.size
    and every i in 0..aboard.size { is_placed(catalog, placements[i], aboard[i]) }
}

spec fn hold_allows(catalog: Catalog, aboard: [Stowed], action: Action) -> Bool {
  match action {
    :step(:load(placement)) => catalog.containers.has(placement.container)
      and catalog.positions.has(placement.position)
      and every stowed in aboard { stowed.name != placement.container }
    :step(:unload(removal)) => hold_allows_unloading(aboard, removal.names())
    :step(:fuel(_)) | :takeoff | :landing(_) => true
  }
}

// Each is aboard, and is named only once.
spec fn hold_allows_unloading(aboard: [Stowed], names: [Text]) -> Bool {
  every at, name in names {
    not names[..at].has(name) and any stowed in aboard { stowed.name == name }
  }
}

pub spec fn without(aboard: [Stowed], names: [Text]) -> [Stowed] {
  aboard.filter(stowed => not names.has(stowed.name))
}

proof fn one_more_off(aboard: [Stowed], names: [Text], at: Int) {
  require 0 <= at < names.size
  claim without(aboard, names[..at]).filter(stowed => stowed.name != names[at])
    == without(aboard, names[..at + 1])

  if aboard.size > 0 { one_more_off(aboard[..aboard.size - 1], names, at) }
}

// The step's containers have come or gone, and all the others are where they were.
spec fn follows(catalog: Catalog, earlier: [Stowed], action: Action, later: [Stowed]) -> Bool {
  match action {
    :step(:load(placement)) => later.size == earlier.size + 1
      and later[..earlier.size] == earlier
      and is_placed(catalog, placement, later[earlier.size])
    :step(:unload(removal)) => later == without(earlier, removal.names())
    :step(:fuel(_)) | :takeoff | :landing(_) => later == earlier
  }
}

// There's a hold after each of an unload's containers but the last, in order, and no other.
spec fn are_partway(earlier: [Stowed], action: Action, holds: [PartwayHold]) -> Bool {
  :step(:unload(removal)) = action else return holds.is_empty()
  names = removal.names()
  holds.size == names.size - 1 and every at, hold in holds {
    hold.last_off == names[at] and hold.aboard == without(earlier, names[..at + 1])
  }
}

spec fn leads_to(catalog: Catalog, earlier: Stage, move: Move, later: Stage) -> Bool {
  later.move is some(made)
    and identical(made, move)
    and hold_allows(catalog, earlier.aboard, move.action)
    and follows(catalog, earlier.aboard, move.action, later.aboard)
    and are_partway(earlier.aboard, move.action, later.partway)
}

// There's a stage for the start and one for every step, in order.
pub spec fn are_stages_of(plan: Plan, catalog: Catalog, stages: [Stage]) -> Bool {
  moves = moves_of(plan, catalog)
  stages.size == moves.size + 1
    and stages[0].move is none
    and stages[0].partway.is_empty()
    and are_placed(catalog, plan.aboard, stages[0].aboard)
    and every i in 0..moves.size { leads_to(catalog, stages[i], moves[i], stages[i + 1]) }
    and every i, stage in stages {
      is_fuel_of(catalog.tanks, last_fuel(plan, catalog, i), stage.fuel)
    }
}

// The last list that the plan has given once the step with this number is done.
pub spec fn last_fuel(plan: Plan, catalog: Catalog, number: Int) -> FuelList? {
  if not 0 < number <= moves_of(plan, catalog).size { return plan.fuel_kg }
  match moves_of(plan, catalog)[number - 1].action {
    :step(:fuel(fueling)) => fueling.fuel_kg
    :landing(list) => list
    :step(:load(_)) | :step(:unload(_)) | :takeoff => last_fuel(plan, catalog, number - 1)
  }
}

// What the obstacle says about the step is true.
spec fn hold_blocks(
  catalog: Catalog,
  aboard: [Stowed],
  action: Action,
  obstacle: Obstacle,
) -> Bool {
  match obstacle {
    :unknown_container(name) => action is :step(:load(placement))
      and placement.container == name
      and not catalog.containers.has(name)
    :unknown_position(name) => action is :step(:load(placement))
      and placement.position == name
      and not catalog.positions.has(name)
    :already_aboard(name) => action is :step(:load(placement))
      and placement.container == name
      and any stowed in aboard { stowed.name == name }
    :not_aboard(name) =>
      action is :step(:unload(removal)) and is_first_missing(aboard, removal.names(), name)
    :bad_fuel(_) | :gained_fuel(_, _) => false
  }
}

spec fn is_first_missing(aboard: [Stowed], names: [Text], name: Text) -> Bool {
  any at, named in names {
    named == name
      and hold_allows_unloading(aboard, names[..at])
      and (names[..at].has(name) or every stowed in aboard { stowed.name != name })
  }
}
