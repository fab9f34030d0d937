// Says which plans can be carried out, and why the others can't. All of it is for claims.
//
// It goes by the history of steps alone, with no list of what's aboard. So it's a check on the
// `hold_allows` and `hold_blocks` that describe the code, and mustn't be merged with them.
import ./cargo { Stowed }
import ./fuel { can_fill, listed_grams, stops_filling }
import ./plan { Placement, Plan }
import ./refusal { ImpossibleStep, Obstacle, Refusal }
import ./stages { Action, Catalog, last_fuel, moves_of }

// The start counts as loading each of its containers in turn.
pub spec fn loads_for(placements: [Placement]) -> [Action] {
  placements.map(placement => Action.step(:load(placement)))
}

// All that has been done once the step with this number has.
pub spec fn steps_through(plan: Plan, catalog: Catalog, number: Int) -> [Action] {
  require 0 <= number <= moves_of(plan, catalog).size

  loads_for(plan.aboard) + moves_of(plan, catalog)[..number].map(move => move.action)
}

// The last step to name the container loaded it.
spec fn is_aboard(done: [Action], name: Text) -> Bool {
  action = done.last() else return false
  match action {
    :step(:load(placement)) if placement.container == name => true
    :step(:unload(removal)) if removal.names().has(name) => false
    else => is_aboard(done[..done.size - 1], name)
  }
}

pub spec fn is_left_by(done: [Action], aboard: [Stowed]) -> Bool {
  every name: Text {
    is_aboard(done, name) == any stowed in aboard { stowed.name == name }
  }
}

// Each is still aboard when its turn comes.
spec fn history_allows_unloading(done: [Action], names: [Text]) -> Bool {
  every at, name in names { is_aboard(done, name) and not names[..at].has(name) }
}

pub spec fn history_allows(catalog: Catalog, done: [Action], action: Action) -> Bool {
  match action {
    :step(:load(placement)) => catalog.containers.has(placement.container)
      and catalog.positions.has(placement.position)
      and not is_aboard(done, placement.container)
    :step(:unload(removal)) => history_allows_unloading(done, removal.names())
    :step(:fuel(_)) | :takeoff | :landing(_) => true
  }
}

pub spec fn history_allows_all(catalog: Catalog, steps: [Action]) -> Bool {
  every i in 0..steps.size { history_allows(catalog, steps[..i], steps[i]) }
}

// The fuel that the plan has given by then, in grams. An aircraft without `flight` has none.
spec fn last_grams(plan: Plan, catalog: Catalog, number: Int) -> Int {
  if last_fuel(plan, catalog, number) is some(list) { listed_grams(list) } else { 0 }
}

spec fn gains_fuel(plan: Plan, catalog: Catalog, number: Int) -> Bool {
  0 < number <= moves_of(plan, catalog).size
    and moves_of(plan, catalog)[number - 1].action is :landing(_)
    and last_grams(plan, catalog, number) > last_grams(plan, catalog, number - 1)
}

pub spec fn can_fuel_through(plan: Plan, catalog: Catalog, number: Int) -> Bool {
  every i in 0..=number {
    can_fill(catalog.tanks, last_fuel(plan, catalog, i)) and not gains_fuel(plan, catalog, i)
  }
}

spec fn has_stray_fuel(plan: Plan, catalog: Catalog, stop: Int) -> Bool {
  0 <= stop < plan.stops.size
    and plan.stops[stop].landing_fuel_kg is not none
    and (stop == 0 or catalog.tanks is none)
}

pub spec fn can_be_carried_out(plan: Plan, catalog: Catalog) -> Bool {
  last = moves_of(plan, catalog).size
  history_allows_all(catalog, steps_through(plan, catalog, last))
    and can_fuel_through(plan, catalog, last)
    and every stop in 0..plan.stops.size { not has_stray_fuel(plan, catalog, stop) }
}

// What the obstacle says about the step is true.
spec fn history_blocks(
  catalog: Catalog,
  done: [Action],
  action: Action,
  obstacle: Obstacle,
) -> Bool {
  match obstacle {
    :unknown_container(name) => action is :step(:load(placement))
      and placement.container == name
      and not catalog.containers.has(name)
    :unknown_position(name) => action is :step(:load(placement))
      and placement.position == name
      and not catalog.positions.has(name)
    :already_aboard(name) =>
      action is :step(:load(placement)) and placement.container == name and is_aboard(done, name)
    :not_aboard(name) => action is :step(:unload(removal)) and any at, named in removal.names() {
      named == name
        and history_allows_unloading(done, removal.names()[..at])
        and (not is_aboard(done, name) or removal.names()[..at].has(name))
    }
    :bad_fuel(_) | :gained_fuel(_, _) => false
  }
}

spec fn is_first_obstacle(
  catalog: Catalog,
  done: [Action],
  action: Action,
  obstacle: Obstacle,
) -> Bool {
  history_allows_all(catalog, done) and history_blocks(catalog, done, action, obstacle)
}

pub spec fn stops_start(catalog: Catalog, placements: [Placement], obstacle: Obstacle) -> Bool {
  any at, placement in placements {
    is_first_obstacle(catalog, loads_for(placements[..at]), :step(:load(placement)), obstacle)
  }
}

// What the obstacle says about the fuel at the step with this number is true.
spec fn stops_fueling(plan: Plan, catalog: Catalog, number: Int, obstacle: Obstacle) -> Bool {
  match obstacle {
    :bad_fuel(fault) => stops_filling(catalog.tanks, last_fuel(plan, catalog, number), fault)
    :gained_fuel(takeoff, landing) => gains_fuel(plan, catalog, number)
      and takeoff == last_grams(plan, catalog, number - 1)
      and landing == last_grams(plan, catalog, number)
    :unknown_container(_) | :unknown_position(_) | :already_aboard(_) | :not_aboard(_) => false
  }
}

spec fn is_first_impossible(plan: Plan, catalog: Catalog, named: ImpossibleStep) -> Bool {
  moves = moves_of(plan, catalog)
  number = named.number
  is_about_fuel = stops_fueling(plan, catalog, number, named.obstacle)
  move = named.move
    else return number == 0 and (is_about_fuel or stops_start(catalog, plan.aboard, named.obstacle))
  if not 1 <= number <= moves.size { return false }

  done = steps_through(plan, catalog, number - 1)
  identical(move, moves[number - 1])
    and history_allows_all(catalog, done)
    and can_fuel_through(plan, catalog, number - 1)
    and (is_about_fuel or history_blocks(catalog, done, move.action, named.obstacle))
}

pub spec fn is_true_refusal(plan: Plan, catalog: Catalog, refusal: Refusal) -> Bool {
  match refusal {
    :impossible(step) => is_first_impossible(plan, catalog, step)
    :stray_landing_fuel(stop) => has_stray_fuel(plan, catalog, stop)
  }
}
