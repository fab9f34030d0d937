// Plays out a plan, to find the containers and the fuel that are aboard at each stage.
import ./aircraft { Position, Tank }
import ./cargo { Container, Stowed }
import ./fuel { Fuel, FuelList, fill, is_fuel_of }
import ./history {
  can_be_carried_out, can_fuel_through, history_allows, history_allows_all, is_left_by,
  is_true_refusal, steps_through,
}
import ./hold {
  Hold, PartwayHold, are_partway, are_placed, follows, hold_after, hold_allows, starting_load,
}
import ./plan { Plan, Step, Stop }
import ./refusal { ImpossibleStep, Obstacle, Refusal }

// What the names in a plan stand for. `tanks` is none for an aircraft without `flight`.
pub data Catalog {
  containers: Map<Text, Container>,
  positions: Map<Text, Position>,
  tanks: Map<Text, Tank>? = none,
}

// A plan can't write a takeoff or a landing, so it can't leave one out. They're numbered as steps.
pub type Action = step(Step) | takeoff | landing(FuelList?)
pub data Move { stop: Text, action: Action }

// A stage's number is its place in the list of stages. Stage 0 is the start, which has no move.
pub data Stage { move: Move?, fuel: Fuel, aboard: List<Stowed>, partway: List<PartwayHold> = [] }

pub fn play_out(plan: Plan, catalog: Catalog) -> List<Stage> {
  claim succeeds == can_be_carried_out(plan, catalog)
  claim if succeeds { are_stages_of(plan, catalog, result) }
  claim if fails Refusal(refusal) { is_true_refusal(plan, catalog, refusal) }

  for at, stop in plan.stops {
    if stop.landing_fuel_kg is not none and not catalog.lands_at(at) {
      fail Refusal.stray_landing_fuel(at)
    }
  }

  start_fuel = fill(catalog.tanks, plan.fuel_kg) catch fault {
    fail Refusal.impossible(ImpossibleStep { number: 0, move: none, obstacle: :bad_fuel(fault) })
  }

  start = starting_load(catalog, plan.aboard) catch obstacle {
    fail Refusal.impossible(ImpossibleStep { number: 0, move: none, obstacle })
  }

  moves = list_moves(plan, catalog)
  var stages: List<Stage> = [Stage { move: none, fuel: start_fuel, aboard: start }]
  for at, move in moves {
    // Each stage so far follows from the one before it, by that step's move.
    invariant every i in 0..at { leads_to(catalog, stages[i], moves[i], stages[i + 1]) }
    invariant history_allows_all(catalog, steps_through(plan, catalog, at))
    invariant is_left_by(steps_through(plan, catalog, at), stages[at].aboard)
    invariant can_fuel_through(plan, catalog, at)
    invariant every i in 0..=at {
      is_fuel_of(catalog.tanks, last_fuel(plan, catalog, i), stages[i].fuel)
    }

    // This step comes next among all of the plan's, so if it's impossible then the plan is.
    spec done = steps_through(plan, catalog, at)
    spec steps = steps_through(plan, catalog, moves.size)
    prove identical(steps[..done.size], done) and identical(steps[done.size], move.action)
    prove identical(steps_through(plan, catalog, at + 1), done + [move.action])
    prove hold_allows(catalog, stages[at].aboard, move.action)
      == history_allows(catalog, done, move.action)

    Hold { aboard, partway } = hold_after(catalog, stages[at].aboard, move.action) catch obstacle {
      fail Refusal.impossible(ImpossibleStep { number: at + 1, move, obstacle })
    }

    fuel = fuel_after(catalog, stages[at].fuel, move.action) catch obstacle {
      fail Refusal.impossible(ImpossibleStep { number: at + 1, move, obstacle })
    }

    stages.push(Stage { move, fuel, aboard, partway })
  }

  stages
}

fn Catalog.lands_at(self, stop: Int) -> Bool { @tanks is not none and stop > 0 }

fn list_moves(plan: Plan, catalog: Catalog) -> List<Move> {
  claim identical(result, moves_of(plan, catalog))

  var moves = List<Move>()
  for at, stop in plan.stops {
    if catalog.lands_at(at) {
      moves.push(Move { stop: plan.stops[at - 1].name, action: :takeoff })
      moves.push(Move { stop: stop.name, action: :landing(stop.landing_fuel_kg) })
    }

    moves.append(stop.steps.map(step => Move { stop: stop.name, action: :step(step) }))
  }

  moves
}

fn fuel_after(catalog: Catalog, fuel: Fuel, action: Action) -> Fuel {
  list: FuelList? = match action {
    :step(:fuel(fueling)) => fueling.fuel_kg
    :landing(given) => given
    :step(:load(_)) | :step(:unload(_)) | :takeoff => return fuel
  }

  // Fuel may move between tanks in flight, so it's only the total that can't rise.
  later = fill(catalog.tanks, list) catch fault { fail Obstacle.bad_fuel(fault) }
  if action is :landing(_) and later.grams > fuel.grams {
    fail Obstacle.gained_fuel(fuel.grams, later.grams)
  }

  later
}

// What follows is for claims.

// Each stop's steps, and if the aircraft has `flight`, a takeoff and a landing between two stops.
pub spec fn moves_at(stops: [Stop], flies: Bool) -> [Move] {
  stop = stops.last() else return []
  earlier = stops[..stops.size - 1]
  leg: [Move] = if flies and earlier.last() is some(left) {
    [
      Move { stop: left.name, action: :takeoff },
      Move { stop: stop.name, action: :landing(stop.landing_fuel_kg) },
    ]
  } else {
    []
  }

  moves_at(earlier, flies)
    + leg
    + stop.steps.map(step => Move { stop: stop.name, action: :step(step) })
}

pub spec fn moves_of(plan: Plan, catalog: Catalog) -> [Move] {
  moves_at(plan.stops, catalog.tanks is not none)
}

spec fn leads_to(catalog: Catalog, earlier: Stage, move: Move, later: Stage) -> Bool {
  later.move is some(made)
    and identical(made, move)
    and hold_allows(catalog, earlier.aboard, move.action)
    and follows(catalog, earlier.aboard, move.action, later.aboard)
    and are_partway(earlier.aboard, move.action, later.partway)
}

// There's a stage for the start and one for every step, in order.
pub spec fn are_stages_of(plan: Plan, catalog: Catalog, stages: [Stage]) -> Bool {
  moves = moves_of(plan, catalog)
  stages.size == moves.size + 1
    and stages[0].move is none
    and stages[0].partway.is_empty()
    and are_placed(catalog, plan.aboard, stages[0].aboard)
    and every i in 0..moves.size { leads_to(catalog, stages[i], moves[i], stages[i + 1]) }
    and every i, stage in stages {
      is_fuel_of(catalog.tanks, last_fuel(plan, catalog, i), stage.fuel)
    }
}

// The last list that the plan has given once the step with this number is done.
pub spec fn last_fuel(plan: Plan, catalog: Catalog, number: Int) -> FuelList? {
  if not 0 < number <= moves_of(plan, catalog).size { return plan.fuel_kg }
  match moves_of(plan, catalog)[number - 1].action {
    :step(:fuel(fueling)) => fueling.fuel_kg
    :landing(list) => list
    :step(:load(_)) | :step(:unload(_)) | :takeoff => last_fuel(plan, catalog, number - 1)
  }
}
