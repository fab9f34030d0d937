// The order in which containers go on and off, and what's aboard after each step.
import json { Json }
import ./aircraft { Position }
import ./cargo { Container, Stowage, Stowed }

// `aboard` is what the aircraft arrives with at its first stop.
pub data Plan is Json { aboard: List<Placement> = [], stops: List<Stop> }
pub data Stop { name: Text, steps: List<Step> }
pub type Step = load(Placement) | unload(Removal)
pub data Placement { container: Text, position: Text }
pub data Removal { container: Text }

pub Step is Json { tag = :member("action") }

// What the names in a plan stand for.
pub data Catalog { containers: Map<Text, Container>, positions: Map<Text, Position> }

pub data Move { stop: Text, step: Step }

// A stage's number is its place in the list of stages. Stage 0 is the start, which has no move.
pub data Stage { move: Move?, aboard: List<Stowed> }

// A step that can't be carried out leaves no stage to check.
pub data ImpossibleStep { number: Int, move: Move?, obstacle: Obstacle }

pub type Obstacle =
  | unknown_container(Text)
  | unknown_position(Text)
  | already_aboard(Text)
  | not_aboard(Text)

pub fn Plan.stages(self, catalog: Catalog) -> List<Stage> {
  claim succeeds == can_be_carried_out(self, catalog)
  claim if succeeds { are_stages_of(self, catalog, result) }
  claim if fails ImpossibleStep(step) { is_first_impossible(self, catalog, step) }

  start = starting_load(catalog, @aboard) catch obstacle {
    fail ImpossibleStep { number: 0, move: none, obstacle }
  }

  moves = @moves()
  var stages: List<Stage> = [Stage { move: none, aboard: start }]
  for at, move in moves {
    // Each stage so far follows from the one before it, by that step's move.
    invariant every i in 0..at { leads_to(catalog, stages[i], moves[i], stages[i + 1]) }
    invariant are_possible(catalog, steps_through(self, at))
    invariant is_left_by(steps_through(self, at), stages[at].aboard)

    // This step comes next among all of the plan's, so if it's impossible then the plan is.
    spec done = steps_through(self, at)
    spec steps = steps_through(self, moves.size)
    prove steps[..done.size] == done and steps[done.size] == move.step
    prove steps_through(self, at + 1) == done + [move.step]
    prove is_possible(catalog, stages[at].aboard, move.step) == can_follow(catalog, done, move.step)

    aboard = after(catalog, stages[at].aboard, move.step) catch obstacle {
      prove stands_in_way(catalog, done, move.step, obstacle)
      fail ImpossibleStep { number: at + 1, move, obstacle }
    }

    stages.push(Stage { move, aboard })
  }

  stages
}

fn Plan.moves(self) -> List<Move> {
  claim result == moves_of(self)

  @stops.flat_map(stop => stop.steps.map(step => Move { stop: stop.name, step }))
}

fn starting_load(catalog: Catalog, placements: [Placement]) -> List<Stowed> {
  claim succeeds == are_possible(catalog, loads_for(placements))
  claim if succeeds { are_placed(catalog, placements, result) }
  claim if succeeds { is_left_by(loads_for(placements), result) }
  claim if fails Obstacle(obstacle) { stops_start(catalog, placements, obstacle) }

  var aboard = List<Stowed>()
  for at, placement in placements {
    invariant are_possible(catalog, loads_for(placements[..at]))
    invariant is_left_by(loads_for(placements[..at]), aboard)

    aboard = after(catalog, aboard, :load(placement))
  }

  aboard
}

// Loading into a position that's taken is carried out, so that inspection reports the overlap.
fn after(catalog: Catalog, aboard: [Stowed], step: Step) -> List<Stowed> {
  claim succeeds == is_possible(catalog, aboard, step)
  claim if succeeds { follows(catalog, aboard, step, result) }

  match step {
    :load(Placement { container: name, position: position_name }) => {
      container = catalog.containers.get(name) else fail Obstacle.unknown_container(name)
      position =
        catalog.positions.get(position_name) else fail Obstacle.unknown_position(position_name)
      if aboard.any(stowed => stowed.name == name) { fail Obstacle.already_aboard(name) }
      aboard + [Frozen.of(Stowage { name, container, position_name, position })]
    }
    :unload(Removal { container: name }) => {
      if not aboard.any(stowed => stowed.name == name) { fail Obstacle.not_aboard(name) }
      aboard.filter(stowed => stowed.name != name)
    }
  }
}

// What follows is for claims.

spec fn moves_of(plan: Plan) -> [Move] {
  plan.stops.flat_map(stop => stop.steps.map(step => Move { stop: stop.name, step }))
}

// It's the named container in the named position, as their files describe them.
spec fn is_placed(catalog: Catalog, placement: Placement, stowed: Stowed) -> Bool {
  stowed.name == placement.container
    and stowed.position_name == placement.position
    and catalog.containers.get(placement.container) == stowed.container
    and catalog.positions.get(placement.position) == stowed.position
}

spec fn are_placed(catalog: Catalog, placements: [Placement], aboard: [Stowed]) -> Bool {
  aboard.size == placements.size
    and every i in 0..aboard.size { is_placed(catalog, placements[i], aboard[i]) }
}

spec fn is_possible(catalog: Catalog, aboard: [Stowed], step: Step) -> Bool {
  match step {
    :load(placement) => catalog.containers.has(placement.container)
      and catalog.positions.has(placement.position)
      and every stowed in aboard { stowed.name != placement.container }
    :unload(removal) => any stowed in aboard { stowed.name == removal.container }
  }
}

// The step's container has come or gone, and all the others are where they were.
spec fn follows(catalog: Catalog, earlier: [Stowed], step: Step, later: [Stowed]) -> Bool {
  match step {
    :load(placement) => later.size == earlier.size + 1
      and later[..earlier.size] == earlier
      and is_placed(catalog, placement, later[earlier.size])
    :unload(removal) => later == earlier.filter(stowed => stowed.name != removal.container)
  }
}

spec fn leads_to(catalog: Catalog, earlier: Stage, move: Move, later: Stage) -> Bool {
  later.move == move
    and is_possible(catalog, earlier.aboard, move.step)
    and follows(catalog, earlier.aboard, move.step, later.aboard)
}

// There's a stage for the start and one for every step, in order.
pub spec fn are_stages_of(plan: Plan, catalog: Catalog, stages: [Stage]) -> Bool {
  moves = moves_of(plan)
  stages.size == moves.size + 1
    and stages[0].move is none
    and are_placed(catalog, plan.aboard, stages[0].aboard)
    and every i in 0..moves.size { leads_to(catalog, stages[i], moves[i], stages[i + 1]) }
}

// The rest says which plans can be carried out, from their steps alone and with no list of what's
// aboard. The start counts as loading each of its containers in turn.

spec fn loads_for(placements: [Placement]) -> [Step] {
  placements.map(placement => Step.load(placement))
}

// All that has been done once the step with this number has.
spec fn steps_through(plan: Plan, number: Int) -> [Step] {
  require 0 <= number <= moves_of(plan).size

  loads_for(plan.aboard) + moves_of(plan)[..number].map(move => move.step)
}

// The last step to name the container loaded it.
spec fn is_aboard(done: [Step], name: Text) -> Bool {
  step = done.last() else return false
  match step {
    :load(placement) if placement.container == name => true
    :unload(removal) if removal.container == name => false
    else => is_aboard(done[..done.size - 1], name)
  }
}

spec fn is_left_by(done: [Step], aboard: [Stowed]) -> Bool {
  every name: Text {
    is_aboard(done, name) == any stowed in aboard { stowed.name == name }
  }
}

spec fn can_follow(catalog: Catalog, done: [Step], step: Step) -> Bool {
  match step {
    :load(placement) => catalog.containers.has(placement.container)
      and catalog.positions.has(placement.position)
      and not is_aboard(done, placement.container)
    :unload(removal) => is_aboard(done, removal.container)
  }
}

spec fn are_possible(catalog: Catalog, steps: [Step]) -> Bool {
  every i in 0..steps.size { can_follow(catalog, steps[..i], steps[i]) }
}

pub spec fn can_be_carried_out(plan: Plan, catalog: Catalog) -> Bool {
  are_possible(catalog, steps_through(plan, moves_of(plan).size))
}

// What the obstacle says about the step is true.
spec fn stands_in_way(catalog: Catalog, done: [Step], step: Step, obstacle: Obstacle) -> Bool {
  match obstacle {
    :unknown_container(name) =>
      step is :load(placement) and placement.container == name and not catalog.containers.has(name)
    :unknown_position(name) =>
      step is :load(placement) and placement.position == name and not catalog.positions.has(name)
    :already_aboard(name) =>
      step is :load(placement) and placement.container == name and is_aboard(done, name)
    :not_aboard(name) =>
      step is :unload(removal) and removal.container == name and not is_aboard(done, name)
  }
}

spec fn is_first_obstacle(catalog: Catalog, done: [Step], step: Step, obstacle: Obstacle) -> Bool {
  are_possible(catalog, done) and stands_in_way(catalog, done, step, obstacle)
}

spec fn stops_start(catalog: Catalog, placements: [Placement], obstacle: Obstacle) -> Bool {
  any at, placement in placements {
    is_first_obstacle(catalog, loads_for(placements[..at]), :load(placement), obstacle)
  }
}

pub spec fn is_first_impossible(plan: Plan, catalog: Catalog, named: ImpossibleStep) -> Bool {
  moves = moves_of(plan)
  move =
    named.move else return named.number == 0 and stops_start(catalog, plan.aboard, named.obstacle)
  1 <= named.number <= moves.size
    and move == moves[named.number - 1]
    and is_first_obstacle(catalog, steps_through(plan, named.number - 1), move.step, named.obstacle)
}
