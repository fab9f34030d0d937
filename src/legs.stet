// The flights between a plan's stops, and the one after its last stop that it can't give.
import ./fuel { is_fuel_of }
import ./plan { Plan, Stop }
import ./stages { Catalog, Move, Stage, are_stages_of, moves_at }

// A plan can't say whether the aircraft flies on, so this goes by the last thing that it does other
// than unload.
pub fn may_fly_on(stages: [Stage]) -> Bool {
  claim result == not lands_and_then_only_unloads(stages)

  latest = stages.last_where(stage => stage.move?.action is not some(:step(:unload(_))))
  latest?.move?.action is not some(:landing(_))
}

// What follows is for claims.

pub spec fn lands_and_then_only_unloads(stages: [Stage]) -> Bool {
  any landed, stage in stages {
    stage.move?.action is some(:landing(_)) and every later in landed + 1..stages.size {
      stages[later].move?.action is some(:step(:unload(_)))
    }
  }
}

spec fn count_steps(stops: [Stop]) -> Int { stops.sum(stop => stop.steps.size) }

// The flight to the stop at this index takes off after all the earlier steps and legs.
spec fn takeoff_number(plan: Plan, stop: Int) -> Int {
  require 1 <= stop < plan.stops.size

  count_steps(plan.stops[..stop]) + 2 * stop - 1
}

spec fn is_leg(from: Stop, to: Stop, takeoff: Move, landing: Move) -> Bool {
  takeoff.stop == from.name
    and takeoff.action is :takeoff
    and landing.stop == to.name
    and landing.action is :landing(list)
    and identical(list, to.landing_fuel_kg)
}

// The leg to this stop has its two stages. They have the cargo that the last stop left aboard, the
// takeoff has the fuel that it left, and the landing has the fuel that this stop gives.
pub spec fn has_leg(plan: Plan, catalog: Catalog, stages: [Stage], stop: Int) -> Bool {
  require 1 <= stop < plan.stops.size

  number = takeoff_number(plan, stop)
  if not 1 <= number < stages.size - 1 { return false }
  (parked, takeoff, landing) = (stages[number - 1], stages[number], stages[number + 1])
  takeoff.move is some(up)
    and landing.move is some(down)
    and is_leg(plan.stops[stop - 1], plan.stops[stop], up, down)
    and takeoff.aboard == parked.aboard
    and landing.aboard == parked.aboard
    and takeoff.fuel == parked.fuel
    and is_fuel_of(catalog.tanks, plan.stops[stop].landing_fuel_kg, landing.fuel)
}

pub proof fn no_leg_is_skipped(plan: Plan, catalog: Catalog, stages: [Stage], stop: Int) {
  require are_stages_of(plan, catalog, stages),
    catalog.tanks is not none,
    1 <= stop < plan.stops.size
  claim has_leg(plan, catalog, stages, stop)

  leg_among_moves(plan.stops, stop)
}

proof fn leg_among_moves(stops: [Stop], stop: Int) {
  require 1 <= stop < stops.size

  spec moves = moves_at(stops, true)
  spec at = count_steps(stops[..stop]) + 2 * stop - 2
  claim 0 <= at < moves.size - 1 and is_leg(stops[stop - 1], stops[stop], moves[at], moves[at + 1])

  earlier = stops[..stops.size - 1]
  if stop < earlier.size { leg_among_moves(earlier, stop) } else { count_moves(earlier) }
}

proof fn count_moves(stops: [Stop]) {
  require stops.size > 0
  claim moves_at(stops, true).size == count_steps(stops) + 2 * (stops.size - 1)

  if stops.size > 1 { count_moves(stops[..stops.size - 1]) }
}

// Without `flight`, the moves are the plan's own steps and nothing else.
pub proof fn no_leg_without_flight(stops: [Stop]) {
  claim identical(
    moves_at(stops, false),
    stops.flat_map(stop => stop.steps.map(step => Move { stop: stop.name, action: :step(step) })),
  )

  if stops.size > 0 { no_leg_without_flight(stops[..stops.size - 1]) }
}
