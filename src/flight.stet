// Checks a stage against the limits in `flight`: the maximum weights, and in the air the envelope.
import ./aircraft { Aircraft, Flight }
import ./balance { Mass, are_all_weighed, total_moment, total_weight, weigh }
import ./cargo { Stowed }
import ./envelope { Excursion, find_excursion, is_in_envelope, is_true_excursion }
import ./fuel { Fuel }
import ./stages { Stage }
import ./units { Grams, Weight }

// `ramp` is the aircraft on the ground, and `zero_fuel` is a takeoff's cargo with empty tanks.
pub type State = ramp | zero_fuel | takeoff | landing

pub data StateBreach { state: State, grams: Grams, fault: StateFault }
pub type StateFault = overweight(limit: Weight) | envelope(Excursion)

pub fn state_breaches(aircraft: Aircraft, stage: Stage) -> List<StateBreach> {
  claim if are_all_weighed(stage.aboard) {
    result.is_empty() == is_within_flight_limits(aircraft, stage)
  }

  claim are_state_breaches_of(aircraft, stage, result)

  flight = aircraft.flight else return []
  whole = weigh(aircraft, stage.fuel, stage.aboard)
  match stage.move?.action {
    none | some(:step(_)) => breaches_in(flight, :ramp, whole)
    some(:takeoff) => {
      unfueled = weigh(aircraft, Fuel.empty(), stage.aboard)
      breaches_in(flight, :zero_fuel, unfueled) + breaches_in(flight, :takeoff, whole)
    }
    some(:landing(_)) => breaches_in(flight, :landing, whole)
  }
}

// With an unweighed container aboard there's no mass to check, and the stage already fails.
fn breaches_in(flight: Flight, state: State, weighed: Mass?) -> List<StateBreach> {
  mass = weighed else return []
  var faults = List<StateFault>()
  limit = max_weight(flight, state)
  if mass.grams > limit.units { faults.push(:overweight(limit)) }
  if state != :ramp and find_excursion(flight.envelope, mass) is some(excursion) {
    faults.push(:envelope(excursion))
  }

  faults.map(fault => StateBreach { state, grams: mass.grams, fault })
}

fn max_weight(flight: Flight, state: State) -> Weight {
  match state {
    :ramp => flight.max_ramp_kg else flight.max_takeoff_kg
    :zero_fuel => flight.max_zero_fuel_kg
    :takeoff => flight.max_takeoff_kg
    :landing => flight.max_landing_kg
  }
}

// What follows is for claims. Its weights are in grams, and its lengths in millimeters.

spec fn has_state(stage: Stage, state: State) -> Bool {
  action = stage.move?.action
  match state {
    :ramp => action is none | some(:step(_))
    :zero_fuel | :takeoff => action is some(:takeoff)
    :landing => action is some(:landing(_))
  }
}

spec fn weight_in(aircraft: Aircraft, stage: Stage, state: State) -> Int {
  total_weight(aircraft, stage.fuel, stage.aboard)
    - if state is :zero_fuel { stage.fuel.grams } else { 0 }
}

spec fn moment_in(aircraft: Aircraft, stage: Stage, state: State) -> Int {
  total_moment(aircraft, stage.fuel, stage.aboard)
    - if state is :zero_fuel { stage.fuel.moment } else { 0 }
}

spec fn maximum(flight: Flight, state: State) -> Int {
  match state {
    :ramp => (flight.max_ramp_kg else flight.max_takeoff_kg).units
    :zero_fuel => flight.max_zero_fuel_kg.units
    :takeoff => flight.max_takeoff_kg.units
    :landing => flight.max_landing_kg.units
  }
}

spec fn is_light_enough(aircraft: Aircraft, flight: Flight, stage: Stage, state: State) -> Bool {
  weight_in(aircraft, stage, state) <= maximum(flight, state)
}

// The envelope doesn't apply on the ground.
spec fn breaks_envelope(aircraft: Aircraft, flight: Flight, stage: Stage, state: State) -> Bool {
  state is not :ramp
    and not is_in_envelope(
      flight.envelope,
      weight_in(aircraft, stage, state),
      moment_in(aircraft, stage, state),
    )
}

pub spec fn is_within_flight_limits(aircraft: Aircraft, stage: Stage) -> Bool {
  flight = aircraft.flight else return true
  every state: State {
    if has_state(stage, state) {
      is_light_enough(aircraft, flight, stage, state)
        and not breaks_envelope(aircraft, flight, stage, state)
    }
  }
}

pub spec fn is_within_ramp_limit(aircraft: Aircraft, fuel: Fuel, aboard: [Stowed]) -> Bool {
  flight = aircraft.flight else return true
  total_weight(aircraft, fuel, aboard) <= maximum(flight, :ramp)
}

spec fn is_true_breach(
  aircraft: Aircraft,
  flight: Flight,
  stage: Stage,
  breach: StateBreach,
) -> Bool {
  state = breach.state
  has_state(stage, state)
    and breach.grams == weight_in(aircraft, stage, state)
    and match breach.fault {
      :overweight(limit) => limit.units == maximum(flight, state) and breach.grams > limit.units
      :envelope(excursion) => breaks_envelope(aircraft, flight, stage, state)
        and is_true_excursion(
          flight.envelope,
          breach.grams,
          moment_in(aircraft, stage, state),
          excursion,
        )
    }
}

// Each is true, and there's one for each rule that a state breaks.
pub spec fn are_state_breaches_of(
  aircraft: Aircraft,
  stage: Stage,
  breaches: [StateBreach],
) -> Bool {
  flight = aircraft.flight else return breaches.is_empty()
  if not are_all_weighed(stage.aboard) { return breaches.is_empty() }
  (every breach in breaches { is_true_breach(aircraft, flight, stage, breach) })
    and every state: State {
      if has_state(stage, state) {
        (is_light_enough(aircraft, flight, stage, state)
            or any breach in breaches { breach.state == state and breach.fault is :overweight(_) })
          and (not breaks_envelope(aircraft, flight, stage, state)
            or any breach in breaches { breach.state == state and breach.fault is :envelope(_) })
      }
    }
}
