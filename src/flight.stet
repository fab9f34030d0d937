// Checks a stage against the limits in `flight`: the maximum weights, and in the air the envelope.
import ./aircraft { Aircraft, Flight }
import ./balance { Mass, are_all_weighed, total_moment, total_weight, weigh }
import ./cargo { Stowed }
import ./envelope { Excursion, find_excursion, is_in_envelope, is_true_excursion }
import ./fuel { Fuel }
import ./plan { Stage }
import ./units { Grams, Weight }

// `ramp` is the aircraft on the ground, and `zero_fuel` is a takeoff's cargo with empty tanks.
pub type State = ramp | zero_fuel | takeoff | landing

pub data FlightBreach { state: State, grams: Grams, fault: FlightFault }
pub type FlightFault = overweight(limit: Weight) | envelope(Excursion)

pub fn flight_breaches(aircraft: Aircraft, stage: Stage) -> List<FlightBreach> {
  claim if are_all_weighed(stage.aboard) {
    result.is_empty() == is_within_flight_limits(aircraft, stage)
  }

  claim are_flight_breaches_of(aircraft, stage, result)

  flight = aircraft.flight else return []
  whole = weigh(aircraft, stage.fuel, stage.aboard)
  match stage.move?.action {
    none | some(:step(_)) => state_breaches(flight, :ramp, whole)
    some(:takeoff) => {
      unfueled = weigh(aircraft, Fuel.empty(), stage.aboard)
      state_breaches(flight, :zero_fuel, unfueled) + state_breaches(flight, :takeoff, whole)
    }
    some(:landing(_)) => state_breaches(flight, :landing, whole)
  }
}

// With an unweighed container aboard there's no mass to check, and the stage already fails.
fn state_breaches(flight: Flight, state: State, weighed: Mass?) -> List<FlightBreach> {
  mass = weighed else return []
  var faults = List<FlightFault>()
  limit = max_weight(flight, state)
  if mass.grams > limit.units { faults.push(:overweight(limit)) }
  if state != :ramp and find_excursion(flight.envelope, mass) is some(excursion) {
    faults.push(:envelope(excursion))
  }

  faults.map(fault => FlightBreach { state, grams: mass.grams, fault })
}

fn max_weight(flight: Flight, state: State) -> Weight {
  match state {
    :ramp => flight.max_ramp_kg else flight.max_takeoff_kg
    :zero_fuel => flight.max_zero_fuel_kg
    :takeoff => flight.max_takeoff_kg
    :landing => flight.max_landing_kg
  }
}

// What follows is for claims. Its weights are in grams, and its lengths in millimeters.

spec fn has_state(stage: Stage, state: State) -> Bool {
  action = stage.move?.action
  match state {
    :ramp => action is none | some(:step(_))
    :zero_fuel | :takeoff => action is some(:takeoff)
    :landing => action is some(:landing(_))
  }
}

spec fn weight_in(aircraft: Aircraft, stage: Stage, state: State) -> Int {
  total_weight(aircraft, stage.fuel, stage.aboard)
    - if state is :zero_fuel { stage.fuel.grams } else { 0 }
}

spec fn moment_in(aircraft: Aircraft, stage: Stage, state: State) -> Int {
  total_moment(aircraft, stage.fuel, stage.aboard)
    - if state is :zero_fuel { stage.fuel.moment } else { 0 }
}

spec fn maximum(flight: Flight, state: State) -> Int {
  match state {
    :ramp => (flight.max_ramp_kg else flight.max_takeoff_kg).units
    :zero_fuel => flight.max_zero_fuel_kg.units
    :takeoff => flight.max_takeoff_kg.units
    :landing => flight.max_landing_kg.units
  }
}

spec fn is_light_enough(aircraft: Aircraft, flight: Flight, stage: Stage, state: State) -> Bool {
  weight_in(aircraft, stage, state) <= maximum(flight, state)
}

// The envelope doesn't apply on the ground.
spec fn is_trimmed(aircraft: Aircraft, flight: Flight, stage: Stage, state: State) -> Bool {
  state is :ramp
    or is_in_envelope(
      flight.envelope,
      weight_in(aircraft, stage, state),
      moment_in(aircraft, stage, state),
    )
}

pub spec fn is_within_flight_limits(aircraft: Aircraft, stage: Stage) -> Bool {
  flight = aircraft.flight else return true
  every state: State {
    if has_state(stage, state) {
      is_light_enough(aircraft, flight, stage, state) and is_trimmed(aircraft, flight, stage, state)
    }
  }
}

pub spec fn is_within_ramp_limit(aircraft: Aircraft, fuel: Fuel, aboard: [Stowed]) -> Bool {
  flight = aircraft.flight else return true
  total_weight(aircraft, fuel, aboard) <= maximum(flight, :ramp)
}

spec fn is_true_breach(
  aircraft: Aircraft,
  flight: Flight,
  stage: Stage,
  breach: FlightBreach,
) -> Bool {
  state = breach.state
  has_state(stage, state)
    and breach.grams == weight_in(aircraft, stage, state)
    and match breach.fault {
      :overweight(limit) => limit.units == maximum(flight, state) and breach.grams > limit.units
      :envelope(excursion) => not is_trimmed(aircraft, flight, stage, state)
        and is_true_excursion(
          flight.envelope,
          breach.grams,
          moment_in(aircraft, stage, state),
          excursion,
        )
    }
}

// Each is true, and there's one for each rule that a state breaks.
pub spec fn are_flight_breaches_of(
  aircraft: Aircraft,
  stage: Stage,
  breaches: [FlightBreach],
) -> Bool {
  flight = aircraft.flight else return breaches.is_empty()
  if not are_all_weighed(stage.aboard) { return breaches.is_empty() }
  (every breach in breaches { is_true_breach(aircraft, flight, stage, breach) })
    and every state: State {
      if has_state(stage, state) {
        (is_light_enough(aircraft, flight, stage, state)
            or any breach in breaches { breach.state == state and breach.fault is :overweight(_) })
          and (is_trimmed(aircraft, flight, stage, state)
            or any breach in breaches { breach.state == state and breach.fault is :envelope(_) })
      }
    }
}
