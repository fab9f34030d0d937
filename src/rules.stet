// The rules that must always hold, under the names that NOTES.md gives them. Each is proved of any
// verdict that `judge` gives, though nothing calls it.
//
// Three are about what's printed, so they're claims beside that code: "every failure is named" and
// "an unchecked takeoff is warned of" in report.stet, and "no verdict without its report" in
// main.stet.
part of verdict

import ./balance { is_balanced, total_weight }
import ./cargo { is_within_limits }
import ./flight { is_within_flight_limits }
import ./geometry { share_room }
import ./hold { without }
import ./legs { has_leg, no_leg_is_skipped }
import ./lists { no_list_hides_a_failure, unloads_safely }
import ./segregation { are_segregated, may_share_container }

pub proof fn every_stage_counts(inputs: Inputs, verdict: Verdict) {
  require is_verdict_on(inputs, verdict)
  claim verdict.passes() == are_all_safe(inputs, verdict.stages)
}

// `balance_of` also claims that such an aircraft wouldn't tip over either limit.
pub proof fn never_out_of_balance(inputs: Inputs, verdict: Verdict) {
  require is_verdict_on(inputs, verdict)
  claim every number, stage in verdict.stages {
    if verdict.inspections[number].balance is :in_range(_) {
      is_balanced(inputs.aircraft, stage.fuel, stage.aboard)
    }
  }
}

pub proof fn a_list_hides_nothing(inputs: Inputs, verdict: Verdict) {
  require is_verdict_on(inputs, verdict), verdict.passes()
  claim every number in 1..verdict.stages.size {
    unloads_safely(inputs, verdict.stages[number - 1], verdict.stages[number])
  } by {
    no_list_hides_a_failure(inputs, verdict.stages, number)
  }
}

pub proof fn every_container_fits(inputs: Inputs, verdict: Verdict) {
  require is_verdict_on(inputs, verdict), verdict.passes()
  claim every stage in verdict.stages {
    every at, stowed in stage.aboard {
      is_within_limits(stowed) and every other in stage.aboard[..at] {
        not share_room(other.position.space_m, stowed.position.space_m)
      }
    }
  }
}

pub proof fn dangerous_goods_stay_apart(inputs: Inputs, verdict: Verdict) {
  require is_verdict_on(inputs, verdict), verdict.passes()
  claim every stage in verdict.stages {
    every at, stowed in stage.aboard {
      may_share_container(inputs.table, stowed)
        and every other in stage.aboard[..at] { are_segregated(inputs.table, other, stowed) }
    }
  }
}

// That an unlisted class hides no failure, and gets no "no entry" line, is in `is_inspection_of`.
pub proof fn nothing_is_assumed_safe(inputs: Inputs, verdict: Verdict) {
  require is_verdict_on(inputs, verdict)
  claim every number, stage in verdict.stages {
    if verdict.passes() or verdict.inspections[number].passes() {
      every stowed in stage.aboard {
        stowed.container.weight_kg is not none
          and every class in stowed.container.classes.names { inputs.table.separation_m.has(class) }
      }
    }
  }
}

pub proof fn never_outside_the_flight_limits(inputs: Inputs, verdict: Verdict) {
  require is_verdict_on(inputs, verdict), verdict.passes()
  claim every stage in verdict.stages { is_within_flight_limits(inputs.aircraft, stage) }

  // This gives the maximum weights again, as a check on flight.stet's account of the states.
  claim if inputs.aircraft.flight is some(flight) {
    every stage in verdict.stages {
      weight = total_weight(inputs.aircraft, stage.fuel, stage.aboard)
      match stage.move?.action {
        none | some(:step(_)) => weight <= (flight.max_ramp_kg else flight.max_takeoff_kg).units
        some(:takeoff) => weight <= flight.max_takeoff_kg.units
          and weight - stage.fuel.grams <= flight.max_zero_fuel_kg.units
        some(:landing(_)) => weight <= flight.max_landing_kg.units
      }
    }
  }
}

// That no tank's fuel is guessed is in `are_stages_of`.
pub proof fn no_leg_goes_unchecked(inputs: Inputs, verdict: Verdict) {
  require is_verdict_on(inputs, verdict), inputs.aircraft.flight is not none
  claim every stop in 1..inputs.plan.stops.size {
    has_leg(inputs.plan, inputs.catalog(), verdict.stages, stop)
  } by {
    no_leg_is_skipped(inputs.plan, inputs.catalog(), verdict.stages, stop)
  }
}

pub proof fn an_unload_takes_only_what_it_names(inputs: Inputs, verdict: Verdict) {
  require is_verdict_on(inputs, verdict)
  claim every number in 1..verdict.stages.size {
    (earlier, later) = (verdict.stages[number - 1], verdict.stages[number])
    if later.move?.action is some(:step(:unload(removal))) {
      later.aboard == without(earlier.aboard, removal.names()) and later.fuel == earlier.fuel
    }
  }
}
