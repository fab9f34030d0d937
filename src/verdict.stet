// Judges a whole plan.
import ./aircraft { Aircraft }
import ./balance { total_weight }
import ./cargo { Container }
import ./history { can_be_carried_out, is_true_refusal }
import ./inspection { Inspection, inspect, is_inspection_of, is_safe }
import ./legs { has_leg, no_leg_is_skipped }
import ./lists { no_list_hides_a_failure, unloads_safely }
import ./plan { Plan }
import ./refusal { Refusal }
import ./segregation { Table }
import ./stages { Catalog, Stage, are_stages_of, play_out }

// The contents of the four files.
pub data Inputs { aircraft: Aircraft, table: Table, containers: Map<Text, Container>, plan: Plan }

pub type Verdict { pub readonly stages: List<Stage>, pub readonly inspections: List<Inspection> }
  where stages.size == inspections.size

pub fn Verdict.passes(self) -> Bool { @inspections.all(inspection => inspection.passes()) }

pub fn Inputs.catalog(self) -> Catalog {
  claim identical(result.containers, @containers)
    and identical(result.positions, @aircraft.positions)
    and identical(result.tanks, @aircraft.flight?.tanks)

  Catalog {
    containers: @containers,
    positions: @aircraft.positions,
    tanks: @aircraft.flight?.tanks,
  }
}

pub fn judge(inputs: Inputs) -> Verdict {
  // Only an impossible step or stray landing fuel keeps a plan from getting a verdict.
  claim succeeds == can_be_carried_out(inputs.plan, inputs.catalog())
  claim if fails Refusal(refusal) { is_true_refusal(inputs.plan, inputs.catalog(), refusal) }
  claim if succeeds { are_stages_of(inputs.plan, inputs.catalog(), result.stages) }
  claim if succeeds {
    every number, stage in result.stages {
      result.inspections[number].passes() == is_safe(inputs.aircraft, inputs.table, stage)
    }
  }

  claim if succeeds {
    result.passes()
      == every stage in result.stages { is_safe(inputs.aircraft, inputs.table, stage) }
  }

  claim if succeeds {
    every number, stage in result.stages {
      is_inspection_of(inputs.aircraft, inputs.table, stage, result.inspections[number])
    }
  }

  // A plan never passes if it has an unweighed container or an unlisted class aboard at any time.
  claim if succeeds and result.passes() {
    every stage in result.stages {
      every stowed in stage.aboard {
        stowed.container.weight_kg is not none
          and every class in stowed.container.classes.names { inputs.table.separation_m.has(class) }
      }
    }
  }

  // With `flight`, no leg goes unchecked.
  claim if succeeds and inputs.aircraft.flight is not none {
    every stop in 1..inputs.plan.stops.size {
      has_leg(inputs.plan, inputs.catalog(), result.stages, stop)
    }
  }

  // A plan never passes if the aircraft, with its fuel and cargo, is too heavy to take off or land.
  claim if succeeds and result.passes() and inputs.aircraft.flight is some(flight) {
    every stage in result.stages {
      if stage.move is some(move) {
        weight = total_weight(inputs.aircraft, stage.fuel, stage.aboard)
        match move.action {
          :takeoff => weight <= flight.max_takeoff_kg.units
            and weight - stage.fuel.grams <= flight.max_zero_fuel_kg.units
          :landing(_) => weight <= flight.max_landing_kg.units
          :step(_) => true
        }
      }
    }
  }

  // Nor if it's too heavy on the ground, at the start or after any step.
  claim if succeeds and result.passes() and inputs.aircraft.flight is some(flight) {
    every stage in result.stages {
      if stage.move?.action is none | some(:step(_)) {
        total_weight(inputs.aircraft, stage.fuel, stage.aboard)
          <= (flight.max_ramp_kg else flight.max_takeoff_kg).units
      }
    }
  }

  // A list hides nothing: in a plan that passes, no rule is broken as any container comes off.
  claim if succeeds and result.passes() {
    every number in 1..result.stages.size {
      unloads_safely(inputs, result.stages[number - 1], result.stages[number])
    }
  }

  // An unload leaves the fuel as it was.
  claim if succeeds {
    every number in 1..result.stages.size {
      if result.stages[number].move?.action is some(:step(:unload(_))) {
        result.stages[number].fuel == result.stages[number - 1].fuel
      }
    }
  }

  stages = play_out(inputs.plan, inputs.catalog())
  prove every stop in 1..inputs.plan.stops.size {
    if inputs.aircraft.flight is not none { has_leg(inputs.plan, inputs.catalog(), stages, stop) }
  } by {
    no_leg_is_skipped(inputs.plan, inputs.catalog(), stages, stop)
  }

  prove every number in 1..stages.size {
    if are_all_safe(inputs, stages) { unloads_safely(inputs, stages[number - 1], stages[number]) }
  } by {
    no_list_hides_a_failure(inputs, stages, number)
  }

  inspections = stages.map(stage => inspect(inputs.aircraft, inputs.table, stage))
  Verdict { stages, inspections }
}

// What follows is for claims.

pub spec fn are_all_safe(inputs: Inputs, stages: [Stage]) -> Bool {
  every stage in stages { is_safe(inputs.aircraft, inputs.table, stage) }
}
