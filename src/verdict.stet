// Judges a whole plan.
import ./aircraft { Aircraft }
import ./cargo { Container }
import ./inspection { Inspection, inspect, is_inspection_of, is_safe }
import ./plan {
  Catalog, ImpossibleStep, Plan, Stage, StrayLandingFuel, are_stages_of, can_be_carried_out,
  has_stray_fuel, is_first_impossible,
}
import ./segregation { Table }

// The contents of the four files.
pub data Inputs { aircraft: Aircraft, table: Table, containers: Map<Text, Container>, plan: Plan }

pub type Verdict { pub readonly stages: List<Stage>, pub readonly inspections: List<Inspection> }
  where stages.size == inspections.size

pub fn Verdict.passes(self) -> Bool { @inspections.all(inspection => inspection.passes()) }

fn Inputs.catalog(self) -> Catalog {
  claim identical(result.containers, @containers)
    and identical(result.positions, @aircraft.positions)
    and identical(result.tanks, @aircraft.flight?.tanks)

  Catalog {
    containers: @containers,
    positions: @aircraft.positions,
    tanks: @aircraft.flight?.tanks,
  }
}

pub fn judge(inputs: Inputs) -> Verdict {
  // Only an impossible step or stray landing fuel keeps a plan from getting a verdict.
  claim succeeds == can_be_carried_out(inputs.plan, inputs.catalog())
  claim if fails ImpossibleStep(step) { is_first_impossible(inputs.plan, inputs.catalog(), step) }
  claim if fails StrayLandingFuel(stray) {
    has_stray_fuel(inputs.plan, inputs.catalog(), stray.stop)
  }

  claim if succeeds { are_stages_of(inputs.plan, inputs.catalog(), result.stages) }
  claim if succeeds {
    every number, stage in result.stages {
      result.inspections[number].passes() == is_safe(inputs.aircraft, inputs.table, stage)
    }
  }

  claim if succeeds {
    result.passes()
      == every stage in result.stages { is_safe(inputs.aircraft, inputs.table, stage) }
  }

  claim if succeeds {
    every number, stage in result.stages {
      is_inspection_of(inputs.aircraft, inputs.table, stage, result.inspections[number])
    }
  }

  // A plan never passes if it has an unweighed container or an unlisted class aboard at any time.
  claim if succeeds and result.passes() {
    every stage in result.stages {
      every stowed in stage.aboard {
        stowed.container.weight_kg is not none
          and every class in stowed.container.classes.names { inputs.table.separation_m.has(class) }
      }
    }
  }

  stages = inputs.plan.stages(inputs.catalog())
  inspections = stages.map(stage => inspect(inputs.aircraft, inputs.table, stage))
  Verdict { stages, inspections }
}
