// Judges a whole plan.
import ./aircraft { Aircraft }
import ./cargo { Container }
import ./history { can_be_carried_out, is_true_refusal }
import ./inspection { Inspection, inspect, is_inspection_of, is_safe }
import ./plan { Plan }
import ./refusal { Refusal }
import ./segregation { Table }
import ./stages { Catalog, Stage, are_stages_of, play_out }

part rules

// The contents of the four files.
pub data Inputs { aircraft: Aircraft, table: Table, containers: Map<Text, Container>, plan: Plan }

pub type Verdict { pub readonly stages: List<Stage>, pub readonly inspections: List<Inspection> }
  where stages.size == inspections.size

pub fn Verdict.passes(self) -> Bool { @inspections.all(inspection => inspection.passes()) }

pub fn Inputs.catalog(self) -> Catalog {
  claim identical(result.containers, @containers)
    and identical(result.positions, @aircraft.positions)
    and identical(result.tanks, @aircraft.flight?.tanks)

  Catalog {
    containers: @containers,
    positions: @aircraft.positions,
    tanks: @aircraft.flight?.tanks,
  }
}

pub fn judge(inputs: Inputs) -> Verdict {
  claim succeeds == can_be_carried_out(inputs.plan, inputs.catalog())
  claim if fails Refusal(refusal) { is_true_refusal(inputs.plan, inputs.catalog(), refusal) }
  claim if succeeds { is_verdict_on(inputs, result) }  // rules.stet proves each rule from this.

  stages = play_out(inputs.plan, inputs.catalog())
  inspections = stages.map(stage => inspect(inputs.aircraft, inputs.table, stage))
  Verdict { stages, inspections }
}

// What follows is for claims.

// It has the plan's stages, and a true and full inspection of each, which passes just if it's safe.
pub spec fn is_verdict_on(inputs: Inputs, verdict: Verdict) -> Bool {
  can_be_carried_out(inputs.plan, inputs.catalog())
    and are_stages_of(inputs.plan, inputs.catalog(), verdict.stages)
    and every number, stage in verdict.stages {
      inspection = verdict.inspections[number]
      inspection.passes() == is_safe(inputs.aircraft, inputs.table, stage)
        and is_inspection_of(inputs.aircraft, inputs.table, stage, inspection)
    }
}

pub spec fn are_all_safe(inputs: Inputs, stages: [Stage]) -> Bool {
  every stage in stages { is_safe(inputs.aircraft, inputs.table, stage) }
}
