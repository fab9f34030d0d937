// The whole argument that a list of containers hides nothing. All of it is for claims.
//
// Partway through a list, `inspect` checks only the balance. That's enough, because the stage
// before the list was safe, and taking containers off adds no weight and breaks no other rule.
import ./aircraft { Aircraft }
import ./balance { is_balanced, total_weight }
import ./cargo { Stowed }
import ./flight { is_within_ramp_limit }
import ./fuel { Fuel }
import ./history { can_be_carried_out }
import ./hold { without }
import ./inspection { are_first_safe }
import ./segregation { Table }
import ./stages { Stage, are_stages_of }
import ./verdict { Inputs, are_all_safe }

pub proof fn no_list_hides_a_failure(inputs: Inputs, stages: [Stage], number: Int) {
  require can_be_carried_out(inputs.plan, inputs.catalog()),
    are_stages_of(inputs.plan, inputs.catalog(), stages),
    are_all_safe(inputs, stages),
    1 <= number < stages.size
  claim unloads_safely(inputs, stages[number - 1], stages[number])

  if stages[number].move?.action is some(:step(:unload(removal))) {
    names = removal.names()
    no_stage_is_over_ramp_limit(inputs, stages, number - 1)
    prove stages[number].fuel == stages[number - 1].fuel
    prove every count in 1..=names.size {
      is_safe_without(inputs.aircraft, inputs.table, stages[number - 1], names[..count])
    } by {
      unloading_breaks_only_balance(inputs.table, stages[number - 1].aboard, names[..count])
      unloading_adds_no_weight(
        inputs.aircraft,
        stages[number].fuel,
        stages[number - 1].aboard,
        names[..count],
      )
      prove if count < names.size {
        stages[number].partway[count - 1].aboard
          == without(stages[number - 1].aboard, names[..count])
      }
    }
  }
}

// This goes by the step's own names, and not by the partway holds that the stage has.
pub spec fn unloads_safely(inputs: Inputs, earlier: Stage, later: Stage) -> Bool {
  some(:step(:unload(removal))) = later.move?.action else return true
  names = removal.names()
  every count in 1..=names.size {
    is_safe_without(inputs.aircraft, inputs.table, earlier, names[..count])
  }
}

// With these containers off, what's left of the stage's load breaks no rule.
spec fn is_safe_without(aircraft: Aircraft, table: Table, stage: Stage, names: [Text]) -> Bool {
  left = without(stage.aboard, names)
  is_balanced(aircraft, stage.fuel, left)
    and are_first_safe(table, left, left.size)
    and is_within_ramp_limit(aircraft, stage.fuel, left)
}

// A landing isn't held to the ramp limit, but it's no heavier than the aircraft last was on the
// ground.
proof fn no_stage_is_over_ramp_limit(inputs: Inputs, stages: [Stage], number: Int) {
  require can_be_carried_out(inputs.plan, inputs.catalog()),
    are_stages_of(inputs.plan, inputs.catalog(), stages),
    are_all_safe(inputs, stages),
    0 <= number < stages.size
  claim is_within_ramp_limit(inputs.aircraft, stages[number].fuel, stages[number].aboard)

  if number > 0 { no_stage_is_over_ramp_limit(inputs, stages, number - 1) }
}

proof fn unloading_breaks_only_balance(table: Table, aboard: [Stowed], names: [Text]) {
  require are_first_safe(table, aboard, aboard.size)
  claim are_first_safe(table, without(aboard, names), without(aboard, names).size)

  if aboard.size > 0 {
    unloading_breaks_only_balance(table, aboard[..aboard.size - 1], names)
  }
}

proof fn unloading_adds_no_weight(aircraft: Aircraft, fuel: Fuel, aboard: [Stowed], names: [Text]) {
  claim total_weight(aircraft, fuel, without(aboard, names)) <= total_weight(aircraft, fuel, aboard)

  if aboard.size > 0 {
    unloading_adds_no_weight(aircraft, fuel, aboard[..aboard.size - 1], names)
  }
}
