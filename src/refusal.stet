// Why a plan that has been read gets no verdict, and the message that says so.
import ./fuel { FuelFault, TankFault }
import ./stages { Move }
import ./units { Grams }
import ./wording { grams_as_kg, step_label }

pub type Refusal =
  | impossible(ImpossibleStep)
  | stray_landing_fuel(stop: Int)  // The stop at this index gives some, but has no landing.

// A step that can't be carried out leaves no stage to check.
pub data ImpossibleStep { number: Int, move: Move?, obstacle: Obstacle }

pub type Obstacle =
  | unknown_container(Text)
  | unknown_position(Text)
  | already_aboard(Text)
  | not_aboard(Text)
  | bad_fuel(FuelFault)
  | gained_fuel(takeoff: Grams, landing: Grams)

pub fn Refusal.message(self) -> Text {
  match self {
    :impossible(step) => "{step_label(step.number, step.move)}: {step.reason()}"
    :stray_landing_fuel(0) => "stops[0].landing_fuel_kg is given, but this is the first stop"
    :stray_landing_fuel(stop) => "stops[{stop}].landing_fuel_kg {fuel_fault(:no_flight)}"
  }
}

fn ImpossibleStep.reason(self) -> Text {
  field = if @move?.action is some(:landing(_)) { "landing_fuel_kg" } else { "fuel_kg" }
  match @obstacle {
    :unknown_container(name) => "container {name} isn't in the containers file"
    :unknown_position(name) => "position {name} isn't in the aircraft file"
    :already_aboard(name) => "container {name} is already aboard"
    :not_aboard(name) => "container {name} isn't aboard"
    :bad_fuel(fault) => "{field} {fuel_fault(fault)}"
    :gained_fuel(takeoff, landing) =>
      "{field} totals {grams_as_kg(landing)}, more than the takeoff's {grams_as_kg(takeoff)}"
  }
}

// What's wrong with a list of fuel, to follow the name of its field.
fn fuel_fault(fault: FuelFault) -> Text {
  match fault {
    :no_flight => "is given, but the aircraft has no `flight`"
    :missing => "is needed, since the aircraft has `flight`"
    :wrong_tanks(faults) => faults.map(tank_fault).join(" and ")
  }
}

fn tank_fault(fault: TankFault) -> Text {
  match fault {
    :unknown(name) => "names unknown tank {name}"
    :omitted(name) => "omits tank {name}"
    :overfilled(name, capacity) => "fills tank {name} past its {grams_as_kg(capacity.units)}"
  }
}
