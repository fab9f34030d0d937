// The words for steps and amounts, which the report and the message for a refusal share.
import ./fuel { fuel_grams }
import ./stages { Action, Move }
import ./units { Grams, Meters }

pub fn step_label(number: Int, move: Move?) -> Text {
  made = move else return "step {number} (start)"
  "step {number} ({made.stop}, {describe(made.action)})"
}

pub fn describe(action: Action) -> Text {
  match action {
    :step(:load(placement)) => "load {placement.container} at {placement.position}"
    :step(:unload(removal)) => match removal.names() {
      [name] => "unload {name}"
      several => "unload {several.size} containers"
    }
    :step(:fuel(fueling)) => "fuel to {grams_as_kg(fuel_grams(fueling.fuel_kg))}"
    :takeoff => "takeoff"
    :landing(_) => "landing"
  }
}

pub fn meters(length: Meters) -> Text { "{length} m".without_trailing_zeros() }

pub fn grams_as_kg(grams: Grams) -> Text {
  "{grams / 1000}.{Int(grams % 1000).zero_pad(3)} kg".without_trailing_zeros()
}
