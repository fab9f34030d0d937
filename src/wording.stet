// The words for steps and amounts, which the report and the message for a refusal share.
import ./fuel { fuel_grams }
import ./stages { Action, Move }
import ./units { Grams, Meters }

pub fn step_label(number: Int, move: Move?) -> Text {
  made = move else return "step {number} (start)"
  "step {number} ({made.stop}, {describe(made.action)})"
}

pub fn describe(action: Action) -> Text {
  match action {
    :step(:load(placement)) => "load {placement.container} at {placement.position}"
    :step(:unload(removal)) => match removal.names() {
      [name] => "unload {name}"
      several => "unload {several.size} containers"
    }
    :step(:fuel(fueling)) => "fuel to {grams_as_kg(fuel_grams(fueling.fuel_kg))}"
    :takeoff => "takeoff"
    :landing(_) => "landing"
  }
}

pub fn meters(length: Meters) -> Text { "{length} m".without_trailing_zeros() }

// Exact, with no trailing zeros. Leaving them out is quicker than trimming them, in a long report.
pub fn grams_as_kg(grams: Grams) -> Text {
  var text = "{grams / 1000}", fraction = Int(grams % 1000)
  if fraction != 0 { text.push('.') }
  for place in [100, 10, 1] {
    if fraction != 0 { text.add_int(fraction / place) }
    fraction %= place
  }

  text + " kg"
}
