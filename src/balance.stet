// The center of gravity of the aircraft, its fuel and its cargo.
import ./aircraft { Aircraft }
import ./cargo { Stowed }
import ./fuel { Fuel }
import ./units { Coordinate, Grams, Meters }

// Where the center of gravity is. One that's out of range is rounded away from the range, so that
// it never reads the same as the limit that it breaks.
pub type Balance = in_range(Meters) | nose_heavy(Meters) | tail_heavy(Meters) | unknown

pub fn balance_of(aircraft: Aircraft, fuel: Fuel, aboard: [Stowed]) -> Balance {
  claim (result is :unknown) == not are_all_weighed(aboard)
  claim (result is :in_range(_)) == is_balanced(aircraft, fuel, aboard)

  // The aircraft is never called balanced while its load would turn it over either limit.
  claim if result is :in_range(_) {
    tailward_torque(aircraft, fuel, aboard, aircraft.cg_range_m.aft) <= 0
      and tailward_torque(aircraft, fuel, aboard, aircraft.cg_range_m.forward) >= 0
  }

  claim is_true_balance(aircraft, fuel, aboard, result)

  mass = weigh(aircraft, fuel, aboard) else return :unknown

  // Comparing moments needs no division, so nothing is rounded before the verdict.
  if mass.moment < mass.grams * aircraft.cg_range_m.forward.units {
    :nose_heavy(mass.center(:floor))
  } else if mass.moment > mass.grams * aircraft.cg_range_m.aft.units {
    :tail_heavy(mass.center(:ceiling))
  } else {
    :in_range(mass.center(:half_even))
  }
}

// A weight, and its moment about the datum in gram millimeters.
pub data Mass { grams: Grams, moment: i128 }
  where 0 < grams <= 1 << 98,  // No list of weights is long enough to reach this.
    -100_000_000 * grams <= moment <= 100_000_000 * grams  // It acts at a Coordinate.

// The whole aircraft, unless a container's weight is missing.
pub fn weigh(aircraft: Aircraft, fuel: Fuel, aboard: [Stowed]) -> Mass? {
  claim (result is none) == not are_all_weighed(aboard)
  claim if result is some(mass) {
    mass.grams == total_weight(aircraft, fuel, aboard)
      and mass.moment == total_moment(aircraft, fuel, aboard)
  }

  var grams = aircraft.weight_kg.units + fuel.grams
  var moment = i128(aircraft.weight_kg.units) * aircraft.cg_m.units + fuel.moment
  for at, stowed in aboard {
    invariant are_all_weighed(aboard[..at])
    invariant grams == total_weight(aircraft, fuel, aboard[..at]) and grams > 0
    invariant grams <= fuel.grams + (at + 1) * 1_000_000_000_000  // This rules out an overflow.
    invariant moment == total_moment(aircraft, fuel, aboard[..at])
    invariant -100_000_000 * grams <= moment <= 100_000_000 * grams

    weight = try stowed.container.weight_kg
    grams += weight.units
    moment += i128(weight.units) * stowed.position.arm_m.units
  }

  Mass { grams, moment }
}

pub fn Mass.center(self, rounding: Round) -> Meters {
  claim never panics

  millimeters = @moment.div_round(@grams, rounding) else panic("a mass has a weight")
  Meters.units(Int.of(millimeters) else panic("an average of coordinates is a coordinate"))
}

// What follows is for claims. Its weights are in grams, and its lengths in millimeters.

pub spec fn are_all_weighed(aboard: [Stowed]) -> Bool {
  every stowed in aboard { stowed.container.weight_kg is not none }
}

// The 0 never counts, since each claim that uses this also says that every weight is known.
spec fn container_grams(stowed: Stowed) -> Int {
  if stowed.container.weight_kg is some(weight) { weight.units } else { 0 }
}

pub spec fn total_weight(aircraft: Aircraft, fuel: Fuel, aboard: [Stowed]) -> Int {
  aircraft.weight_kg.units + fuel.grams + aboard.sum(stowed => container_grams(stowed))
}

pub spec fn total_moment(aircraft: Aircraft, fuel: Fuel, aboard: [Stowed]) -> Int {
  aircraft.weight_kg.units * aircraft.cg_m.units
    + fuel.moment
    + aboard.sum(stowed => container_grams(stowed) * stowed.position.arm_m.units)
}

// The weighted average location, moment / weight, is known and in range.
pub spec fn is_balanced(aircraft: Aircraft, fuel: Fuel, aboard: [Stowed]) -> Bool {
  weight = total_weight(aircraft, fuel, aboard)
  are_all_weighed(aboard)
    and weight * aircraft.cg_range_m.forward.units <= total_moment(aircraft, fuel, aboard)
    and total_moment(aircraft, fuel, aboard) <= weight * aircraft.cg_range_m.aft.units
}

// Positive if the aircraft would tip onto its tail when it rests on a pivot, as a seesaw does.
spec fn tailward_torque(
  aircraft: Aircraft,
  fuel: Fuel,
  aboard: [Stowed],
  pivot: Coordinate,
) -> Int {
  aircraft.weight_kg.units * (aircraft.cg_m.units - pivot.units)
    + (fuel.moment - fuel.grams * pivot.units)
    + aboard.sum(stowed => container_grams(stowed) * (stowed.position.arm_m.units - pivot.units))
}

// It's out of range at the end that it says, and the center of gravity that it gives is rounded by
// less than a millimeter: away from the range if it's out, and otherwise to the nearest.
pub spec fn is_true_balance(
  aircraft: Aircraft,
  fuel: Fuel,
  aboard: [Stowed],
  balance: Balance,
) -> Bool {
  range = aircraft.cg_range_m
  weight = total_weight(aircraft, fuel, aboard)
  moment = total_moment(aircraft, fuel, aboard)
  if not are_all_weighed(aboard) { return balance is :unknown }
  match balance {
    :in_range(cg) => is_balanced(aircraft, fuel, aboard)
      and range.forward <= cg <= range.aft
      and -weight <= 2 * (cg.units * weight - moment) <= weight
    :nose_heavy(cg) => moment < weight * range.forward.units
      and cg < range.forward
      and 0 <= moment - cg.units * weight < weight
    :tail_heavy(cg) => moment > weight * range.aft.units
      and cg > range.aft
      and 0 <= cg.units * weight - moment < weight
    :unknown => false
  }
}
