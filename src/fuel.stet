// Checks a plan's list of fuel against the aircraft's tanks, and weighs it.
import ./aircraft { Tank }
import ./units { FuelWeight, Grams, Weight }

// Every tank's whole contents, by name.
pub type FuelList = Map<Text, FuelWeight>

// All the fuel that's aboard. Its moment about the datum is in gram millimeters.
pub type Fuel { pub readonly grams: Grams, pub readonly moment: i128 }
  claim 0 <= @grams <= 1 << 96  // No list is long enough to reach this.
  claim -100_000_000 * @grams <= @moment <= 100_000_000 * @grams

pub fn Fuel.empty() -> Fuel { Fuel { grams: 0, moment: 0 } }

pub type FuelFault = no_flight | missing | wrong_tanks(List<TankFault>)
pub type TankFault = unknown(Text) | omitted(Text) | overfilled(Text, capacity: Weight)

// `tanks` is none for an aircraft without `flight`, whose own weight includes its fuel.
pub fn fill(tanks: Map<Text, Tank>?, given: FuelList?) -> Fuel {
  claim succeeds == can_fill(tanks, given)
  claim if succeeds { is_fuel_of(tanks, given, result) }
  claim if fails FuelFault(fault) { stops_filling(tanks, given, fault) }

  known = tanks else {
    if given is not none { fail FuelFault.no_flight }
    return Fuel.empty()
  }

  list = given else fail FuelFault.missing
  faults = tank_faults(known, list)
  if not faults.is_empty() { fail FuelFault.wrong_tanks(faults) }
  Fuel { grams: fuel_grams(list), moment: fuel_moment(known, list) }
}

pub fn fuel_grams(list: FuelList) -> Grams {
  claim result == listed_grams(list)

  list.entry_list().sum(entry => i128(entry.value.units))
}

fn fuel_moment(tanks: Map<Text, Tank>, list: FuelList) -> i128 {
  proved require every name, _ in list { tanks.has(name) }
  claim result == listed_moment(tanks, list)
  claim -100_000_000 * listed_grams(list) <= result <= 100_000_000 * listed_grams(list)

  var moment: i128 = 0
  for entry in list.entry_list() {
    tank = tanks.get(entry.key) else panic("the list's tanks are known")
    moment += i128(entry.value.units) * tank.arm_m.units
  }

  moment
}

// A misspelled name is two faults, and it takes both to see what went wrong.
fn tank_faults(tanks: Map<Text, Tank>, list: FuelList) -> List<TankFault> {
  claim result.is_empty() == fits_tanks(tanks, list)
  claim every fault: TankFault { result.has(fault) == is_tank_fault(tanks, list, fault) }

  var faults = list.keys().filter(name => not tanks.has(name)).map(name => TankFault.unknown(name))
  for name, tank in tanks {
    invariant every fault: TankFault {
      faults.has(fault)
        == (is_tank_fault(tanks, list, fault) and match fault {
          :unknown(_) => true
          :omitted(named) | :overfilled(named, _) => not _rest.has(named)
        })
    }

    match list.get(name) {
      none => faults.push(:omitted(name))
      some(weight) => if weight > tank.max_weight_kg {
        faults.push(:overfilled(name, tank.max_weight_kg))
      }
    }
  }

  faults
}

// What follows is for claims. Its weights are in grams, and its lengths in millimeters.

spec fn fits_tanks(tanks: Map<Text, Tank>, list: FuelList) -> Bool {
  (every name, _ in list { tanks.has(name) }) and every name, tank in tanks {
    list.get(name) is some(weight) and weight <= tank.max_weight_kg
  }
}

// There's a list just if there are tanks, and it fits them.
pub spec fn can_fill(tanks: Map<Text, Tank>?, given: FuelList?) -> Bool {
  known = tanks else return given is none
  given is some(list) and fits_tanks(known, list)
}

pub spec fn listed_grams(list: FuelList) -> Int {
  list.entry_list().sum(entry => entry.value.units)
}

// The 0 never counts, since each claim that uses this also says that the list fits the tanks.
spec fn arm(tanks: Map<Text, Tank>, name: Text) -> Int {
  if tanks.get(name) is some(tank) { tank.arm_m.units } else { 0 }
}

spec fn listed_moment(tanks: Map<Text, Tank>, list: FuelList) -> Int {
  list.entry_list().sum(entry => entry.value.units * arm(tanks, entry.key))
}

// The list gives every tank's fuel, and this is its weight and moment.
pub spec fn is_fuel_of(tanks: Map<Text, Tank>?, given: FuelList?, fuel: Fuel) -> Bool {
  known = tanks else return given is none and fuel.grams == 0 and fuel.moment == 0
  given is some(list)
    and fits_tanks(known, list)
    and fuel.grams == listed_grams(list)
    and fuel.moment == listed_moment(known, list)
}

spec fn is_tank_fault(tanks: Map<Text, Tank>, list: FuelList, fault: TankFault) -> Bool {
  match fault {
    :unknown(name) => list.has(name) and not tanks.has(name)
    :omitted(name) => tanks.has(name) and not list.has(name)
    :overfilled(name, capacity) => tanks.get(name) is some(tank)
      and capacity == tank.max_weight_kg
      and list.get(name) is some(weight)
      and weight > capacity
  }
}

// What the fault says is true, and it names just the tanks that are wrong.
pub spec fn stops_filling(tanks: Map<Text, Tank>?, given: FuelList?, fault: FuelFault) -> Bool {
  match fault {
    :no_flight => tanks is none and given is not none
    :missing => tanks is not none and given is none
    :wrong_tanks(faults) => tanks is some(known)
      and given is some(list)
      and not faults.is_empty()
      and every each: TankFault { faults.has(each) == is_tank_fault(known, list, each) }
  }
}
