// The order in which containers and fuel go on and off, as the plan's file gives it.
import json { Json }
import ./fuel { FuelList }

// `fuel_kg` and `aboard` are what the aircraft arrives with at its first stop.
pub data Plan { fuel_kg: FuelList? = none, aboard: List<Placement> = [], stops: List<Stop> }
pub data Stop { name: Text, landing_fuel_kg: FuelList? = none, steps: List<Step> }
pub type Step = load(Placement) | unload(Removal) | fuel(Fueling)
pub data Placement { container: Text, position: Text }
pub data Fueling { fuel_kg: FuelList }

pub data Removal { container: Text? = none, containers: Names? = none }
  where container is none or containers is none, "can't have both `container` and `containers`",
    container is not none or containers is not none, "needs `container` or `containers`"

pub type Names = List<Text> where it.size > 0, "needs one or more names"

pub Plan is Json { null_is_none = false }
pub Stop is Json { null_is_none = false }
pub Step is Json { tag = :member("action") }
pub Removal is Json { null_is_none = false }

// The containers, in the order in which they come off.
pub fn Removal.names(self) -> Names {
  // Other claims use this too, so it has its own.
  claim if @container is some(only) { result == [only] }
  claim if @containers is some(listed) { result == listed }

  if @container is some(name) { return [name] }
  @containers else panic("a removal has one field or the other")
}
