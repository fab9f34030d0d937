// Containers, and whether one is within the limits of its position.
import json { Json }
import ./aircraft { Position }
import ./units { Length, Weight }

// `classes` has no default, so a container is only free of dangerous goods if its file says so.
pub data Container is Json { weight_kg: Weight?, size_m: Dimensions, classes: Classes }

// A container's hazard classes. Its file may give one for each package, and each counts once.
pub type Classes { pub readonly names: List<Text> }
  claim @names.all_distinct(name => name)

pub fn Classes.new(given: [Text]) -> Classes {
  // No hazard is dropped along with the repeats.
  claim every name: Text { result.names.has(name) == given.has(name) }

  Classes { names: Set.of(given).keys() }
}

pub Classes is StandIn {
  fn stand_in(self) -> List<Text> { @names }

  fn from_stand_in(take given: List<Text>) -> Classes? { Classes(given) }
}

// Along x, y and z. A container is never turned to make it fit.
pub data Dimensions is Json { length: Length, width: Length, height: Length }

// A container in a position. Every stage and every breach that it's part of shares one copy.
pub type Stowed = Frozen<Stowage>
pub data Stowage { name: Text, container: Container, position_name: Text, position: Position }

pub type LimitBreach = missing_weight | too_heavy(Weight) | too_large

pub fn limit_breaches(stowed: Stowed) -> List<LimitBreach> {
  claim result.is_empty() == is_within_limits(stowed)
  claim every breach: LimitBreach { result.has(breach) == breaks_limit(stowed, breach) }

  var breaches = List<LimitBreach>()
  match stowed.container.weight_kg {
    none => breaches.push(:missing_weight)
    some(weight) => if weight > stowed.position.max_weight_kg { breaches.push(:too_heavy(weight)) }
  }

  if not stowed.container.size_m.fits(stowed.position) { breaches.push(:too_large) }

  breaches
}

fn Dimensions.fits(self, position: Position) -> Bool {
  space = position.space_m
  @length <= space.x.length() and @width <= space.y.length() and @height <= space.z.length()
}

// What follows is for claims.

// From one corner of its position, it sticks out nowhere.
spec fn is_inside_position(stowed: Stowed) -> Bool {
  size = stowed.container.size_m
  space = stowed.position.space_m
  space.x.from.units + size.length.units <= space.x.to.units
    and space.y.from.units + size.width.units <= space.y.to.units
    and space.z.from.units + size.height.units <= space.z.to.units
}

pub spec fn is_within_limits(stowed: Stowed) -> Bool {
  stowed.container.weight_kg is some(weight)
    and weight <= stowed.position.max_weight_kg
    and is_inside_position(stowed)
}

pub spec fn breaks_limit(stowed: Stowed, breach: LimitBreach) -> Bool {
  match breach {
    :missing_weight => stowed.container.weight_kg is none
    :too_heavy(weight) =>
      stowed.container.weight_kg == weight and weight > stowed.position.max_weight_kg
    :too_large => not is_inside_position(stowed)
  }
}
