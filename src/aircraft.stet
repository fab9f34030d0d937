// The aircraft and its hold, as the aircraft file gives them.
import json { Json }
import ./geometry { Space }
import ./units { Coordinate, Weight }

pub data Aircraft {
  weight_kg: Weight,  // everything but the cargo and, with `flight`, the fuel
  cg_m: Coordinate,   // where that weight acts, along x
  cg_range_m: Range,
  positions: Map<Text, Position>,
  flight: Flight? = none,
}

// A null `flight` is a mistake, and not a way to turn its checks off.
pub Aircraft is Json { null_is_none = false }

// Where the center of gravity may be. Both limits are allowed.
pub data Range is Json { forward: Coordinate, aft: Coordinate }
  where forward <= aft, "can't have `forward` behind `aft`"

// A place for one container, whose weight acts at `arm_m` along x. Positions may overlap, as a
// pallet's does the two container positions that it replaces.
pub data Position is Json { max_weight_kg: Weight, arm_m: Coordinate, space_m: Space }
  where space_m.x.from <= arm_m <= space_m.x.to, "must have `arm_m` within its space's x"

pub data Flight is Json {
  tanks: Map<Text, Tank>,
  max_ramp_kg: Weight? = none,  // on the ground, if that differs from the takeoff's
  max_zero_fuel_kg: Weight,
  max_takeoff_kg: Weight,
  max_landing_kg: Weight,
  envelope: Envelope,
}

// Its fuel's weight acts at `arm_m` along x, however full it is.
pub data Tank is Json { max_weight_kg: Weight, arm_m: Coordinate }

// Between two points, each limit runs in a straight line.
pub type Envelope = List<EnvelopePoint>
  where it.size >= 2, "needs two or more points",
    every i in 1..it.size { it[i - 1].weight_kg < it[i].weight_kg },
    "must be in strictly rising `weight_kg`"

pub data EnvelopePoint is Json { weight_kg: Weight, forward: Coordinate, aft: Coordinate }
  where forward <= aft, "can't have `forward` behind `aft`"
