// Where the center of gravity may be at takeoff and landing, which depends on the weight.
import ./aircraft { Envelope, Point }
import ./balance { Mass }
import ./units { Meters }

// How a mass is outside the envelope. Its center of gravity is rounded away from the envelope and
// the limit into it, so that they never read the same.
pub type Excursion =
  | beyond_ends
  | ahead(cg: Meters, limit: Meters)
  | behind(cg: Meters, limit: Meters)

pub fn find_excursion(envelope: Envelope, mass: Mass) -> Excursion? {
  claim (result is none) == is_in_envelope(envelope, mass.grams, mass.moment)
  claim if result is some(found) { is_true_excursion(envelope, mass.grams, mass.moment, found) }

  if mass.grams < envelope[0].weight_kg.units { return :beyond_ends }
  for at in 1..envelope.size {
    if mass.grams <= envelope[at].weight_kg.units {
      return excursion_between(envelope[at - 1], envelope[at], mass)
    }
  }

  :beyond_ends
}

fn excursion_between(low: Point, high: Point, mass: Mass) -> Excursion? {
  proved require low.weight_kg < high.weight_kg and spans(low, high, mass.grams)

  // A limit is the average of the two points', in which the nearer point counts for more. That's a
  // fraction, which a Mass holds exactly, so nothing is rounded before the verdict.
  low_share = high.weight_kg.units - mass.grams
  high_share = mass.grams - low.weight_kg.units
  grams = low_share + high_share
  forward = Mass { grams, moment: low_share * low.forward.units + high_share * high.forward.units }
  aft = Mass { grams, moment: low_share * low.aft.units + high_share * high.aft.units }

  if mass.moment * grams < forward.moment * mass.grams {
    :ahead(mass.center(:floor), forward.center(:ceiling))
  } else if mass.moment * grams > aft.moment * mass.grams {
    :behind(mass.center(:ceiling), aft.center(:floor))
  } else {
    none
  }
}

// What follows is for claims. Its weights are in grams, and its lengths in millimeters.

spec fn spans(low: Point, high: Point, weight: Int) -> Bool {
  low.weight_kg.units <= weight <= high.weight_kg.units
}

spec fn rise(low: Point, high: Point) -> Int { high.weight_kg.units - low.weight_kg.units }

// A limit starts at the lower point's, and moves at a steady rate to the higher point's. These give
// it times the rise, so as not to divide.
spec fn forward_limit(low: Point, high: Point, weight: Int) -> Int {
  low.forward.units * rise(low, high)
    + (high.forward.units - low.forward.units) * (weight - low.weight_kg.units)
}

spec fn aft_limit(low: Point, high: Point, weight: Int) -> Int {
  low.aft.units * rise(low, high)
    + (high.aft.units - low.aft.units) * (weight - low.weight_kg.units)
}

// The center of gravity, moment / weight, is within both limits at that weight.
spec fn is_within(low: Point, high: Point, weight: Int, moment: Int) -> Bool {
  forward_limit(low, high, weight) * weight
    <= moment * rise(low, high)
    <= aft_limit(low, high, weight) * weight
}

pub spec fn is_in_envelope(envelope: [Point], weight: Int, moment: Int) -> Bool {
  any i in 1..envelope.size {
    spans(envelope[i - 1], envelope[i], weight)
      and is_within(envelope[i - 1], envelope[i], weight, moment)
  }
}

// It's past the limit that it says. Both numbers are rounded by less than a millimeter, and apart.
spec fn is_past_limit(low: Point, high: Point, weight: Int, moment: Int, found: Excursion) -> Bool {
  scale = rise(low, high)
  match found {
    :beyond_ends => false
    :ahead(cg, limit) => moment * scale < forward_limit(low, high, weight) * weight
      and cg < limit
      and 0 <= moment - cg.units * weight < weight
      and 0 <= limit.units * scale - forward_limit(low, high, weight) < scale
    :behind(cg, limit) => moment * scale > aft_limit(low, high, weight) * weight
      and cg > limit
      and 0 <= cg.units * weight - moment < weight
      and 0 <= aft_limit(low, high, weight) - limit.units * scale < scale
  }
}

pub spec fn is_true_excursion(
  envelope: [Point],
  weight: Int,
  moment: Int,
  found: Excursion,
) -> Bool {
  if found is :beyond_ends {
    return (every point in envelope { weight < point.weight_kg.units })
      or every point in envelope { weight > point.weight_kg.units }
  }

  any i in 1..envelope.size {
    spans(envelope[i - 1], envelope[i], weight)
      and is_past_limit(envelope[i - 1], envelope[i], weight, moment, found)
  }
}
