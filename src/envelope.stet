// Where the center of gravity may be at takeoff and landing, which depends on the weight.
import ./aircraft { Envelope, EnvelopePoint }
import ./balance { Mass }
import ./units { Meters }

// How a mass is outside the envelope. Its center of gravity is rounded away from the envelope and
// the limit into it, so that they never read the same.
pub type Excursion =
  | beyond_ends
  | ahead(cg: Meters, limit: Meters)
  | behind(cg: Meters, limit: Meters)

pub fn find_excursion(envelope: Envelope, mass: Mass) -> Excursion? {
  claim (result is none) == is_in_envelope(envelope, mass.grams, mass.moment)
  claim if result is some(found) { is_true_excursion(envelope, mass.grams, mass.moment, found) }

  if mass.grams < envelope[0].weight_kg.units { return :beyond_ends }
  for at in 1..envelope.size {
    if mass.grams <= envelope[at].weight_kg.units {
      proof any_span_decides(envelope, at, mass.grams, mass.moment)
      return excursion_between(envelope[at - 1], envelope[at], mass)
    }
  }

  :beyond_ends
}

fn excursion_between(low: EnvelopePoint, high: EnvelopePoint, mass: Mass) -> Excursion? {
  proved require low.weight_kg < high.weight_kg and spans(low, high, mass.grams)
  claim (result is none) == is_within(low, high, mass.grams, mass.moment)
  claim if result is some(found) { is_past_limit(low, high, mass.grams, mass.moment, found) }

  // A center of gravity that both points allow is never refused, and one that's ahead of both
  // points' limits or behind both never passes.
  claim if max(low.forward, high.forward).units * mass.grams
      <= mass.moment
      <= min(low.aft, high.aft).units * mass.grams {
    result is none
  }

  claim if result is none {
    min(low.forward, high.forward).units * mass.grams
      <= mass.moment
      <= max(low.aft, high.aft).units * mass.grams
  }

  // A limit is the average of the two points', in which the nearer point counts for more. That's a
  // fraction, which a Mass holds exactly, so nothing is rounded before the verdict.
  low_share = high.weight_kg.units - mass.grams
  high_share = mass.grams - low.weight_kg.units
  grams = low_share + high_share
  forward = Mass { grams, moment: low_share * low.forward.units + high_share * high.forward.units }
  aft = Mass { grams, moment: low_share * low.aft.units + high_share * high.aft.units }

  prove forward.moment == forward_limit(low, high, mass.grams)
  prove aft.moment == aft_limit(low, high, mass.grams)

  if mass.moment * grams < forward.moment * mass.grams {
    proof rounds_apart(mass, forward)
    :ahead(mass.center(:floor), forward.center(:ceiling))
  } else if mass.moment * grams > aft.moment * mass.grams {
    proof rounds_apart(aft, mass)
    :behind(mass.center(:ceiling), aft.center(:floor))
  } else {
    none
  }
}

// What follows is for claims. Its weights are in grams, and its lengths in millimeters.

spec fn spans(low: EnvelopePoint, high: EnvelopePoint, weight: Int) -> Bool {
  low.weight_kg.units <= weight <= high.weight_kg.units
}

spec fn rise(low: EnvelopePoint, high: EnvelopePoint) -> Int {
  high.weight_kg.units - low.weight_kg.units
}

// A limit starts at the lower point's, and moves at a steady rate to the higher point's. These give
// it times the rise, so as not to divide.
spec fn forward_limit(low: EnvelopePoint, high: EnvelopePoint, weight: Int) -> Int {
  low.forward.units * rise(low, high)
    + (high.forward.units - low.forward.units) * (weight - low.weight_kg.units)
}

spec fn aft_limit(low: EnvelopePoint, high: EnvelopePoint, weight: Int) -> Int {
  low.aft.units * rise(low, high)
    + (high.aft.units - low.aft.units) * (weight - low.weight_kg.units)
}

// The center of gravity, moment / weight, is within both limits at that weight.
spec fn is_within(low: EnvelopePoint, high: EnvelopePoint, weight: Int, moment: Int) -> Bool {
  forward_limit(low, high, weight) * weight
    <= moment * rise(low, high)
    <= aft_limit(low, high, weight) * weight
}

pub spec fn is_in_envelope(envelope: [EnvelopePoint], weight: Int, moment: Int) -> Bool {
  any i in 1..envelope.size {
    spans(envelope[i - 1], envelope[i], weight)
      and is_within(envelope[i - 1], envelope[i], weight, moment)
  }
}

// It's past the limit that it says. Both numbers are rounded by less than a millimeter, and apart.
spec fn is_past_limit(
  low: EnvelopePoint,
  high: EnvelopePoint,
  weight: Int,
  moment: Int,
  found: Excursion,
) -> Bool {
  scale = rise(low, high)
  match found {
    :beyond_ends => false
    :ahead(cg, limit) => moment * scale < forward_limit(low, high, weight) * weight
      and cg < limit
      and 0 <= moment - cg.units * weight < weight
      and 0 <= limit.units * scale - forward_limit(low, high, weight) < scale
    :behind(cg, limit) => moment * scale > aft_limit(low, high, weight) * weight
      and cg > limit
      and 0 <= cg.units * weight - moment < weight
      and 0 <= aft_limit(low, high, weight) - limit.units * scale < scale
  }
}

pub spec fn is_true_excursion(
  envelope: [EnvelopePoint],
  weight: Int,
  moment: Int,
  found: Excursion,
) -> Bool {
  if found is :beyond_ends {
    return (every point in envelope { weight < point.weight_kg.units })
      or every point in envelope { weight > point.weight_kg.units }
  }

  any i in 1..envelope.size {
    spans(envelope[i - 1], envelope[i], weight)
      and is_past_limit(envelope[i - 1], envelope[i], weight, moment, found)
  }
}

// A weight that's exactly at a point is spanned on both sides of it, and they give the same limits.
proof fn any_span_decides(envelope: Envelope, at: Int, weight: Int, moment: Int) {
  require 1 <= at < envelope.size, spans(envelope[at - 1], envelope[at], weight)
  claim is_in_envelope(envelope, weight, moment)
    == is_within(envelope[at - 1], envelope[at], weight, moment)

  prove every i in 1..envelope.size {
    if spans(envelope[i - 1], envelope[i], weight) {
      is_within(envelope[i - 1], envelope[i], weight, moment)
        == is_within(envelope[at - 1], envelope[at], weight, moment)
    }
  } by {
    prove at - 1 <= i <= at + 1
    at_an_end(envelope[i - 1], envelope[i], weight, moment)
    at_an_end(envelope[at - 1], envelope[at], weight, moment)
  }
}

proof fn at_an_end(low: EnvelopePoint, high: EnvelopePoint, weight: Int, moment: Int) {
  require low.weight_kg < high.weight_kg
  claim if weight == low.weight_kg.units {
    is_within(low, high, weight, moment)
      == (low.forward.units * weight <= moment <= low.aft.units * weight)
  }

  claim if weight == high.weight_kg.units {
    is_within(low, high, weight, moment)
      == (high.forward.units * weight <= moment <= high.aft.units * weight)
  }
}

// Two centers of gravity that differ at all still differ once they're rounded away from each other.
proof fn rounds_apart(front: Mass, back: Mass) {
  require front.moment * back.grams < back.moment * front.grams
  claim front.center(:floor) < back.center(:ceiling)

  floor = front.center(:floor).units
  prove floor * front.grams * back.grams <= front.moment * back.grams
}
