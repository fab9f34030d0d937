import ./samples { sample_envelope }
import ./units { Coordinate, Weight }

// `nudge` is added to the moment, and 1 moves the center of gravity by far less than a millimeter.
fn mass_at(weight: Weight, cg: Coordinate, nudge: Int = 0) -> Mass {
  Mass { grams: weight.units, moment: i128(weight.units) * cg.units + nudge }
}

fn excursion_at(weight: Weight, cg: Coordinate, nudge: Int = 0) -> Excursion? {
  find_excursion(sample_envelope(), mass_at(weight, cg, nudge))
}

test "the limits are allowed, at each point and between them, and nothing past them is" {
  (weight, forward, aft): (Weight, Coordinate, Coordinate) = each(
    (9000, 19.5, 20.5),
    (10_000, 19.5, 20.75),
    (11_000, 19.5, 21),
    (11_600, 19.6, 20.9),
    (14_000, 20, 20.5),
  )
  expect excursion_at(weight, forward) is none and excursion_at(weight, aft) is none
  expect excursion_at(weight, forward, -1) == :ahead(forward - 0.001, forward)
  expect excursion_at(weight, aft, 1) == :behind(aft + 0.001, aft)
}

test "a gram beyond either end is outside, wherever the center of gravity is" {
  expect excursion_at(each(8999.999, 14_000.001), each(0, 20.25)) == :beyond_ends
}

// At 12,000 kg the limits are 19.666… m and 20.833… m.
test "a limit between two millimeters is met exactly, and is shown rounded into the envelope" {
  expect excursion_at(12_000, 19.666, 8_000_000) is none
  expect excursion_at(12_000, 19.666, 7_999_999) == :ahead(19.666, 19.667)
  expect excursion_at(12_000, 20.833, 4_000_000) is none
  expect excursion_at(12_000, 20.833, 4_000_001) == :behind(20.834, 20.833)
}

test "the largest envelope doesn't overflow, and rounds the same way ahead of the datum" {
  envelope: Envelope = [
    EnvelopePoint { weight_kg: 0.001, forward: 100_000, aft: 100_000 },
    EnvelopePoint { weight_kg: 1_000_000_000, forward: -100_000, aft: -100_000 },
  ]
  expect find_excursion(envelope, mass_at(1_000_000_000, -100_000)) is none
  expect find_excursion(envelope, mass_at(999_999_999, -100_000)) == :ahead(-100_000, -99_999.999)
  expect find_excursion(envelope, mass_at(999_999_999, -1, -1)) == :behind(-1, -100_000)
}
