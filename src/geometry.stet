// The space that a position takes in the hold, and the distance between two such spaces.
import json { Json }
import ./units { Coordinate, Distance, Meters }

pub data Span is Json { from: Coordinate, to: Coordinate }
  where from < to, "must have `from` below `to`"

// A box. x runs from nose to tail, y from side to side, and z upward.
pub data Space is Json { x: Span, y: Span, z: Span }

pub fn Span.length(self) -> Meters { @to - @from }

fn Span.overlaps(self, other: Span) -> Bool { @from < other.to and other.from < @to }

// The clear stretch between two spans, which is 0 if they touch or overlap.
fn Span.gap(self, other: Span) -> Distance {
  if other.from > @to { other.from - @to } else if @from > other.to { @from - other.to } else { 0 }
}

// Spaces that only touch don't overlap.
pub fn Space.overlaps(self, other: Space) -> Bool {
  claim result == share_room(self, other)

  @x.overlaps(other.x) and @y.overlaps(other.y) and @z.overlaps(other.z)
}

// The shortest straight line between two spaces. It's rounded down to a millimeter, which changes
// no comparison with a whole number of millimeters.
pub fn Space.distance(self, other: Space) -> Meters {
  claim every least: Distance { (result >= least) == are_apart(self, other, least) }

  x = @x.gap(other.x).units
  y = @y.gap(other.y).units
  z = @z.gap(other.z).units
  Meters.units((x * x + y * y + z * z).isqrt())
}

// What follows is for claims. Its lengths are in millimeters.

// Two spans have this much in common. It's negative if there's a gap between them.
spec fn shared_length(a: Span, b: Span) -> Int {
  min(a.to.units, b.to.units) - max(a.from.units, b.from.units)
}

pub spec fn share_room(a: Space, b: Space) -> Bool {
  shared_length(a.x, b.x) > 0 and shared_length(a.y, b.y) > 0 and shared_length(a.z, b.z) > 0
}

spec fn square(n: Int) -> Int { n * n }

spec fn squared_gap(a: Span, b: Span) -> Int { square(max(-shared_length(a, b), 0)) }

pub spec fn are_apart(a: Space, b: Space, least: Distance) -> Bool {
  squared_gap(a.x, b.x) + squared_gap(a.y, b.y) + squared_gap(a.z, b.z) >= square(least.units)
}

pub spec data Location { x: Int, y: Int, z: Int }

spec fn is_in(location: Location, space: Space) -> Bool {
  space.x.from.units <= location.x <= space.x.to.units
    and space.y.from.units <= location.y <= space.y.to.units
    and space.z.from.units <= location.z <= space.z.to.units
}

// Wherever the goods lie in two spaces, they're no closer than the spaces are said to be.
pub proof fn no_two_locations_are_closer(
  a: Space,
  b: Space,
  least: Distance,
  p: Location,
  q: Location,
) {
  require are_apart(a, b, least), is_in(p, a), is_in(q, b)
  claim square(p.x - q.x) + square(p.y - q.y) + square(p.z - q.z) >= square(least.units)

  no_closer_on_axis(a.x, b.x, p.x, q.x)
  no_closer_on_axis(a.y, b.y, p.y, q.y)
  no_closer_on_axis(a.z, b.z, p.z, q.z)
}

proof fn no_closer_on_axis(a: Span, b: Span, p: Int, q: Int) {
  require a.from.units <= p <= a.to.units, b.from.units <= q <= b.to.units
  claim square(p - q) >= squared_gap(a, b)
}
