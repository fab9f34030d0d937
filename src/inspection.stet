// Applies every rule to what's aboard at one stage.
import ./aircraft { Aircraft }
import ./balance { Balance, balance_of, is_balanced }
import ./cargo { LimitBreach, Stowed, is_within_limits, limit_breaches }
import ./geometry { share_room }
import ./segregation { Conflict, Table, are_listed, are_segregated, may_share_container }

// A broken rule, and the one or two containers that break it.
pub type Breach =
  | limit(Stowed, LimitBreach)
  | unlisted_class(Stowed, Text)
  | conflict_within(Stowed, Conflict)
  | overlap(Stowed, Stowed)
  | conflict_between(Stowed, Stowed, Conflict)

pub data Inspection { balance: Balance, breaches: List<Breach> }

pub fn Inspection.passes(self) -> Bool { @balance is :in_range(_) and @breaches.is_empty() }

pub fn inspect(aircraft: Aircraft, table: Table, aboard: [Stowed]) -> Inspection {
  claim result.passes() == is_safe(aircraft, table, aboard)

  var breaches = List<Breach>()
  for at, stowed in aboard {
    invariant breaches.is_empty() == are_first_safe(table, aboard, at)

    breaches.append(own_breaches(table, stowed))
    breaches.append(aboard[..at].flat_map(earlier => pair_breaches(table, earlier, stowed)))
  }

  Inspection { balance: balance_of(aircraft, aboard), breaches }
}

fn own_breaches(table: Table, stowed: Stowed) -> List<Breach> {
  claim result.is_empty() == is_safe_alone(table, stowed)

  limit_breaches(stowed).map(breach => Breach.limit(stowed, breach))
    + table.unlisted(stowed.container.classes).map(class => Breach.unlisted_class(stowed, class))
    + table.conflicts_within(stowed).map(conflict => Breach.conflict_within(stowed, conflict))
}

fn pair_breaches(table: Table, a: Stowed, b: Stowed) -> List<Breach> {
  claim result.is_empty() == are_safe_together(table, a, b)

  var breaches = List<Breach>()
  if a.position.space_m.overlaps(b.position.space_m) { breaches.push(:overlap(a, b)) }
  for conflict in table.conflicts_between(a, b) { breaches.push(:conflict_between(a, b, conflict)) }

  breaches
}

// What follows is for claims.

spec fn is_safe_alone(table: Table, stowed: Stowed) -> Bool {
  is_within_limits(stowed)
    and are_listed(table, stowed.container.classes)
    and may_share_container(table, stowed)
}

spec fn are_safe_together(table: Table, a: Stowed, b: Stowed) -> Bool {
  not share_room(a.position.space_m, b.position.space_m) and are_segregated(table, a, b)
}

// Each of the first `count` containers is safe by itself, and with every one before it.
spec fn are_first_safe(table: Table, aboard: [Stowed], count: Int) -> Bool {
  every j in 0..min(count, aboard.size) {
    is_safe_alone(table, aboard[j])
      and every i in 0..j { are_safe_together(table, aboard[i], aboard[j]) }
  }
}

pub spec fn is_safe(aircraft: Aircraft, table: Table, aboard: [Stowed]) -> Bool {
  is_balanced(aircraft, aboard) and are_first_safe(table, aboard, aboard.size)
}
