// Applies every rule to one stage.
import ./aircraft { Aircraft }
import ./balance { Balance, balance_of, is_balanced, is_true_balance }
import ./cargo { LimitBreach, Stowed, breaks_limit, is_within_limits, limit_breaches }
import ./flight { StateBreach, are_state_breaches_of, is_within_flight_limits, state_breaches }
import ./geometry { share_room }
import ./hold { PartwayHold }
import ./segregation {
  ClassPair, Conflict, Table, are_listed, are_segregated, is_conflict_between, is_conflict_within,
  is_in_conflict, is_unlisted, may_share_container, speaks_for,
}
import ./stages { Stage }

// A broken rule, and the one or two containers that break it.
pub type Breach =
  | limit(Stowed, LimitBreach)
  | unlisted_class(Stowed, Text)
  | conflict_within(Stowed, Conflict)
  | overlap(Stowed, Stowed)
  | conflict_between(Stowed, Stowed, Conflict)

// A hold partway through a list, whose balance fails.
pub data Upset { hold: PartwayHold, balance: Balance } where balance is not :in_range(_)

pub data Inspection {
  upsets: List<Upset>,
  balance: Balance,
  breaches: List<Breach>,
  state_breaches: List<StateBreach>,
}

pub fn Inspection.passes(self) -> Bool {
  @upsets.is_empty()
    and @balance is :in_range(_)
    and @breaches.is_empty()
    and @state_breaches.is_empty()
}

pub fn inspect(aircraft: Aircraft, table: Table, stage: Stage) -> Inspection {
  claim result.passes() == is_safe(aircraft, table, stage)
  claim is_inspection_of(aircraft, table, stage, result)

  aboard = stage.aboard
  var breaches = List<Breach>()
  for at, stowed in aboard {
    invariant breaches.is_empty() == are_first_safe(table, aboard, at)

    // Nothing that has been found so far is false.
    invariant every breach in breaches { is_breach(table, aboard, breach) }

    // Nothing has been missed among the containers before this one.
    invariant names_breaches_of_first(table, aboard, at, breaches)

    spec known = breaches
    breaches.append(own_breaches(table, stowed))
    breaches.append(aboard[..at].flat_map(earlier => pair_breaches(table, earlier, stowed)))

    // Each part of the list still names what it did. These steps keep the proof quick.
    prove names_breaches_of_first(table, aboard, at, breaches) by {
      names_no_less(table, known, breaches)
    }

    prove names_own_breaches(table, stowed, breaches) by {
      names_no_less(table, own_breaches(table, stowed), breaches)
    }

    prove every i in 0..at { names_pair_breaches(table, aboard[i], stowed, breaches) } by {
      names_no_less(table, pair_breaches(table, aboard[i], stowed), breaches)
    }
  }

  Inspection {
    upsets: find_upsets(aircraft, stage),
    balance: balance_of(aircraft, stage.fuel, aboard),
    breaches,
    state_breaches: state_breaches(aircraft, stage),
  }
}

// Balance is the only rule that taking a container off can break, so it's the only one checked
// here. lists.stet proves that that's enough.
fn find_upsets(aircraft: Aircraft, stage: Stage) -> List<Upset> {
  claim result.is_empty() == stays_balanced(aircraft, stage)
  claim are_upsets_of(aircraft, stage, result)

  var upsets = List<Upset>()
  for hold in stage.partway {
    balance = balance_of(aircraft, stage.fuel, hold.aboard)
    if balance is not :in_range(_) { upsets.push(Upset { hold, balance }) }
  }

  upsets
}

fn own_breaches(table: Table, stowed: Stowed) -> List<Breach> {
  claim result.is_empty() == is_safe_alone(table, stowed)
  claim every breach in result { is_own_breach(table, stowed, breach) }
  claim names_own_breaches(table, stowed, result)

  limit_breaches(stowed).map(breach => Breach.limit(stowed, breach))
    + table.unlisted(stowed.container.classes.names)
      .map(class => Breach.unlisted_class(stowed, class))
    + table.conflicts_within(stowed).map(conflict => Breach.conflict_within(stowed, conflict))
}

fn pair_breaches(table: Table, a: Stowed, b: Stowed) -> List<Breach> {
  claim every breach in result { is_pair_breach(table, a, b, breach) }
  claim names_pair_breaches(table, a, b, result)

  // This follows from those two, but `inspect` needs it spelled out to prove that a stage with no
  // breach is safe. It can leave out an unlisted class, which `own_breaches` has already failed.
  claim if are_listed(table, a.container.classes.names)
      and are_listed(table, b.container.classes.names) {
    result.is_empty() == are_safe_together(table, a, b)
  }

  var breaches = List<Breach>()
  if a.position.space_m.overlaps(b.position.space_m) { breaches.push(:overlap(a, b)) }
  for conflict in table.conflicts_between(a, b) { breaches.push(:conflict_between(a, b, conflict)) }

  breaches
}

// What follows is for claims.

spec fn is_safe_alone(table: Table, stowed: Stowed) -> Bool {
  is_within_limits(stowed)
    and are_listed(table, stowed.container.classes.names)
    and may_share_container(table, stowed)
}

spec fn are_safe_together(table: Table, a: Stowed, b: Stowed) -> Bool {
  not share_room(a.position.space_m, b.position.space_m) and are_segregated(table, a, b)
}

// Each of the first `count` containers is safe by itself, and with every one before it.
pub spec fn are_first_safe(table: Table, aboard: [Stowed], count: Int) -> Bool {
  every j in 0..min(count, aboard.size) {
    is_safe_alone(table, aboard[j])
      and every i in 0..j { are_safe_together(table, aboard[i], aboard[j]) }
  }
}

spec fn stays_balanced(aircraft: Aircraft, stage: Stage) -> Bool {
  every hold in stage.partway { is_balanced(aircraft, stage.fuel, hold.aboard) }
}

pub spec fn is_safe(aircraft: Aircraft, table: Table, stage: Stage) -> Bool {
  is_balanced(aircraft, stage.fuel, stage.aboard)
    and stays_balanced(aircraft, stage)
    and are_first_safe(table, stage.aboard, stage.aboard.size)
    and is_within_flight_limits(aircraft, stage)
}

spec fn is_own_breach(table: Table, stowed: Stowed, breach: Breach) -> Bool {
  match breach {
    :limit(named, limit) => named == stowed and breaks_limit(stowed, limit)
    :unlisted_class(named, class) =>
      named == stowed and is_unlisted(table, stowed.container.classes.names, class)
    :conflict_within(named, conflict) =>
      named == stowed and is_conflict_within(table, stowed, conflict)
    :overlap(_, _) | :conflict_between(_, _, _) => false
  }
}

spec fn is_pair_breach(table: Table, a: Stowed, b: Stowed, breach: Breach) -> Bool {
  match breach {
    :overlap(first, second) =>
      first == a and second == b and share_room(a.position.space_m, b.position.space_m)
    :conflict_between(first, second, conflict) =>
      first == a and second == b and is_conflict_between(table, a, b, conflict)
    :limit(_, _) | :unlisted_class(_, _) | :conflict_within(_, _) => false
  }
}

// It's true of one container that's aboard, or of two.
spec fn is_breach(table: Table, aboard: [Stowed], breach: Breach) -> Bool {
  any j in 0..aboard.size {
    is_own_breach(table, aboard[j], breach)
      or any i in 0..j { is_pair_breach(table, aboard[i], aboard[j], breach) }
  }
}

spec fn names_own_breaches(table: Table, stowed: Stowed, breaches: [Breach]) -> Bool {
  opaque
  names_broken_limits(stowed, breaches)
    and names_conflicts_within(table, stowed, breaches)
    and every class in stowed.container.classes.names {
      table.separation_m.has(class) or breaches.has(:unlisted_class(stowed, class))
    }
}

spec fn names_broken_limits(stowed: Stowed, breaches: [Breach]) -> Bool {
  every limit: LimitBreach {
    if breaks_limit(stowed, limit) { breaches.has(:limit(stowed, limit)) }
  }
}

spec fn names_conflicts_within(table: Table, stowed: Stowed, breaches: [Breach]) -> Bool {
  space = stowed.position.space_m
  every first in stowed.container.classes.names {
    every second in stowed.container.classes.names {
      if first < second and is_in_conflict(table, ClassPair { first, second }, space, space) {
        any breach in breaches {
          breach is :conflict_within(named, conflict)
            and named == stowed
            and speaks_for(table, conflict, ClassPair { first, second })
        }
      }
    }
  }
}

spec fn names_pair_breaches(table: Table, a: Stowed, b: Stowed, breaches: [Breach]) -> Bool {
  opaque
  (not share_room(a.position.space_m, b.position.space_m) or breaches.has(:overlap(a, b)))
    and names_conflicts_between(table, a, b, breaches)
}

spec fn names_conflicts_between(table: Table, a: Stowed, b: Stowed, breaches: [Breach]) -> Bool {
  every first in a.container.classes.names {
    every second in b.container.classes.names {
      if is_in_conflict(
        table,
        ClassPair { first, second },
        a.position.space_m,
        b.position.space_m,
      ) {
        any breach in breaches {
          breach is :conflict_between(one, other, conflict)
            and one == a
            and other == b
            and speaks_for(table, conflict, ClassPair { first, second })
        }
      }
    }
  }
}

spec fn names_breaches_of_first(
  table: Table,
  aboard: [Stowed],
  count: Int,
  breaches: [Breach],
) -> Bool {
  every j in 0..min(count, aboard.size) {
    names_own_breaches(table, aboard[j], breaches)
      and every i in 0..j { names_pair_breaches(table, aboard[i], aboard[j], breaches) }
  }
}

// Each is true, and there's one for each hold that isn't balanced.
spec fn are_upsets_of(aircraft: Aircraft, stage: Stage, upsets: [Upset]) -> Bool {
  upsets.map(upset => upset.hold)
      == stage.partway.filter(hold => not is_balanced(aircraft, stage.fuel, hold.aboard))
    and every upset in upsets {
      is_true_balance(aircraft, stage.fuel, upset.hold.aboard, upset.balance)
    }
}

// All that it says is true, and it names each rule that a container, a pair or a state breaks.
pub spec fn is_inspection_of(
  aircraft: Aircraft,
  table: Table,
  stage: Stage,
  inspection: Inspection,
) -> Bool {
  aboard = stage.aboard
  is_true_balance(aircraft, stage.fuel, aboard, inspection.balance)
    and are_upsets_of(aircraft, stage, inspection.upsets)
    and are_state_breaches_of(aircraft, stage, inspection.state_breaches)
    and names_breaches_of_first(table, aboard, aboard.size, inspection.breaches)
    and every breach in inspection.breaches { is_breach(table, aboard, breach) }
}

proof fn names_no_less(table: Table, part: [Breach], whole: [Breach]) {
  require every breach in part { whole.has(breach) }
  claim every stowed: Stowed {
    if names_own_breaches(table, stowed, part) { names_own_breaches(table, stowed, whole) }
  }

  claim every a: Stowed, b: Stowed {
    if names_pair_breaches(table, a, b, part) { names_pair_breaches(table, a, b, whole) }
  }
}
