// The distances that classes of dangerous goods have to keep from each other.
import json { Json }
import ./cargo { Stowed }
import ./geometry { Space, are_apart }
import ./units { Distance, Meters }

// Each listed class has a row, which gives its distance from other classes. A pair may be in either
// class's row.
pub data Table is Json { separation_m: Map<Text, Map<Text, Distance>> }

pub data ClassPair { first: Text, second: Text }
pub data Separation { classes: ClassPair, required: Distance }
pub type Conflict = no_entry(ClassPair) | too_close(Separation, gap: Meters)

pub fn Table.unlisted(self, classes: [Text]) -> List<Text> {
  claim result.is_empty() == are_listed(self, classes)
  claim every class: Text { result.has(class) == is_unlisted(self, classes, class) }

  classes.filter(class => not @separation_m.has(class))
}

// Such a class is probably misspelled, and then the entry that names it would never apply.
pub fn Table.class_without_row(self) -> Text? {
  claim (result is none) == has_every_row(self)

  for _, row in @separation_m {
    for class, _ in row {
      if not @separation_m.has(class) { return class }
    }
  }

  none
}

// If the two rows disagree, the stricter one holds.
fn Table.required(self, pair: ClassPair) -> Distance? {
  claim (result is none) == not has_entry(self, pair)
  claim if result is some(required) { is_largest_entry(self, pair, required) }

  forward = @cell(pair.first, pair.second)
  backward = @cell(pair.second, pair.first)
  if forward is some(a) and backward is some(b) { max(a, b) } else { forward else backward }
}

fn Table.cell(self, row: Str, column: Str) -> Distance? { (try @separation_m.get(row)).get(column) }

// The strictest separation that the table gives for any of the pairs.
fn Table.strictest(self, pairs: [ClassPair]) -> Separation? {
  claim if result is some(strictest) {
    pairs.has(strictest.classes) and @required(strictest.classes) == strictest.required
  }

  claim every pair in pairs {
    if @required(pair) is some(required) {
      result is some(strictest) and required <= strictest.required
    }
  }

  var strictest: Separation? = none
  for classes in pairs {
    required = @required(classes) else continue
    if strictest is some(known) and known.required >= required { continue }
    strictest = Separation { classes, required }
  }

  strictest
}

// An unlisted class is a failure of its own, which a conflict for each of its pairs would bury.
fn Table.lacks_entry(self, pair: ClassPair) -> Bool {
  @required(pair) is none and @separation_m.has(pair.first) and @separation_m.has(pair.second)
}

// What's wrong with having each pair's classes in these two spaces.
fn Table.conflicts(self, pairs: [ClassPair], here: Space, there: Space) -> List<Conflict> {
  claim result.is_empty() == every pair in pairs { not is_in_conflict(self, pair, here, there) }
  claim every conflict in result {
    pairs.has(classes_of(conflict)) and is_true_conflict(self, here, there, conflict)
  }

  claim every pair in pairs { is_clear_or_named(self, pair, here, there, result) }

  var conflicts = pairs.filter(pair => @lacks_entry(pair)).map(pair => Conflict.no_entry(pair))
  if @strictest(pairs) is some(strictest) {
    gap = here.distance(there)
    if gap < strictest.required { conflicts.push(:too_close(strictest, gap)) }
  }

  conflicts
}

fn class_pairs(firsts: [Text], seconds: [Text]) -> List<ClassPair> {
  claim every pair in result { firsts.has(pair.first) and seconds.has(pair.second) }
  claim every first in firsts {
    every second in seconds { result.has(ClassPair { first, second }) }
  }

  firsts.flat_map(first => seconds.map(second => ClassPair { first, second }))
}

pub fn Table.conflicts_between(self, a: Stowed, b: Stowed) -> List<Conflict> {
  claim every conflict in result { is_conflict_between(self, a, b, conflict) }
  claim every first in a.container.classes.names {
    every second in b.container.classes.names {
      is_clear_or_named(
        self,
        ClassPair { first, second },
        a.position.space_m,
        b.position.space_m,
        result,
      )
    }
  }

  pairs = class_pairs(a.container.classes.names, b.container.classes.names)
  @conflicts(pairs, a.position.space_m, b.position.space_m)
}

// Different classes in one container have no distance between them.
pub fn Table.conflicts_within(self, stowed: Stowed) -> List<Conflict> {
  claim every conflict in result { is_conflict_within(self, stowed, conflict) }
  claim every first in stowed.container.classes.names {
    every second in stowed.container.classes.names {
      space = stowed.position.space_m
      if first < second {
        is_clear_or_named(self, ClassPair { first, second }, space, space, result)
      }
    }
  }

  classes = stowed.container.classes.names
  pairs = class_pairs(classes, classes).filter(pair => pair.first < pair.second)
  @conflicts(pairs, stowed.position.space_m, stowed.position.space_m)
}

// What follows is for claims.

pub spec fn are_listed(table: Table, classes: [Text]) -> Bool {
  every class in classes { table.separation_m.has(class) }
}

pub spec fn is_unlisted(table: Table, classes: [Text], class: Text) -> Bool {
  classes.has(class) and not table.separation_m.has(class)
}

pub spec fn has_every_row(table: Table) -> Bool {
  every _, row in table.separation_m {
    every class, _ in row { table.separation_m.has(class) }
  }
}

spec fn entry(table: Table, row: Text, column: Text) -> Distance? {
  if table.separation_m.get(row) is some(entries) { entries.get(column) } else { none }
}

// The table has an entry for the pair, and the spaces meet each entry that it has.
spec fn allows(table: Table, pair: ClassPair, here: Space, there: Space) -> Bool {
  forward = entry(table, pair.first, pair.second)
  backward = entry(table, pair.second, pair.first)
  has_entry(table, pair)
    and (if forward is some(least) { are_apart(here, there, least) } else { true })
    and (if backward is some(least) { are_apart(here, there, least) } else { true })
}

// This says nothing of "strictest": every class of one has to be allowed with every class of the
// other.
pub spec fn are_segregated(table: Table, a: Stowed, b: Stowed) -> Bool {
  every first in a.container.classes.names {
    every second in b.container.classes.names {
      allows(table, ClassPair { first, second }, a.position.space_m, b.position.space_m)
    }
  }
}

pub spec fn may_share_container(table: Table, stowed: Stowed) -> Bool {
  space = stowed.position.space_m
  every first in stowed.container.classes.names {
    every second in stowed.container.classes.names {
      first == second or allows(table, ClassPair { first, second }, space, space)
    }
  }
}

spec fn is_listed_pair(table: Table, pair: ClassPair) -> Bool {
  table.separation_m.has(pair.first) and table.separation_m.has(pair.second)
}

spec fn has_entry(table: Table, pair: ClassPair) -> Bool {
  entry(table, pair.first, pair.second) is not none
    or entry(table, pair.second, pair.first) is not none
}

// The pair needs a segregation failure. With no entry, that's only so if both classes are listed,
// since an unlisted class is a failure of its own.
//
// An entry counts even if it names a class with no row. That never happens in the command, which
// refuses such a table as it's read, but these claims are about any Table.
pub spec fn is_in_conflict(table: Table, pair: ClassPair, here: Space, there: Space) -> Bool {
  if has_entry(table, pair) {
    not allows(table, pair, here, there)
  } else {
    is_listed_pair(table, pair)
  }
}

spec fn is_largest_entry(table: Table, pair: ClassPair, distance: Distance) -> Bool {
  (entry(table, pair.first, pair.second) == distance
      or entry(table, pair.second, pair.first) == distance)
    and asks_no_more_than(table, pair, distance)
}

spec fn asks_no_more_than(table: Table, pair: ClassPair, distance: Distance) -> Bool {
  (entry(table, pair.first, pair.second) else 0) <= distance
    and (entry(table, pair.second, pair.first) else 0) <= distance
}

spec fn classes_of(conflict: Conflict) -> ClassPair {
  match conflict {
    :no_entry(classes) => classes
    :too_close(separation, _) => separation.classes
  }
}

// The table says what the conflict does, and the gap is the true one in whole millimeters. Only
// listed classes can lack an entry.
spec fn is_true_conflict(table: Table, here: Space, there: Space, conflict: Conflict) -> Bool {
  match conflict {
    :no_entry(classes) => is_listed_pair(table, classes) and not has_entry(table, classes)
    :too_close(separation, gap) => is_largest_entry(table, separation.classes, separation.required)
      and not are_apart(here, there, separation.required)
      and every least: Distance { (gap >= least) == are_apart(here, there, least) }
  }
}

// A pair with no entry is named itself, and one that's too close gives way only to one as strict.
pub spec fn speaks_for(table: Table, conflict: Conflict, pair: ClassPair) -> Bool {
  match conflict {
    :no_entry(classes) => classes == pair
    :too_close(separation, _) =>
      has_entry(table, pair) and asks_no_more_than(table, pair, separation.required)
  }
}

spec fn is_clear_or_named(
  table: Table,
  pair: ClassPair,
  here: Space,
  there: Space,
  conflicts: [Conflict],
) -> Bool {
  not is_in_conflict(table, pair, here, there)
    or any conflict in conflicts { speaks_for(table, conflict, pair) }
}

pub spec fn is_conflict_between(table: Table, a: Stowed, b: Stowed, conflict: Conflict) -> Bool {
  classes = classes_of(conflict)
  a.container.classes.names.has(classes.first)
    and b.container.classes.names.has(classes.second)
    and is_true_conflict(table, a.position.space_m, b.position.space_m, conflict)
}

pub spec fn is_conflict_within(table: Table, stowed: Stowed, conflict: Conflict) -> Bool {
  classes = classes_of(conflict)
  classes.first != classes.second and is_conflict_between(table, stowed, stowed, conflict)
}
