// The distances that classes of dangerous goods have to keep from each other.
import json { Json }
import ./cargo { Stowed }
import ./geometry { Space, are_apart }
import ./units { Distance, Meters }

// Each listed class has a row, which gives its distance from other classes. A pair may be in either
// class's row.
pub data Table is Json { separation_m: Map<Text, Map<Text, Distance>> }

pub data ClassPair { first: Text, second: Text }
pub data Separation { classes: ClassPair, required: Distance }
pub type Conflict = no_entry(ClassPair) | too_close(Separation, gap: Meters)

pub fn Table.unlisted(self, classes: [Text]) -> List<Text> {
  claim result.is_empty() == are_listed(self, classes)

  classes.filter(class => not @separation_m.has(class))
}

// Such a class is probably misspelled, and then the entry that names it would never apply.
pub fn Table.class_without_row(self) -> Text? {
  claim (result is none) == has_every_row(self)

  for _, row in @separation_m {
    for class, _ in row {
      if not @separation_m.has(class) { return class }
    }
  }

  none
}

// If the two rows disagree, the stricter one holds.
fn Table.required(self, pair: ClassPair) -> Distance? {
  forward = @cell(pair.first, pair.second)
  backward = @cell(pair.second, pair.first)
  if forward is some(a) and backward is some(b) { max(a, b) } else { forward else backward }
}

fn Table.cell(self, row: Str, column: Str) -> Distance? { (try @separation_m.get(row)).get(column) }

// The strictest separation that the table gives for any of the pairs.
fn Table.strictest(self, pairs: [ClassPair]) -> Separation? {
  claim if result is some(strictest) {
    pairs.has(strictest.classes) and @required(strictest.classes) == strictest.required
  }

  claim every pair in pairs {
    if @required(pair) is some(required) {
      result is some(strictest) and required <= strictest.required
    }
  }

  var strictest: Separation? = none
  for classes in pairs {
    required = @required(classes) else continue
    if strictest is some(known) and known.required >= required { continue }
    strictest = Separation { classes, required }
  }

  strictest
}

// What's wrong with having each pair's classes in these two spaces.
fn Table.conflicts(self, pairs: [ClassPair], here: Space, there: Space) -> List<Conflict> {
  claim result.is_empty()
    == every pair in pairs { allows(self, pair.first, here, pair.second, there) }

  var conflicts = pairs.filter(pair => @required(pair) is none).map(pair => Conflict.no_entry(pair))
  if @strictest(pairs) is some(strictest) {
    gap = here.distance(there)
    if gap < strictest.required { conflicts.push(:too_close(strictest, gap)) }
  }

  conflicts
}

fn class_pairs(firsts: [Text], seconds: [Text]) -> List<ClassPair> {
  claim every pair in result { firsts.has(pair.first) and seconds.has(pair.second) }
  claim every first in firsts {
    every second in seconds { result.has(ClassPair { first, second }) }
  }

  firsts.flat_map(first => seconds.map(second => ClassPair { first, second }))
}

pub fn Table.conflicts_between(self, a: Stowed, b: Stowed) -> List<Conflict> {
  claim result.is_empty() == are_segregated(self, a, b)

  pairs = class_pairs(a.container.classes, b.container.classes)
  @conflicts(pairs, a.position.space_m, b.position.space_m)
}

// Different classes in one container have no distance between them.
pub fn Table.conflicts_within(self, stowed: Stowed) -> List<Conflict> {
  claim result.is_empty() == may_share_container(self, stowed)

  classes = stowed.container.classes
  pairs = class_pairs(classes, classes).filter(pair => pair.first < pair.second)
  @conflicts(pairs, stowed.position.space_m, stowed.position.space_m)
}

// What follows is for claims.

pub spec fn are_listed(table: Table, classes: [Text]) -> Bool {
  every class in classes { table.separation_m.has(class) }
}

pub spec fn has_every_row(table: Table) -> Bool {
  every _, row in table.separation_m {
    every class, _ in row { table.separation_m.has(class) }
  }
}

spec fn entry(table: Table, row: Text, column: Text) -> Distance? {
  if table.separation_m.get(row) is some(entries) { entries.get(column) } else { none }
}

// The table has an entry for classes a and b, and the spaces meet each entry that it has.
spec fn allows(table: Table, a: Text, a_space: Space, b: Text, b_space: Space) -> Bool {
  (entry(table, a, b) is not none or entry(table, b, a) is not none)
    and (if entry(table, a, b) is some(least) { are_apart(a_space, b_space, least) } else { true })
    and (if entry(table, b, a) is some(least) { are_apart(a_space, b_space, least) } else { true })
}

// This says nothing of "strictest": every class of one has to be allowed with every class of the
// other.
pub spec fn are_segregated(table: Table, a: Stowed, b: Stowed) -> Bool {
  every a_class in a.container.classes {
    every b_class in b.container.classes {
      allows(table, a_class, a.position.space_m, b_class, b.position.space_m)
    }
  }
}

pub spec fn may_share_container(table: Table, stowed: Stowed) -> Bool {
  space = stowed.position.space_m
  every a in stowed.container.classes {
    every b in stowed.container.classes { a == b or allows(table, a, space, b, space) }
  }
}
