// Compares the report with that of a slow model, written from the spec in whole meters and
// kilograms. One kind of world is small, so that ties and clashes are common. The other is large
// and nearly safe, so that one failure is often all that's wrong with a full hold.
import random
import ./aircraft { Aircraft, Position, Range }
import ./cargo { Classes, Container, Dimensions }
import ./geometry { Space, Span }
import ./plan { Placement, Plan, Step, Stop }
import ./report
import ./samples { load, unload }
import ./segregation { Table }
import ./units { Coordinate, Distance, Length, Weight }
import ./verdict { Inputs, judge }

type Index = Int where 0 <= it <= 3
type Small = Int where 1 <= it <= 3
type Class = a | b | c

// The class of each package in a crate, so they're in any order and may repeat.
type Packages = List<Class> where it.size <= 4

// Every slot is a 2 m cube, with this corner.
data Slot { x: Index, y: Index, z: Index, limit: Small }
data Crate { weight: Small?, sides: [Small; 3], classes: Packages }

// A turn unloads its crate if that's aboard, and otherwise loads it.
data Turn { crate: Size, slot: Size }

data World {
  slots: List<Slot>,
  crates: List<Crate>,
  is_c_listed: Bool,
  entries: [[Index?; 3]; 3],
  start: List<Turn>,
  stops: List<List<Turn>>,
}

fn Slot.arm(self) -> Int { 2 * @x + 1 }

fn Slot.corner(self) -> [Int; 3] { [2 * @x, @y, 2 * @z] }

fn World.lists(self, class: Class) -> Bool { class != :c or @is_c_listed }

fn World.entry(self, row: Class, column: Class) -> Index? {
  if @lists(row) and @lists(column) { @entries[Int(row)][Int(column)] } else { none }
}

// The distance between the nearest corners, edges or faces, found by trying every grid point.
fn squared_distance(one: Slot, other: Slot) -> Int {
  var total = 0
  for axis in 0..3 {
    var nearest = Int.max_value()
    for p in 0..=2 {
      for q in 0..=2 {
        nearest = min(nearest, (one.corner()[axis] + p - other.corner()[axis] - q).abs())
      }
    }

    total += nearest * nearest
  }

  total
}

fn World.are_unsafe(self, one: Class, other: Class, squared: Int) -> Bool {
  distances = [@entry(one, other), @entry(other, one)].filter_map(entry => entry)
  distances.is_empty() or distances.any(distance => squared < distance * distance)
}

fn label(turns: [Turn]) -> Text {
  turns.map(turn => "C{turn.crate} at P{turn.slot}").join(", ")
}

// Each failure is its rule and its containers.
fn World.failures(self, aboard: [Turn]) -> List<Text> {
  var found = List<Text>()
  for i, turn in aboard {
    crate = @crates[turn.crate]
    slot = @slots[turn.slot]
    if crate.weight is none { found.push("missing weight: {label([turn])}") }
    if crate.weight is some(weight) and weight > slot.limit {
      found.push("weight limit: {label([turn])}")
    }

    if crate.sides.has(3) { found.push("size limit: {label([turn])}") }
    if crate.classes.any(class => not @lists(class)) {
      found.push("unlisted class: {label([turn])}")
    }

    if crate.classes.any(p => crate.classes.any(q => p != q and @are_unsafe(p, q, 0))) {
      found.push("segregation: {label([turn])}")
    }

    for other in aboard[i + 1..] {
      there = @slots[other.slot]
      if slot.x == there.x and slot.z == there.z and (slot.y - there.y).abs() < 2 {
        found.push("overlap: {label([turn, other])}")
      }

      squared = squared_distance(slot, there)
      if crate.classes.any(p => @crates[other.crate].classes.any(q => @are_unsafe(p, q, squared))) {
        found.push("segregation: {label([turn, other])}")
      }
    }
  }

  unweighed = aboard.filter(turn => @crates[turn.crate].weight is none)
  if not unweighed.is_empty() { return found + ["balance: {label(unweighed)}"] }

  arms = @arms(aboard)
  if not 3.0 <= F64(arms.sum()) / F64(arms.size) <= 5.0 { found.push("balance: {label(aboard)}") }

  found
}

// The aircraft is 4 kg at 4 m, so the center of gravity is the mean of a list with an arm for each
// kilogram.
fn World.arms(self, aboard: [Turn]) -> List<Int> {
  var arms = List.filled(4, 4)
  for turn in aboard {
    if @crates[turn.crate].weight is some(weight) { arms.grow_by(weight, @slots[turn.slot].arm()) }
  }

  arms
}

fn World.shown_center(self, aboard: [Turn]) -> Text {
  if aboard.any(turn => @crates[turn.crate].weight is none) { return "unknown" }
  arms = @arms(aboard)
  mean = F64(arms.sum()) / F64(arms.size)
  rounding: Round = if mean < 3.0 { :floor } else if mean > 5.0 { :ceiling } else { :half_even }
  millimeters = arms.sum().mul_div(1000, arms.size, rounding) else panic("the world is small")
  "{millimeters / 1000}.{(millimeters % 1000).zero_pad(3)}"
}

fn Slot.position(self) -> Position {
  spans = @corner().map(from => Span { from: Coordinate(from), to: Coordinate(from + 2) })
  space_m = Space { x: spans[0], y: spans[1], z: spans[2] }
  Position { max_weight_kg: Weight(@limit), arm_m: Coordinate(@arm()), space_m }
}

fn Crate.container(self) -> Container {
  Container {
    weight_kg: @weight.map(weight => Weight(weight)),
    size_m: Dimensions {
      length: Length(@sides[0]),
      width: Length(@sides[1]),
      height: Length(@sides[2]),
    },
    classes: Classes(@classes.map(class => "{class.name}")),
  }
}

fn World.inputs(self, plan: Plan) -> Inputs {
  var positions = Map<Text, Position>(), containers = Map<Text, Container>()
  for i, slot in @slots { positions["P{i}"] = slot.position() }
  for i, crate in @crates { containers["C{i}"] = crate.container() }

  var separation_m = Map<Text, Map<Text, Distance>>()
  for row in Class.all.filter(class => @lists(class)) {
    edit entries = separation_m.get_or_insert(row.name, Map())
    for column in Class.all {
      if @entry(row, column) is some(distance) { entries[column.name] = Distance(distance) }
    }
  }

  Inputs {
    aircraft: Aircraft {
      weight_kg: 4,
      cg_m: 4,
      cg_range_m: Range { forward: 3, aft: 5 },
      positions,
    },
    table: Table { separation_m },
    containers,
    plan,
  }
}

// One stage, with the words that the table and the failures use for its step.
data Snapshot { row: Text, step: Text, aboard: List<Turn> }

fn World.play(self) -> (Plan, List<Snapshot>) {
  var aboard = List<Turn>()
  for turn in @start {
    if not aboard.any(other => other.crate == turn.crate) { aboard.push(turn) }
  }

  placements =
    aboard.map(turn => Placement { container: "C{turn.crate}", position: "P{turn.slot}" })
  var plan = Plan { aboard: placements, stops: [] }
  var snapshots: List<Snapshot> = [Snapshot { row: "start", step: "start", aboard }]
  for stop, turns in @stops {
    var steps = List<Step>()
    for turn in turns {
      action: Text = if aboard.find_where(other => other.crate == turn.crate) is some(at) {
        _ = aboard.remove(at)
        steps.push(unload("C{turn.crate}"))
        "unload C{turn.crate}"
      } else {
        aboard.push(turn)
        steps.push(load("C{turn.crate}", "P{turn.slot}"))
        "load {label([turn])}"
      }

      snapshots.push(Snapshot { row: "S{stop} {action}", step: "S{stop}, {action}", aboard })
    }

    plan.stops.push(Stop { name: "S{stop}", steps })
  }

  (plan, snapshots)
}

// A report without its padding, its blank lines or the details of its failures.
data Outline { rows: List<Text> = [], failures: Set<Text> = Set(), ending: List<Text> = [] }

fn World.expected(self, snapshots: [Snapshot]) -> Outline {
  var outline = Outline {}, failed = 0
  for number, snapshot in snapshots {
    failures = @failures(snapshot.aboard)
    for failure in failures {
      outline.failures.add("step {number} ({snapshot.step}): {failure}")
    }

    if not failures.is_empty() { failed += 1 }
    result = if failures.is_empty() { "ok" } else { "FAIL" }
    outline.rows.push("{number} {snapshot.row} {@shown_center(snapshot.aboard)} {result}")
  }

  var left_out = List<Text>()
  for crate in 0..@crates.size {
    if not snapshots.any(snapshot => snapshot.aboard.any(turn => turn.crate == crate)) {
      left_out.push("C{crate}")
    }
  }

  if not left_out.is_empty() {
    outline.ending.push("Never aboard, so not checked: {left_out.join(", ")}")
  }

  checked = "{snapshots.size.with_noun("stage")} checked"
  outline.ending.push(
    if failed == 0 {
      "PASS: {checked}, none failed"
    } else {
      "FAIL: {checked}, {failed.with_commas()} failed"
    }
  )
  outline
}

fn outline_of(text: Str) -> Outline {
  var outline = Outline {}
  (table, rest) = text.cut_text("\n\n")
  outline.rows = table.lines()[1..].map(row => row.words().list().join(" "))
  for line in (rest else "").lines().filter(line => not line.is_empty()) {
    if line.starts_with("step ") {
      outline.failures.add(line.split_text(": ").list()[..3].join(": "))
    } else {
      outline.ending.push(line)
    }
  }

  outline
}

fn expect_agreement(world: World) {
  (plan, snapshots) = world.play()
  inputs = world.inputs(plan)
  text = report.write(inputs, judge(inputs))
  expect outline_of(text) == world.expected(snapshots)

  // Nothing is said twice, which an outline's set of failures wouldn't show.
  var said = Set<Str>()
  for line in text.lines() {
    if not line.is_empty() { expect said.add(line) }
  }
}

fn turns_of(pairs: [(Index, Index)]) -> List<Turn> {
  pairs.map(((crate, slot)) => Turn { crate, slot })
}

test "in a small world, the report has the model's failures and no others" (
  slots: [Slot; 4],
  crates: [Crate; 4],
  is_c_listed: Bool,
  entries: [[Index?; 3]; 3],
  start: List<(Index, Index)>,
  stops: List<List<(Index, Index)>>,
) {
  expect_agreement(World {
    slots: copy slots[..],
    crates: copy crates[..],
    is_c_listed,
    entries,
    start: turns_of(start),
    stops: stops.map(turns_of),
  })
}

// There are 32 slots that don't overlap, and a harmless crate for each. `oddities` replaces a few
// of the crates, and about one turn in 50 goes to a slot that may be another crate's.
fn large_world(
  seed: u64,
  oddities: [Crate],
  is_c_listed: Bool,
  entries: [[Index?; 3]; 3],
) -> World {
  var rng = random.new(seed), slots = List<Slot>()
  for x in 0..4 {
    for y in [0, 2] {
      for z in 0..4 { slots.push(Slot { x, y, z, limit: 2 }) }
    }
  }

  var crates = slots.map(_ => Crate { weight: 1 + rng.below(2), sides: [2; 3], classes: [] })
  for crate in oddities { crates[rng.below(32)] = crate }

  // The slots are in order from nose to tail, so a run of them is often out of balance.
  var runs = List<List<Turn>>()
  for longest in [32, 12, 12, 12] {
    first = rng.below(32)
    runs.push(List.filled_by(rng.below(longest + 1), i => {
      crate = (first + i) % 32
      Turn { crate, slot: if rng.below(50) == 0 { rng.below(32) } else { crate } }
    }))
  }

  World { slots, crates, is_c_listed, entries, start: runs[0], stops: runs[1..] }
}

type Oddities = List<Crate> where it.size <= 3

test "in a large world, the report has the model's failures and no others" (
  seed: u64,
  oddities: Oddities,
  is_c_listed: Bool,
  entries: [[Index?; 3]; 3],
) {
  expect_agreement(large_world(seed, oddities, is_c_listed, entries))
}
