// Compares the report's failures with those of a slow model, written from the spec in whole meters
// and kilograms. The world is small, so that ties and clashes are common.
import ./aircraft { Aircraft, Position, Range }
import ./cargo { Container, Dimensions }
import ./geometry { Space, Span }
import ./plan { Plan, Step, Stop }
import ./report
import ./samples { load, unload }
import ./segregation { Table }
import ./units { Coordinate, Distance, Length, Weight }
import ./verdict { Inputs, judge }

type Index = Int where 0 <= it <= 3
type Small = Int where 1 <= it <= 3
type Class = a | b | c

// Every slot is a 2 m cube, with this corner.
data Slot { x: Index, y: Index, z: Index, limit: Small }
data Crate { weight: Small?, sides: [Small; 3], has: [Bool; 3] }

// A turn unloads its crate if that's aboard, and otherwise loads it.
data Turn { crate: Index, slot: Index }

data World {
  slots: [Slot; 4],
  crates: [Crate; 4],
  is_c_listed: Bool,
  entries: [[Index?; 3]; 3],
  turns: List<Turn>,
}

fn Slot.arm(self) -> Int { 2 * @x + 1 }

fn Slot.corner(self) -> [Int; 3] { [2 * @x, @y, 2 * @z] }

fn Crate.classes(self) -> List<Class> { Class.all.filter(class => @has[Int(class)]) }

fn World.lists(self, class: Class) -> Bool { class != :c or @is_c_listed }

fn World.entry(self, row: Class, column: Class) -> Index? {
  if @lists(row) and @lists(column) { @entries[Int(row)][Int(column)] } else { none }
}

// The distance between the nearest corners, edges or faces, found by trying every grid point.
fn squared_distance(one: Slot, other: Slot) -> Int {
  var total = 0
  for axis in 0..3 {
    var nearest = Int.max_value()
    for p in 0..=2 {
      for q in 0..=2 {
        nearest = min(nearest, (one.corner()[axis] + p - other.corner()[axis] - q).abs())
      }
    }

    total += nearest * nearest
  }

  total
}

fn World.are_unsafe(self, one: Class, other: Class, squared: Int) -> Bool {
  distances = [@entry(one, other), @entry(other, one)].filter_map(entry => entry)
  distances.is_empty() or distances.any(distance => squared < distance * distance)
}

fn label(turns: [Turn]) -> Text {
  turns.map(turn => "C{turn.crate} at P{turn.slot}").join(", ")
}

// Each failure is its rule and its containers.
fn World.failures(self, aboard: [Turn]) -> List<Text> {
  var found = List<Text>()
  for i, turn in aboard {
    crate = @crates[turn.crate]
    slot = @slots[turn.slot]
    if crate.weight is none { found.push("missing weight: {label([turn])}") }
    if crate.weight is some(weight) and weight > slot.limit {
      found.push("weight limit: {label([turn])}")
    }

    if crate.sides.has(3) { found.push("size limit: {label([turn])}") }
    if crate.classes().any(class => not @lists(class)) {
      found.push("unlisted class: {label([turn])}")
    }

    if crate.classes().any(p => crate.classes().any(q => p != q and @are_unsafe(p, q, 0))) {
      found.push("segregation: {label([turn])}")
    }

    for other in aboard[i + 1..] {
      there = @slots[other.slot]
      if slot.x == there.x and slot.z == there.z and (slot.y - there.y).abs() < 2 {
        found.push("overlap: {label([turn, other])}")
      }

      squared = squared_distance(slot, there)
      if crate.classes()
          .any(p => @crates[other.crate].classes().any(q => @are_unsafe(p, q, squared))) {
        found.push("segregation: {label([turn, other])}")
      }
    }
  }

  unweighed = aboard.filter(turn => @crates[turn.crate].weight is none)
  if not unweighed.is_empty() { return found + ["balance: {label(unweighed)}"] }

  // The aircraft is 4 kg at 4 m, so the center of gravity is the mean of a list with an arm for
  // each kilogram.
  var arms = List.filled(4, 4)
  for turn in aboard {
    if @crates[turn.crate].weight is some(weight) { arms.grow_by(weight, @slots[turn.slot].arm()) }
  }

  if not 3.0 <= F64(arms.sum()) / F64(arms.size) <= 5.0 { found.push("balance: {label(aboard)}") }

  found
}

fn Slot.position(self) -> Position {
  spans = @corner().map(from => Span { from: Coordinate(from), to: Coordinate(from + 2) })
  space_m = Space { x: spans[0], y: spans[1], z: spans[2] }
  Position { max_weight_kg: Weight(@limit), arm_m: Coordinate(@arm()), space_m }
}

fn Crate.container(self) -> Container {
  Container {
    weight_kg: @weight.map(weight => Weight(weight)),
    size_m: Dimensions {
      length: Length(@sides[0]),
      width: Length(@sides[1]),
      height: Length(@sides[2]),
    },
    classes: @classes().map(class => "{class.name}"),
  }
}

fn World.inputs(self, steps: [Step]) -> Inputs {
  var positions = Map<Text, Position>(), containers = Map<Text, Container>()
  for i, slot in @slots { positions["P{i}"] = slot.position() }
  for i, crate in @crates { containers["C{i}"] = crate.container() }

  var separation_m = Map<Text, Map<Text, Distance>>()
  for row in Class.all.filter(class => @lists(class)) {
    edit entries = separation_m.get_or_insert(row.name, Map())
    for column in Class.all {
      if @entry(row, column) is some(distance) { entries[column.name] = Distance(distance) }
    }
  }

  Inputs {
    aircraft: Aircraft {
      weight_kg: 4,
      cg_m: 4,
      cg_range_m: Range { forward: 3, aft: 5 },
      positions,
    },
    table: Table { separation_m },
    containers,
    plan: Plan { stops: [Stop { name: "FRA", steps }] },
  }
}

test "the report has the model's failures and no others" (world: World) {
  var aboard = List<Turn>(), steps = List<Step>(), expected = Set<Text>()
  for turn in world.turns {
    if aboard.find_where(other => other.crate == turn.crate) is some(at) {
      _ = aboard.remove(at)
      steps.push(unload("C{turn.crate}"))
    } else {
      aboard.push(turn)
      steps.push(load("C{turn.crate}", "P{turn.slot}"))
    }

    for failure in world.failures(aboard) { expected.add("step {steps.size}: {failure}") }
  }

  inputs = world.inputs(steps)
  text = report.write(inputs, judge(inputs))
  var reported = Set<Text>()
  for line in text.lines().filter(line => line.starts_with("step ")) {
    parts = line.split_text(": ").list()
    reported.add("{parts[0].cut_text(" (").0}: {parts[1]}: {parts[2]}")
  }

  expect reported == expected
  expect text.contains("\nPASS: ") == expected.is_empty()
}
