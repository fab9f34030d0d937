// Compares the report with that of a slow model, written from the spec in whole meters and
// kilograms. One kind of world is small, so that ties and clashes are common. The other is large
// and nearly safe, so that one failure is often all that's wrong with a full hold.
import random
import ./aircraft { Aircraft, EnvelopePoint, Flight, Position, Range, Tank }
import ./cargo { Classes, Container, Dimensions }
import ./fuel { FuelList }
import ./geometry { Space, Span }
import ./plan { Placement, Plan, Step, Stop }
import ./report
import ./samples { fuel_to, load, unload, unload_list }
import ./segregation { Table }
import ./units { Coordinate, Distance, FuelWeight, Length, Weight }
import ./verdict { Inputs, judge }

type Index = Int where 0 <= it <= 3
type Small = Int where 1 <= it <= 3
type Class = a | b | c

// The class of each package in a crate, so they're in any order and may repeat.
type Packages = List<Class> where it.size <= 4

// Every slot is a 2 m cube, with this corner.
data Slot { x: Index, y: Index, z: Index, limit: Small }
data Crate { weight: Small?, sides: [Small; 3], classes: Packages }

// A turn unloads its crate if that's aboard, and otherwise loads it.
data Turn { crate: Size, slot: Size }

// The kilograms in each of two tanks.
type Tanks = [Int; 2]

// A point of the envelope.
data Corner { weight: Int, forward: Int, aft: Int }

// What `flight` gives, which may leave out the ramp's maximum. The plan's fuel is drawn from the
// seed.
data Flying { tank_arms: [Int; 2], maxima: Map<Text, Int>, corners: List<Corner>, seed: u64 }

data World {
  slots: List<Slot>,
  crates: List<Crate>,
  is_c_listed: Bool,
  entries: [[Index?; 3]; 3],
  start: List<Turn>,
  stops: List<List<Turn>>,
  flying: Flying?,
  list_seed: u64? = none,  // With this, most unloads that follow one another are given as lists.
}

fn Slot.arm(self) -> Int { 2 * @x + 1 }

fn Slot.corner(self) -> [Int; 3] { [2 * @x, @y, 2 * @z] }

fn World.lists(self, class: Class) -> Bool { class != :c or @is_c_listed }

fn World.entry(self, row: Class, column: Class) -> Index? {
  if @lists(row) and @lists(column) { @entries[Int(row)][Int(column)] } else { none }
}

// The distance between the nearest corners, edges or faces, found by trying every grid point.
fn squared_distance(one: Slot, other: Slot) -> Int {
  var total = 0
  for axis in 0..3 {
    var nearest = Int.max_value()
    for p in 0..=2 {
      for q in 0..=2 {
        nearest = min(nearest, (one.corner()[axis] + p - other.corner()[axis] - q).abs())
      }
    }

    total += nearest * nearest
  }

  total
}

fn World.are_unsafe(self, one: Class, other: Class, squared: Int) -> Bool {
  if not @lists(one) or not @lists(other) { return false }  // That's a failure of its own.
  distances = [@entry(one, other), @entry(other, one)].filter_map(entry => entry)
  distances.is_empty() or distances.any(distance => squared < distance * distance)
}

fn label(turns: [Turn]) -> Text {
  if turns.is_empty() { return "no containers aboard" }
  turns.map(turn => "C{turn.crate} at P{turn.slot}").join(", ")
}

// Each failure is its rule and its containers.
fn World.failures(self, aboard: [Turn], fuel: Tanks) -> List<Text> {
  var found = List<Text>()
  for i, turn in aboard {
    crate = @crates[turn.crate]
    slot = @slots[turn.slot]
    if crate.weight is none { found.push("missing weight: {label([turn])}") }
    if crate.weight is some(weight) and weight > slot.limit {
      found.push("weight limit: {label([turn])}")
    }

    if crate.sides.has(3) { found.push("size limit: {label([turn])}") }
    if crate.classes.any(class => not @lists(class)) {
      found.push("unlisted class: {label([turn])}")
    }

    if crate.classes.any(p => crate.classes.any(q => p != q and @are_unsafe(p, q, 0))) {
      found.push("segregation: {label([turn])}")
    }

    for other in aboard[i + 1..] {
      there = @slots[other.slot]
      if slot.x == there.x and slot.z == there.z and (slot.y - there.y).abs() < 2 {
        found.push("overlap: {label([turn, other])}")
      }

      squared = squared_distance(slot, there)
      if crate.classes.any(p => @crates[other.crate].classes.any(q => @are_unsafe(p, q, squared))) {
        found.push("segregation: {label([turn, other])}")
      }
    }
  }

  unweighed = aboard.filter(turn => @crates[turn.crate].weight is none)
  if not unweighed.is_empty() { return found + ["balance: {label(unweighed)}"] }

  arms = @arms(aboard, fuel)
  if not 3.0 <= F64(arms.sum()) / F64(arms.size) <= 5.0 { found.push("balance: {label(aboard)}") }

  found
}

// The aircraft is 4 kg at 4 m, so the center of gravity is the mean of a list with an arm for each
// kilogram.
fn World.arms(self, aboard: [Turn], fuel: Tanks) -> List<Int> {
  var arms = List.filled(4, 4)
  if @flying is some(flying) {
    for tank in 0..2 { arms.grow_by(fuel[tank], flying.tank_arms[tank]) }
  }

  for turn in aboard {
    if @crates[turn.crate].weight is some(weight) { arms.grow_by(weight, @slots[turn.slot].arm()) }
  }

  arms
}

fn World.shown_center(self, aboard: [Turn], fuel: Tanks) -> Text {
  if aboard.any(turn => @crates[turn.crate].weight is none) { return "unknown" }
  arms = @arms(aboard, fuel)
  mean = F64(arms.sum()) / F64(arms.size)
  rounding: Round = if mean < 3.0 { :floor } else if mean > 5.0 { :ceiling } else { :half_even }
  millimeters = arms.sum().mul_div(1000, arms.size, rounding) else panic("the world is small")
  "{millimeters / 1000}.{(millimeters % 1000).zero_pad(3)}"
}

fn World.shown_weight(self, aboard: [Turn], fuel: Tanks) -> Text {
  if @flying is none { return "" }
  if aboard.any(turn => @crates[turn.crate].weight is none) { return "unknown " }
  "{@arms(aboard, fuel).size} "
}

fn meters(millimeters: Int) -> Text { "{F64(millimeters) / 1000.0} m" }

// A state's failures, in order, each with its detail.
fn World.state_failures(self, state: Str, aboard: [Turn], fuel: Tanks) -> List<Text> {
  flying = @flying else return []
  if aboard.any(turn => @crates[turn.crate].weight is none) { return [] }
  arms = @arms(aboard, if state == "zero-fuel" { [0, 0] } else { fuel })
  weight = arms.size
  about = "{label(aboard)}: {state}"
  var found = List<Text>()
  maximum = flying.maxima.get(state) else flying.maxima["takeoff"]
  if weight > maximum {
    found.push("aircraft weight: {about} weight {weight} kg is over the limit, {maximum} kg")
  }

  if state == "ramp" { return found }

  low = flying.corners.last_where(corner => corner.weight <= weight)
  high = flying.corners.first_where(corner => corner.weight >= weight)
  (some(from), some(to)) =
    (low, high) else return found + ["envelope: {about} weight {weight} kg is outside the envelope"]

  // Each limit is a fraction over `span`.
  span = max(to.weight - from.weight, 1)
  forward = from.forward * span + (to.forward - from.forward) * (weight - from.weight)
  aft = from.aft * span + (to.aft - from.aft) * (weight - from.weight)
  if arms.sum() * span < forward * weight {
    cg = meters((1000 * arms.sum()).floor_div(weight))
    limit = meters((1000 * forward).ceil_div(span))
    found.push("envelope: {about} CG {cg} is ahead of the forward limit, {limit} at {weight} kg")
  }

  if arms.sum() * span > aft * weight {
    cg = meters((1000 * arms.sum()).ceil_div(weight))
    limit = meters((1000 * aft).floor_div(span))
    found.push("envelope: {about} CG {cg} is behind the aft limit, {limit} at {weight} kg")
  }

  found
}

fn Flying.flight(self) -> Flight {
  Flight {
    tanks: Map.of(
      [0, 1],
      i => ("T{i}", Tank { max_weight_kg: 3, arm_m: Coordinate(@tank_arms[i]) }),
    ),
    max_ramp_kg: @maxima.get("ramp").map(maximum => Weight(maximum)),
    max_zero_fuel_kg: Weight(@maxima["zero-fuel"]),
    max_takeoff_kg: Weight(@maxima["takeoff"]),
    max_landing_kg: Weight(@maxima["landing"]),
    envelope: @corners.map(corner => EnvelopePoint {
      weight_kg: Weight(corner.weight),
      forward: Coordinate(corner.forward),
      aft: Coordinate(corner.aft),
    }),
  }
}

fn list_of(fuel: Tanks) -> FuelList { Map.of([1, 0], i => ("T{i}", FuelWeight(fuel[i]))) }

// Up to `most` kilograms in all.
fn draw_fuel(edit rng: random.Rng, most: Int = 6) -> Tanks {
  first = rng.below(min(most, 3) + 1)
  [first, rng.below(min(most - first, 3) + 1)]
}

fn Slot.position(self) -> Position {
  spans = @corner().map(from => Span { from: Coordinate(from), to: Coordinate(from + 2) })
  space_m = Space { x: spans[0], y: spans[1], z: spans[2] }
  Position { max_weight_kg: Weight(@limit), arm_m: Coordinate(@arm()), space_m }
}

fn Crate.container(self) -> Container {
  Container {
    weight_kg: @weight.map(weight => Weight(weight)),
    size_m: Dimensions {
      length: Length(@sides[0]),
      width: Length(@sides[1]),
      height: Length(@sides[2]),
    },
    classes: Classes(@classes.map(class => "{class.name}")),
  }
}

fn World.inputs(self, plan: Plan) -> Inputs {
  var positions = Map<Text, Position>(), containers = Map<Text, Container>()
  for i, slot in @slots { positions["P{i}"] = slot.position() }
  for i, crate in @crates { containers["C{i}"] = crate.container() }

  var separation_m = Map<Text, Map<Text, Distance>>()
  for row in Class.all.filter(class => @lists(class)) {
    edit entries = separation_m.get_or_insert(row.name, Map())
    for column in Class.all {
      if @entry(row, column) is some(distance) { entries[column.name] = Distance(distance) }
    }
  }

  Inputs {
    aircraft: Aircraft {
      weight_kg: 4,
      cg_m: 4,
      cg_range_m: Range { forward: 3, aft: 5 },
      positions,
      flight: @flying.map(flying => flying.flight()),
    },
    table: Table { separation_m },
    containers,
    plan,
  }
}

// One stage, with the words that the table and the failures use for its step.
data Snapshot {
  row: Text,
  step: Text,
  aboard: List<Turn>,
  fuel: Tanks,
  states: List<Text> = ["ramp"],
  partway: List<Removed> = [],
}

// A crate that has come off, and what it left aboard.
data Removed { name: Text, left: List<Turn> }

fn snapshot_at(
  stop: Int,
  action: Str,
  aboard: [Turn],
  fuel: Tanks,
  states: [Text] = ["ramp"],
) -> Snapshot {
  Snapshot { row: "S{stop} {action}", step: "S{stop}, {action}", aboard, fuel, states }
}

// Joins runs of a stop's unloads into lists. There's a snapshot for each step.
fn join_unloads(
  edit rng: random.Rng,
  stop: Int,
  steps: [Step],
  snapshots: [Snapshot],
) -> List<(Step, Snapshot)> {
  var joined = List<(Step, Snapshot)>(), run = List<Removed>()
  for at, step in steps {
    snapshot = snapshots[at]
    :unload(removal) = step else {
      joined.push((step, snapshot))
      continue
    }

    run.push(Removed { name: removal.container else panic("it's single"), left: snapshot.aboard })
    if steps.get(at + 1) is some(:unload(_)) and rng.below(5) > 0 { continue }

    action = if run.size == 1 { "unload {run[0].name}" } else { "unload {run.size} containers" }
    whole = snapshot_at(stop, action, snapshot.aboard, snapshot.fuel)
    list = unload_list(run.map(removed => removed.name))
    joined.push((list, Snapshot { ..whole, partway: run[..run.size - 1] }))
    run.clear()
  }

  joined
}

fn World.play(self) -> (Plan, List<Snapshot>) {
  var aboard = List<Turn>()
  for turn in @start {
    if not aboard.any(other => other.crate == turn.crate) { aboard.push(turn) }
  }

  placements =
    aboard.map(turn => Placement { container: "C{turn.crate}", position: "P{turn.slot}" })
  var plan = Plan { aboard: placements, stops: [] }
  var rng = random.new(@flying?.seed else 0), fuel: Tanks = [0, 0]
  if @flying is not none {
    fuel = draw_fuel(edit rng)
    plan.fuel_kg = list_of(fuel)
  }

  var list_rng = random.new(@list_seed else 0)
  var snapshots: List<Snapshot> = [Snapshot { row: "start", step: "start", aboard, fuel }]
  for stop, turns in @stops {
    var steps = List<Step>(), landing_fuel_kg: FuelList? = none
    if @flying is not none and stop > 0 {
      snapshots.push(snapshot_at(stop - 1, "takeoff", aboard, fuel, ["zero-fuel", "takeoff"]))
      fuel = draw_fuel(edit rng, fuel.sum())
      landing_fuel_kg = list_of(fuel)
      snapshots.push(snapshot_at(stop, "landing", aboard, fuel, ["landing"]))
    }

    for turn in turns {
      action: Text = if aboard.find_where(other => other.crate == turn.crate) is some(at) {
        _ = aboard.remove(at)
        steps.push(unload("C{turn.crate}"))
        "unload C{turn.crate}"
      } else {
        aboard.push(turn)
        steps.push(load("C{turn.crate}", "P{turn.slot}"))
        "load {label([turn])}"
      }

      snapshots.push(snapshot_at(stop, action, aboard, fuel))
      if @flying is not none and rng.below(3) == 0 {
        fuel = draw_fuel(edit rng)
        steps.push(fuel_to(list_of(fuel)))
        snapshots.push(snapshot_at(stop, "fuel to {fuel.sum()} kg", aboard, fuel))
      }
    }

    if @list_seed is not none {
      singles = snapshots.split_off(snapshots.size - steps.size)
      joined = join_unloads(edit list_rng, stop, steps, singles)
      steps = joined.map(((step, _)) => step)
      snapshots.append(joined.map(((_, snapshot)) => snapshot))
    }

    plan.stops.push(Stop { name: "S{stop}", landing_fuel_kg, steps })
  }

  (plan, snapshots)
}

// A report without its padding, its blank lines or the details of its failures. The states'
// failures are kept whole, and in order. Those partway through a list keep their order and ending.
data Outline {
  rows: List<Text> = [],
  failures: Set<Text> = Set(),
  state_failures: List<Text> = [],
  partway_failures: List<Text> = [],
  ending: List<Text> = [],
}

fn World.expected(self, plan: Plan, snapshots: [Snapshot]) -> Outline {
  var outline = Outline {}, failed = 0
  for number, snapshot in snapshots {
    failures = @failures(snapshot.aboard, snapshot.fuel)
    for failure in failures {
      outline.failures.add("step {number} ({snapshot.step}): {failure}")
    }

    of_states =
      snapshot.states.flat_map(state => @state_failures(state, snapshot.aboard, snapshot.fuel))
    for failure in of_states {
      outline.state_failures.push("step {number} ({snapshot.step}): {failure}")
    }

    partway = snapshot.partway.flat_map(
      removed => @failures(removed.left, snapshot.fuel)
        .filter(failure => failure.starts_with("balance: "))
        .map(failure => "step {number} ({snapshot.step}): {failure}, once {removed.name} is off")
    )
    outline.partway_failures.extend(partway)

    passes = failures.is_empty() and of_states.is_empty() and partway.is_empty()
    if not passes { failed += 1 }
    numbers =
      @shown_weight(snapshot.aboard, snapshot.fuel) + @shown_center(snapshot.aboard, snapshot.fuel)
    outline.rows.push("{number} {snapshot.row} {numbers} {if passes { "ok" } else { "FAIL" }}")
  }

  var left_out = List<Text>()
  for crate in 0..@crates.size {
    if not snapshots.any(snapshot => snapshot.aboard.any(turn => turn.crate == crate)) {
      left_out.push("C{crate}")
    }
  }

  if not left_out.is_empty() {
    outline.ending.push("Never aboard, so not checked: {left_out.join(", ")}")
  }

  may_fly_on = plan.stops.size < 2
    or plan.stops[plan.stops.size - 1].steps.any(step => step is :load(_) | :fuel(_))
  if @flying is not none and may_fly_on {
    outline.ending.push(
      "No takeoff checked after step {outline.rows.size - 1}: the plan has no stop to land at"
    )
  }

  checked = "{snapshots.size.with_noun("stage")} checked"
  outline.ending.push(
    if failed == 0 {
      "PASS: {checked}, none failed"
    } else {
      "FAIL: {checked}, {failed.with_commas()} failed"
    }
  )
  outline
}

fn outline_of(text: Str) -> Outline {
  var outline = Outline {}
  (table, rest) = text.cut_text("\n\n")
  outline.rows = table.lines()[1..].map(row => row.words().list().join(" "))
  for line in (rest else "").lines().filter(line => not line.is_empty()) {
    if line.contains(": aircraft weight: ") or line.contains(": envelope: ") {
      outline.state_failures.push(line)
    } else if line.starts_with("step ") {
      failure = line.split_text(": ").list()[..3].join(": ")
      match line.cut_text(", once ").1 {
        some(ending) => outline.partway_failures.push("{failure}, once {ending}")
        none => _ = outline.failures.add(failure)
      }
    } else {
      outline.ending.push(line)
    }
  }

  outline
}

fn expect_agreement(world: World) {
  (plan, snapshots) = world.play()
  inputs = world.inputs(plan)
  text = report.write(inputs, judge(inputs))
  expect outline_of(text) == world.expected(plan, snapshots)

  // Only listed classes are said to have no entry. An outline leaves out which classes a line
  // names.
  for line in text.lines() {
    if line.cut_text("no entry for classes ").1 is some(pair) {
      expect pair.split_text(" and ").all(class => inputs.table.separation_m.has(class))
    }
  }

  // Nothing is said twice, which an outline's set of failures wouldn't show.
  var said = Set<Str>()
  for line in text.lines() {
    if not line.is_empty() { expect said.add(line) }
  }
}

fn expect_agreement_with_and_without_lists(world: World, list_seed: u64) {
  expect_agreement(world)
  expect_agreement(World { ..world, list_seed })
}

// Tries the world as it is, and then with `flight`. Its limits are drawn from around the weights
// that it may reach, which are up to about `heaviest`.
fn expect_agreement_with_and_without_flight(world: World, seed: u64, heaviest: Int) {
  expect_agreement_with_and_without_lists(world, seed)

  var rng = random.new(seed), corners = List<Corner>(), weight = 2
  for _ in 0..2 + rng.below(3) {
    weight += 1 + rng.below(if corners.is_empty() { 4 } else { heaviest / 2 })
    forward = 3 + rng.below(2)
    corners.push(Corner { weight, forward, aft: forward + rng.below(3) })
  }

  var states: List<Text> = ["zero-fuel", "takeoff", "landing"]
  if rng.below(2) == 0 { states.push("ramp") }
  maxima = Map.of(states, state => (state, 4 + rng.below(heaviest)))
  flying = Flying { tank_arms: [rng.below(9), rng.below(9)], maxima, corners, seed }
  expect_agreement_with_and_without_lists(World { ..world, flying }, seed)
}

fn turns_of(pairs: [(Index, Index)]) -> List<Turn> {
  pairs.map(((crate, slot)) => Turn { crate, slot })
}

test "in a small world, the report has the model's failures and no others" (
  slots: [Slot; 4],
  crates: [Crate; 4],
  is_c_listed: Bool,
  entries: [[Index?; 3]; 3],
  start: List<(Index, Index)>,
  stops: List<List<(Index, Index)>>,
  seed: u64,
) {
  world = World {
    slots: copy slots[..],
    crates: copy crates[..],
    is_c_listed,
    entries,
    start: turns_of(start),
    stops: stops.map(turns_of),
    flying: none,
  }

  expect_agreement_with_and_without_flight(world, seed, 14)
}

// There are 32 slots that don't overlap, and a harmless crate for each. `oddities` replaces a few
// of the crates, and about one turn in 50 goes to a slot that may be another crate's.
fn large_world(
  seed: u64,
  oddities: [Crate],
  is_c_listed: Bool,
  entries: [[Index?; 3]; 3],
) -> World {
  var rng = random.new(seed), slots = List<Slot>()
  for x in 0..4 {
    for y in [0, 2] {
      for z in 0..4 { slots.push(Slot { x, y, z, limit: 2 }) }
    }
  }

  var crates = slots.map(_ => Crate { weight: 1 + rng.below(2), sides: [2; 3], classes: [] })
  for crate in oddities { crates[rng.below(32)] = crate }

  // The slots are in order from nose to tail, so a run of them is often out of balance.
  var runs = List<List<Turn>>()
  for longest in [32, 12, 12, 12] {
    first = rng.below(32)
    runs.push(List.filled_by(rng.below(longest + 1), i => {
      crate = (first + i) % 32
      Turn { crate, slot: if rng.below(50) == 0 { rng.below(32) } else { crate } }
    }))
  }

  World { slots, crates, is_c_listed, entries, start: runs[0], stops: runs[1..], flying: none }
}

type Oddities = List<Crate> where it.size <= 3

test "in a large world, the report has the model's failures and no others" (
  seed: u64,
  oddities: Oddities,
  is_c_listed: Bool,
  entries: [[Index?; 3]; 3],
) {
  expect_agreement_with_and_without_flight(
    large_world(seed, oddities, is_c_listed, entries),
    seed,
    50,
  )
}
