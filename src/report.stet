// Words a verdict for the load planner.
import printf
import unicode
import ./aircraft { Aircraft, Range }
import ./balance { Balance, weigh }
import ./cargo { LimitBreach, Stowed }
import ./flight { StateBreach }
import ./inspection { Breach, Inspection, Upset }
import ./legs { lands_and_then_only_unloads, may_fly_on }
import ./segregation { Conflict }
import ./stages { Move, Stage }
import ./units { Meters }
import ./verdict { Inputs, Verdict }
import ./wording { describe, grams_as_kg, meters, step_label }

table Column | heading: Str  | alignment: unicode.Align {
  step       | "Step"        | :right
  stop       | "Stop"        | :left
  action     | "Action"      | :left
  weight     | "Weight (kg)" | :right
  center     | "CG (m)"      | :right
  outcome    | "Result"      | :left
}

// One line of the report, apart from its step.
data Failure { rule: Text, containers: List<Stowed>, detail: Text }

// A table of the stages, a line for each failure at each stage, and last the verdict.
pub fn write(inputs: Inputs, verdict: Verdict) -> Text {
  // Every failure is named: none that `failures` gives is left out, and nothing else is put in.
  claim result.bytes
    == stage_table(inputs.aircraft, verdict).bytes
      + ['\n']
      + failure_lines(inputs.aircraft.cg_range_m, verdict, verdict.stages.size)
      + ending(inputs, verdict).bytes

  range = inputs.aircraft.cg_range_m
  var report = stage_table(inputs.aircraft, verdict) + "\n"
  spec heading = report.bytes
  for number, stage in verdict.stages {
    invariant report.bytes == heading + failure_lines(range, verdict, number)

    found = failures(range, stage, verdict.inspections[number])
    spec earlier = report.bytes
    for at, failure in found {
      invariant report.bytes == earlier + lines_for(number, stage.move, found[..at])

      report.add(failure_line(number, stage.move, failure))
    }
  }

  report + ending(inputs, verdict)
}

// Names come from the files, and one with a line break or an escape could forge a verdict.
fn line(text: Str) -> Text { printf.replace_control_chars(text) + "\n" }

fn failure_line(number: Int, move: Move?, failure: Failure) -> Text {
  line("{step_label(number, move)}: {failure.rule}: {names(failure.containers)}: {failure.detail}")
}

fn stage_table(aircraft: Aircraft, verdict: Verdict) -> Text {
  // The column of weights is only there for an aircraft with `flight`.
  columns = Column.all.filter(column => column != :weight or aircraft.flight is not none)
  var rows: List<List<Text>> = [columns.map(column => "{column.heading}")]
  for number, stage in verdict.stages {
    inspection = verdict.inspections[number]
    rows.push(columns.map(column => match column {
      :step => "{number}"
      :stop => stage.move?.stop else ""
      :action => stage.move.map(move => describe(move.action)) else "start"
      :weight => whole_weight(aircraft, stage)
      :center => center(inspection.balance)
      :outcome => if inspection.passes() { "ok" } else { "FAIL" }
    }))
  }

  unicode.format_table(rows, columns.map(column => column.alignment))
}

// In kilograms, rounded up.
fn whole_weight(aircraft: Aircraft, stage: Stage) -> Text {
  mass = weigh(aircraft, stage.fuel, stage.aboard) else return "unknown"
  "{(mass.grams + 999) / 1000}"
}

fn center(balance: Balance) -> Text {
  match balance {
    :in_range(cg) | :nose_heavy(cg) | :tail_heavy(cg) => cg.text()
    :unknown => "unknown"
  }
}

fn ending(inputs: Inputs, verdict: Verdict) -> Text {
  claim result.ends_with(line(summary(verdict)))

  // An unchecked takeoff is warned of: with `flight`, only a plan that ends by landing and
  // unloading gets its summary with no warning.
  claim if inputs.aircraft.flight is not none and not lands_and_then_only_unloads(verdict.stages) {
    result.ends_with(line(takeoff_warning(verdict)) + line(summary(verdict)))
  }

  var text = if verdict.passes() { "" } else { "\n" }
  left_out = never_aboard(inputs, verdict)
  if not left_out.is_empty() {
    text.add(line("Never aboard, so not checked: {left_out.join(", ")}"))
  }

  if inputs.aircraft.flight is not none and may_fly_on(verdict.stages) {
    text.add(line(takeoff_warning(verdict)))
  }

  text + line(summary(verdict))
}

fn takeoff_warning(verdict: Verdict) -> Text {
  "No takeoff checked after step {verdict.stages.size - 1}: the plan has no stop to land at"
}

fn summary(verdict: Verdict) -> Text {
  claim result.starts_with(if verdict.passes() { "PASS: " } else { "FAIL: " })

  stages = verdict.stages.size.with_noun("stage")
  if verdict.passes() { return "PASS: {stages} checked, none failed" }
  "FAIL: {stages} checked, {verdict.inspections.count(each => not each.passes()).with_commas()} failed"
}

fn never_aboard(inputs: Inputs, verdict: Verdict) -> List<Text> {
  var carried = Set<Str>()
  for stage in verdict.stages {
    for stowed in stage.aboard { carried.add(stowed.name) }
  }

  inputs.containers.keys().filter(name => not carried.has(name))
}

fn names(containers: [Stowed]) -> Text {
  if containers.is_empty() { return "no containers aboard" }
  containers.map(stowed => "{stowed.name} at {stowed.position_name}").join(", ")
}

fn failures(range: Range, stage: Stage, inspection: Inspection) -> List<Failure> {
  // A stage that fails always has a reason to print.
  claim result.is_empty() == inspection.passes()

  // There's one for each upset and then each breach, in order, then one for the balance unless it's
  // in range, and then one for each breach of the limits in `flight`.
  claim result.size == count_before_states(inspection) + inspection.state_breaches.size
  claim every at, upset in inspection.upsets {
    is_about_balance(result[at], upset.hold.aboard, upset.balance)
  }

  claim every at, breach in inspection.breaches {
    is_about_breach(result[inspection.upsets.size + at], breach)
  }

  claim if inspection.balance is not :in_range(_) {
    is_about_balance(result[count_before_balance(inspection)], stage.aboard, inspection.balance)
  }

  claim every at, breach in inspection.state_breaches {
    is_about_state(result[count_before_states(inspection) + at], stage.aboard, breach)
  }

  var found = inspection.upsets.map(upset => upset_failure(range, upset))
    + inspection.breaches.map(breach_failure)
  if balance_failure(range, stage.aboard, inspection.balance) is some(failure) {
    found.push(failure)
  }

  found + inspection.state_breaches.map(breach => state_failure(stage.aboard, breach))
}

// Everything aboard has a part in the balance, so all of it is named.
fn balance_failure(range: Range, aboard: [Stowed], balance: Balance) -> Failure? {
  (containers, detail) = match balance {
    :in_range(_) => return none
    :nose_heavy(cg) => (copy aboard, ahead_of(cg, range.forward))
    :tail_heavy(cg) => (copy aboard, behind(cg, range.aft))
    :unknown => (
      aboard.filter(stowed => stowed.container.weight_kg is none),
      "the CG can't be found without every weight",
    )
  }

  Failure { rule: "balance", containers, detail }
}

fn upset_failure(range: Range, upset: Upset) -> Failure {
  failure =
    balance_failure(range, upset.hold.aboard, upset.balance) else panic("an upset isn't in range")
  Failure { ..failure, detail: "{failure.detail}, once {upset.hold.last_off} is off" }
}

fn state_failure(aboard: [Stowed], breach: StateBreach) -> Failure {
  state = match breach.state {
    :ramp => "ramp"
    :zero_fuel => "zero-fuel"
    :takeoff => "takeoff"
    :landing => "landing"
  }

  weight = grams_as_kg(breach.grams)
  detail = match breach.fault {
    :overweight(limit) => "weight {weight} is over the limit, {grams_as_kg(limit.units)}"
    :envelope(:beyond_ends) => "weight {weight} is outside the envelope"
    :envelope(:ahead(cg, limit)) => "{ahead_of(cg, limit)} at {weight}"
    :envelope(:behind(cg, limit)) => "{behind(cg, limit)} at {weight}"
  }

  rule = if breach.fault is :overweight(_) { "aircraft weight" } else { "envelope" }
  Failure { rule, containers: aboard, detail: "{state} {detail}" }
}

fn ahead_of(cg: Meters, limit: Meters) -> Text {
  "CG {meters(cg)} is ahead of the forward limit, {meters(limit)}"
}

fn behind(cg: Meters, limit: Meters) -> Text {
  "CG {meters(cg)} is behind the aft limit, {meters(limit)}"
}

fn breach_failure(breach: Breach) -> Failure {
  match breach {
    :limit(stowed, limit) => limit_failure(stowed, limit)
    :unlisted_class(stowed, class) => Failure {
      rule: "unlisted class",
      containers: [stowed],
      detail: "class {class} isn't in the segregation table",
    }
    :overlap(a, b) => Failure {
      rule: "overlap",
      containers: [a, b],
      detail: "they take the same space",
    }
    :conflict_within(stowed, conflict) => conflict_failure([stowed], conflict)
    :conflict_between(a, b, conflict) => conflict_failure([a, b], conflict)
  }
}

fn limit_failure(stowed: Stowed, breach: LimitBreach) -> Failure {
  (rule, detail): (Text, Text) = match breach {
    :missing_weight => ("missing weight", "the containers file gives no weight")
    :too_heavy(weight) => (
      "weight limit",
      "{grams_as_kg(weight.units)} is over the position's {grams_as_kg(stowed.position.max_weight_kg.units)}",
    )
    :too_large => {
      size = stowed.container.size_m
      space = stowed.position.space_m
      room = dimensions([space.x.length(), space.y.length(), space.z.length()])
      (
        "size limit",
        "{dimensions([size.length, size.width, size.height])} doesn't fit the position's {room}",
      )
    }
  }

  Failure { rule, containers: [stowed], detail }
}

fn conflict_failure(containers: [Stowed], conflict: Conflict) -> Failure {
  detail = match conflict {
    :no_entry(classes) => "the table has no entry for classes {classes.first} and {classes.second}"
    :too_close(separation, gap) => {
      classes = "classes {separation.classes.first} and {separation.classes.second}"
      found = if containers.size == 1 { "share a container" } else { "are {meters(gap)} apart" }
      "{classes} need {meters(separation.required)} between them, but {found}"
    }
  }

  Failure { rule: "segregation", containers, detail }
}

fn dimensions(sides: [Meters]) -> Text {
  sides.map(side => side.text().without_trailing_zeros()).join(" x ") + " m"
}

// What follows is for claims.

spec fn lines_for(number: Size, move: Move?, found: [Failure]) -> [u8] {
  found.flat_map(failure => failure_line(number, move, failure).bytes)
}

// The lines for the failures of the first `count` stages.
spec fn failure_lines(range: Range, verdict: Verdict, count: Int) -> [u8] {
  if not 0 < count <= verdict.stages.size { return [] }
  number = count - 1
  stage = verdict.stages[number]
  failure_lines(range, verdict, number)
    + lines_for(number, stage.move, failures(range, stage, verdict.inspections[number]))
}

spec fn is_about(failure: Failure, rule: Str, containers: [Stowed]) -> Bool {
  failure.rule == rule and failure.containers == containers
}

spec fn is_about_breach(failure: Failure, breach: Breach) -> Bool {
  match breach {
    :limit(stowed, :missing_weight) => is_about(failure, "missing weight", [stowed])
    :limit(stowed, :too_heavy(_)) => is_about(failure, "weight limit", [stowed])
    :limit(stowed, :too_large) => is_about(failure, "size limit", [stowed])
    :unlisted_class(stowed, _) => is_about(failure, "unlisted class", [stowed])
    :conflict_within(stowed, _) => is_about(failure, "segregation", [stowed])
    :overlap(a, b) => is_about(failure, "overlap", [a, b])
    :conflict_between(a, b, _) => is_about(failure, "segregation", [a, b])
  }
}

spec fn is_about_balance(failure: Failure, aboard: [Stowed], balance: Balance) -> Bool {
  unweighed = aboard.filter(stowed => stowed.container.weight_kg is none)
  is_about(failure, "balance", if balance is :unknown { unweighed } else { aboard })
}

spec fn count_before_balance(inspection: Inspection) -> Int {
  inspection.upsets.size + inspection.breaches.size
}

spec fn count_before_states(inspection: Inspection) -> Int {
  count_before_balance(inspection) + if inspection.balance is :in_range(_) { 0 } else { 1 }
}

spec fn is_about_state(failure: Failure, aboard: [Stowed], breach: StateBreach) -> Bool {
  match breach.fault {
    :overweight(_) => is_about(failure, "aircraft weight", aboard)
    :envelope(_) => is_about(failure, "envelope", aboard)
  }
}
