// holdcheck AIRCRAFT SEGREGATION CONTAINERS PLAN
//
// Reads the four files, and prints the report on the plan.
must only panic explicitly

import cli
import io
import json { Json }
import scan
import system
import ./aircraft { Aircraft }
import ./cargo { Container }
import ./plan { Plan }
import ./report
import ./segregation { Table }
import ./verdict { Inputs, judge }

const passed: u8 = 0
const failed: u8 = 1
const no_verdict: u8 = 2

// Checks a load plan for balance, position limits and segregation after every step. Exits with 0 if
// it passes, 1 if it fails, and 2 if it couldn't be checked.
data Options {
  aircraft: cli.File,     // the aircraft and the positions in its hold
  segregation: cli.File,  // the distances between classes of dangerous goods
  containers: cli.File,   // each container's weight, size and classes
  plan: cli.File,         // the steps at each stop
}

Options is cli.Cli {
  aircraft as "AIRCRAFT", segregation as "SEGREGATION", containers as "CONTAINERS", plan as "PLAN"
}

data NoVerdict { message: Text }

// Strict reading refuses a misspelled or repeated name, either of which could drop a hazard.
fn read_json<T: Json + Owned>(file: cli.File) -> T {
  text = io.read_text(file.path()) catch e { fail NoVerdict { message: "{e.unquoted()}" } }
  json.decode_strict<T>(text) catch e {
    line = if e.offset is some(offset) { ":{scan.position(text, offset).line}" } else { "" }
    field = if e.path.is_empty() { "" } else { "{e.path}: " }
    fail NoVerdict { message: "{file.text()}{line}: {field}{e.reason}" }
  }
}

fn read_table(file: cli.File) -> Table {
  table = read_json<Table>(file)
  if table.class_without_row() is some(class) {
    fail NoVerdict { message: "{file.text()}: class {class} is in an entry, but has no row" }
  }

  table
}

fn run(options: Options) -> u8 {
  inputs = Inputs {
    aircraft: read_json<Aircraft>(options.aircraft),
    table: read_table(options.segregation),
    containers: read_json<Map<Text, Container>>(options.containers),
    plan: read_json<Plan>(options.plan),
  }

  verdict = judge(inputs) catch impossible {
    fail NoVerdict { message: "{options.plan.text()}: {report.explain(impossible)}" }
  }

  io.write_stdout(report.write(inputs, verdict)) catch e {
    fail NoVerdict { message: "the report is incomplete: {e.unquoted()}" }
  }

  if verdict.passes() { passed } else { failed }
}

fn main() -> u8 {
  options = cli.read<Options>("holdcheck") catch e { return cli.report(e) }
  run(options) catch e {
    io.report(no_verdict, "holdcheck: {system.unquoted_line(e.message)}")
  }
}
