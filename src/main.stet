// holdcheck AIRCRAFT SEGREGATION CONTAINERS PLAN
//
// Reads the four files, and prints the report on the plan.
must only panic explicitly

import cli
import io
import json { Json }
import scan
import system
import ./aircraft { Aircraft }
import ./cargo { Container }
import ./plan { Plan }
import ./report
import ./segregation { Table, has_every_row }
import ./verdict { Inputs, judge }

const passed: u8 = 0
const failed: u8 = 1
const no_verdict: u8 = 2

// Checks a load plan for balance, position limits and segregation after every step. Exits with 0 if
// it passes, 1 if it fails, and 2 if it couldn't be checked.
data Options {
  aircraft: cli.File,     // the aircraft and the positions in its hold
  segregation: cli.File,  // the distances between classes of dangerous goods
  containers: cli.File,   // each container's weight, size and classes
  plan: cli.File,         // the steps at each stop
}

Options is cli.Cli {
  aircraft as "AIRCRAFT", segregation as "SEGREGATION", containers as "CONTAINERS", plan as "PLAN"
}

data NoVerdict { message: Text }

// Strict reading refuses a misspelled or repeated name, either of which could drop a hazard.
fn read_json<T: Json + Owned>(file: cli.File) -> T {
  claim fails == (io.read_text failed or json.decode_strict<T> failed)
  claim before io.read_text(path) { path == file.path() }
  claim before json.decode_strict<T>(source) {
    any io.read_text(_) returned text { source == text.bytes }
  }

  claim if succeeds {
    any json.decode_strict<T>(_) returned value { identical(value, result) }
  }

  text = io.read_text(file.path()) catch e { fail NoVerdict { message: "{e.unquoted()}" } }
  json.decode_strict<T>(text) catch e {
    line = if e.offset is some(offset) { ":{scan.position(text, offset).line}" } else { "" }
    field = if e.path.is_empty() { "" } else { "{e.path}: " }
    fail NoVerdict { message: "{file.text()}{line}: {field}{e.reason}" }
  }
}

fn read_table(file: cli.File) -> Table {
  claim succeeds == any read_json<Table>(_) returned table { has_every_row(table) }
  claim if succeeds {
    any read_json<Table>(from) returned table { from == file and identical(table, result) }
  }

  table = read_json<Table>(file)
  if table.class_without_row() is some(class) {
    fail NoVerdict { message: "{file.text()}: class {class} is in an entry, but has no row" }
  }

  table
}

fn read_inputs(options: Options) -> Inputs {
  claim fails == (read_json failed or read_table failed)

  // Each input is just what was read from its own file.
  claim if succeeds {
    aircraft = result.aircraft
    table = result.table
    containers = result.containers
    plan = result.plan
    read_json<Aircraft>(options.aircraft) returned aircraft
      and read_table(options.segregation) returned table
      and read_json<Map<Text, Container>>(options.containers) returned containers
      and read_json<Plan>(options.plan) returned plan
  }

  Inputs {
    aircraft: read_json<Aircraft>(options.aircraft),
    table: read_table(options.segregation),
    containers: read_json<Map<Text, Container>>(options.containers),
    plan: read_json<Plan>(options.plan),
  }
}

fn run(options: Options) -> u8 {
  claim fails == (read_inputs failed or judge failed or io.write_stdout failed)

  // No verdict without its report: a code is only given once the whole report has been printed, and
  // it's that report's verdict. The numbers are written out, so that this checks the constants too.
  claim if succeeds {
    any judge(inputs) returned verdict {
      io.printed() == report.write(inputs, verdict).bytes
        and result == if verdict.passes() { 0 } else { 1 }
    }
  }

  claim before judge(inputs) {
    any read_inputs(named) returned read { named == options and identical(read, inputs) }
  }

  inputs = read_inputs(options)
  verdict = judge(inputs) catch refusal {
    fail NoVerdict { message: "{options.plan.text()}: {refusal.message()}" }
  }

  io.write_stdout(report.write(inputs, verdict)) catch e {
    fail NoVerdict { message: "the report is incomplete: {e.unquoted()}" }
  }

  if verdict.passes() { passed } else { failed }
}

fn main() -> u8 {
  // A crash would refuse a safe plan too.
  claim never panics

  // Once the command line is understood, the code is run's, or 2 if that gave no verdict.
  claim cli.read<Options> failed or run returned result or (run failed and result == 2)
  claim before run(options) { cli.read<Options> returned options }

  options = cli.read<Options>("holdcheck") catch e { return cli.report(e) }
  run(options) catch e {
    io.report(no_verdict, "holdcheck: {system.unquoted_line(e.message)}")
  }
}
