// Runs the real main on a simulated machine. Every test of the whole command goes through `Files`:
// start from an example, change what the test is about, and call `check`.
import server/scenarios { CommandResult, run_command }
import ./main

const example_folder = embed "../example/"

pub const arguments = "aircraft table containers plan"

// The text of the four files, each under its name in `arguments`.
pub type Files { texts: Map<Text, Text> }

fn files_of(aircraft: Str, table: Str, containers: Str, plan: Str) -> Files {
  texts: Map<Text, Text> = Map.of_pairs([
    ("aircraft", aircraft),
    ("table", table),
    ("containers", containers),
    ("plan", plan),
  ])
  Files { texts }
}

fn example_file(wanted: Str) -> Text {
  for (name, contents) in example_folder {
    if name == wanted { return contents.utf8_lossy() }
  }

  panic("example/ has no such file")
}

// The files in example/, which are a safe plan unless another is named.
pub fn example(plan: Str = "plan.json", aircraft: Str = "aircraft.json") -> Files {
  table = example_file("segregation.json")
  files_of(example_file(aircraft), table, example_file("containers.json"), example_file(plan))
}

pub fn flight_example(plan: Str = "flight-plan.json") -> Files {
  example(plan, "flight-aircraft.json")
}

// The same files, with all of one's text replaced.
pub fn Files.having(self, file: Str, text: Str) -> Files {
  require @texts.has(file)

  var texts = @texts
  texts[file] = text
  Files { texts }
}

// The same files, with `original` replaced wherever one of them has it.
pub fn Files.edited(self, file: Str, original: Str, replacement: Str) -> Files {
  require @texts[file].contains(original)

  @having(file, @texts[file].replace(original, replacement))
}

// For a test that needs another command line, or to start the command itself.
pub fn Files.on_machine(self, scene: fn()) {
  var files = List<(Str, [u8])>()
  for name, text in @texts { files.push((name, text.bytes)) }

  scenarios.run(main.main, autostart: false, files: files, scene)
}

pub fn Files.check(self) -> CommandResult {
  var outcome: CommandResult? = none
  @on_machine(() => { outcome = run_command(arguments) })
  outcome else panic("the command was run")
}
