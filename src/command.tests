// Runs the real main on a simulated machine. Every test of the whole command goes through `Files`:
// start from an example, change what the test is about, and call `check`.
import server/scenarios { CommandResult, run_command }
import ./main

const example_folder = embed "../example/"

pub const arguments = "aircraft table containers plan"

// The text of the four files, each under its name in `arguments`.
pub type Files { texts: Map<Text, Text> }

fn files_of(aircraft: Str, table: Str, containers: Str, plan: Str) -> Files {
  texts: Map<Text, Text> = Map.of_pairs([
    ("aircraft", aircraft),
    ("table", table),
    ("containers", containers),
    ("plan", plan),
  ])
  Files { texts }
}

fn example_file(wanted: Str) -> Text {
  for (name, contents) in example_folder {
    if name == wanted { return contents.utf8_lossy() }
  }

  panic("example/ has no such file")
}

// The files in example/, which are a safe plan unless another is named.
pub fn example(plan: Str = "plan.json", aircraft: Str = "aircraft.json") -> Files {
  table = example_file("segregation.json")
  files_of(example_file(aircraft), table, example_file("containers.json"), example_file(plan))
}

pub fn flight_example(plan: Str = "flight-plan.json") -> Files {
  example(plan, "flight-aircraft.json")
}

// The same files, with all of one's text replaced.
pub fn Files.having(self, file: Str, text: Str) -> Files {
  require @texts.has(file)

  var texts = @texts
  texts[file] = text
  Files { texts }
}

// The same files, with `original` replaced wherever one of them has it.
pub fn Files.edited(self, file: Str, original: Str, replacement: Str) -> Files {
  require @texts[file].contains(original)

  @having(file, @texts[file].replace(original, replacement))
}

// For a test that needs another command line, or to start the command itself.
pub fn Files.on_machine(self, scene: fn()) {
  var files = List<(Str, [u8])>()
  for name, text in @texts { files.push((name, text.bytes)) }

  scenarios.run(main.main, autostart: false, files: files, scene)
}

pub fn Files.check(self) -> CommandResult {
  var outcome: CommandResult? = none
  @on_machine(() => { outcome = run_command(arguments) })
  outcome else panic("the command was run")
}

const freighter_hold = `
  "weight_kg": 40000, "cg_m": 19, "cg_range_m": {"forward": 18.4, "aft": 19.6},
  "positions": {
    "11": {"max_weight_kg": 3000, "arm_m": 10,
      "space_m": {"x": {"from": 9, "to": 11}, "y": {"from": -1, "to": 1}, "z": {"from": 0, "to": 2}}},
    "12": {"max_weight_kg": 3000, "arm_m": 12,
      "space_m": {"x": {"from": 11, "to": 13}, "y": {"from": -1, "to": 1}, "z": {"from": 0, "to": 2}}},
    "31": {"max_weight_kg": 3000, "arm_m": 26,
      "space_m": {"x": {"from": 25, "to": 27}, "y": {"from": -1, "to": 1}, "z": {"from": 0, "to": 2}}},
    "41": {"max_weight_kg": 3000, "arm_m": 30,
      "space_m": {"x": {"from": 29, "to": 31}, "y": {"from": -1, "to": 1}, "z": {"from": 0, "to": 2}}}
  }
  `

const freighter_flight = `
  "flight": {
    "tanks": {
      "WING": {"max_weight_kg": 8000, "arm_m": 19},
      "CENTER": {"max_weight_kg": 4000, "arm_m": 17.8}
    },
    "max_zero_fuel_kg": 44000, "max_takeoff_kg": 54000, "max_landing_kg": 48000,
    "envelope": [
      {"weight_kg": 40000, "forward": 18.6, "aft": 19.1},
      {"weight_kg": 48000, "forward": 18.6, "aft": 19.5},
      {"weight_kg": 54000, "forward": 18.9, "aft": 19.2}
    ]
  }
  `

pub fn json_object(members: [Text]) -> Text { "\{" + members.join(", ") + "}" }

// One member of a containers file. It fits any of the freighter's positions.
pub fn container_json(name: Str, weight: Str, classes: Str = "[]") -> Text {
  size = `"size_m": {"length": 1.5, "width": 2, "height": 1.6}`
  "\"{name}\": " + json_object(["\"weight_kg\": {weight}", size, "\"classes\": {classes}"])
}

// An aircraft of round numbers, for tests that have to meet several limits exactly.
pub fn freighter(containers: [Text], plan: Str, has_flight: Bool) -> Files {
  var aircraft: List<Text> = [freighter_hold]
  if has_flight { aircraft.push(freighter_flight) }

  table = `{"separation_m": {"3": {"3": 0, "5.1": 3}, "5.1": {"5.1": 0}}}`
  files_of(json_object(aircraft), table, json_object(containers), plan)
}

// From FRA to LIS, with the freighter exactly at its weight limits and on its envelope.
pub fn full_freighter(landing_fuel: Str = `{"WING": 4000, "CENTER": 0}`) -> Files {
  plan = `
    {"fuel_kg": {"WING": 0, "CENTER": 0}, "stops": [
      {"name": "FRA", "steps": [
        {"action": "load", "container": "MAIL", "position": "11"},
        {"action": "load", "container": "PARTS", "position": "41"},
        {"action": "fuel", "fuel_kg": {"WING": 8000, "CENTER": 2000}}
      ]},
      {"name": "LIS", "landing_fuel_kg": LANDING, "steps": [
        {"action": "unload", "container": "MAIL"},
        {"action": "unload", "container": "PARTS"}
      ]}
    ]}
    `
  containers = [container_json("MAIL", "1540"), container_json("PARTS", "2460")]
  freighter(containers, plan.replace("LANDING", landing_fuel), has_flight: true)
}

pub fn Files.with_ramp_limit(self, value: Str) -> Files {
  @edited("aircraft", `"envelope"`, "\"max_ramp_kg\": {value}, \"envelope\"")
}
