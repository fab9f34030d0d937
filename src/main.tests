// These tests run the real main on a simulated machine.
import server/scenarios { CommandResult, read_file, run_command, start_command, write_file }

const aircraft_json: [u8] = embed "../example/aircraft.json"
const segregation_json: [u8] = embed "../example/segregation.json"
const containers_json: [u8] = embed "../example/containers.json"
const plan_json: [u8] = embed "../example/plan.json"
const unsafe_plan_json: [u8] = embed "../example/unsafe-plan.json"

fn with_example(scene: fn()) {
  files: List<(Str, [u8])> = [
    ("aircraft", aircraft_json),
    ("table", segregation_json),
    ("containers", containers_json),
    ("plan", plan_json),
    ("unsafe", unsafe_plan_json),
  ]
  scenarios.run(main, autostart: false, files: files, scene)
}

test "a safe plan exits with 0" with scenarios {
  stdout = """
    Step  Stop  Action             CG (m)  Result
       0        start              18.639  ok
       1  FRA   load PARTS at 42   18.862  ok
       2  FRA   load PAINT at 41   18.993  ok
       3  FRA   load BLEACH at 12  18.864  ok
       4  LIS   unload PAINT       18.733  ok
       5  LIS   unload BLEACH      18.862  ok
       6  LIS   unload PARTS       18.639  ok

    PASS: 7 stages checked, none failed

    """
  with_example(() => {
    expect run_command("aircraft table containers plan") == CommandResult { stdout }
  })
}

test "an unsafe plan exits with 1" with scenarios {
  stdout = """
    Step  Stop  Action             CG (m)  Result
       0        start              18.900  ok
       1  FRA   load PARTS at 42   19.122  ok
       2  FRA   load PAINT at 41   19.251  FAIL
       3  FRA   load MAIL at 11    18.993  ok
       4  FRA   load BLEACH at 31  19.046  FAIL

    step 2 (FRA, load PAINT at 41): balance: PARTS at 42, PAINT at 41: CG 19.251 m is behind the aft limit, 19.2 m
    step 4 (FRA, load BLEACH at 31): segregation: PAINT at 41, BLEACH at 31: classes 3 and 5.1 need 3 m between them, but are 1.6 m apart

    FAIL: 5 stages checked, 2 failed

    """
  with_example(() => {
    expect run_command("aircraft table containers unsafe") == CommandResult { exit_code: 1, stdout }
  })
}

test "a report that can't be written exits with 2, whatever its verdict" with scenarios {
  plan = each("plan", "unsafe")
  with_example(() => {
    command = start_command("aircraft table containers {plan}", has_piped_output: true)
    command.close_output()
    expect command.wait_for_exit(1s) == 2
    expect command.stderr() == "holdcheck: the report is incomplete: standard output: it's closed\n"
  })
}

// Runs the safe plan after one edit to one of its files.
fn run_edited(file: Str, original: Str, replacement: Str) -> CommandResult {
  text = read_file(file) else panic("the example has that file")
  write_file(file, text.replace(original, replacement))
  run_command("aircraft table containers plan")
}

test "a missing weight or an unlisted class turns a safe plan into a failure" with scenarios {
  (original, replacement, failure) = each(
    (`"weight_kg": 1050, `, "", "step 0 (start): missing weight: MAIL at 11"),
    (`"5.1"`, `"5.2"`, "step 3 (FRA, load BLEACH at 12): unlisted class: BLEACH at 12"),
  )
  with_example(() => {
    outcome = run_edited("containers", original, replacement)
    expect outcome.exit_code == 1 and outcome.stdout.contains(failure)
  })
}

test "a mistake in a file gets no verdict, and the message says where it is" with scenarios {
  (file, original, replacement, message) = each(
    ("containers", `"PARTS"`, `"MAIL"`, ":3: MAIL: appears twice"),
    ("containers", "1050", "0", ":2: MAIL.weight_kg: must be more than 0 and at most 1000000000"),
    ("containers", `, "classes": []`, "", ":2: MAIL.classes: is needed"),
    ("aircraft", "18.2", "20", ":4: cg_range_m: can't have `forward` behind `aft`"),
    ("table", `"5.1": 3`, `"5,1": 3`, ": class 5,1 is in an entry, but has no row"),
    ("table", `"8": 1}`, `"8": 1, "8": 0}`, ":4: separation_m.5.1.8: appears twice"),
    ("plan", "aboard", "abroad", ":2: abroad: line 2: the name at column 3 isn't allowed here"),
    ("plan", `"11"`, `"1"`, ": step 0 (start): position 1 isn't in the aircraft file"),
    (
      "plan",
      "PAINT",
      "INK",
      ": step 2 (FRA, load INK at 41): container INK isn't in the containers file",
    ),
    ("plan", "PAINT", "MAIL", ": step 2 (FRA, load MAIL at 41): container MAIL is already aboard"),
    ("plan", `"PARTS"}`, `"PAINT"}`, ": step 6 (LIS, unload PAINT): container PAINT isn't aboard"),
  )
  with_example(() => {
    expect run_edited(file, original, replacement)
      == CommandResult { exit_code: 2, stderr: "holdcheck: {file}{message}\n" }
  })
}

test "a missing file or argument gets no verdict" with scenarios {
  with_example(() => {
    expect run_command("aircraft table containers x")
      == CommandResult { exit_code: 2, stderr: "holdcheck: x: no such file or folder\n" }
    expect run_command("aircraft table containers").exit_code == 2
    expect run_command("--help").stdout.contains("usage: holdcheck")
  })
}
