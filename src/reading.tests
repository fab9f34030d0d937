// What the four files may and may not hold.
import server/scenarios { CommandResult }
import ./command { Files, example, flight_example }

fn expect_mistake(files: Files, file: Str, ending: Str) {
  outcome = files.check()
  expect outcome.exit_code == 2 and outcome.stdout == ""
  expect outcome.stderr.starts_with("holdcheck: {file}:") and outcome.stderr.ends_with("{ending}\n")
}

test "a mistake in a file gets no verdict, and the message says where it is" with scenarios {
  (file, original, replacement, message) = each(
    ("containers", `"PARTS"`, `"MAIL"`, ":3: MAIL: appears twice"),
    ("containers", "1050", "0", ":2: MAIL.weight_kg: must be more than 0 and at most 1000000000"),
    ("containers", `, "classes": []`, "", ":2: MAIL.classes: is needed"),
    ("aircraft", "18.2", "20", ":4: cg_range_m: can't have `forward` behind `aft`"),
    ("table", `"5.1": 3`, `"5,1": 3`, ": class 5,1 is in an entry, but has no row"),
    ("table", ",\n" + `    "8":   {"8": 0}`, "", ": class 8 is in an entry, but has no row"),
    ("table", `"8": 1}`, `"8": 1, "8": 0}`, ":4: separation_m.5.1.8: appears twice"),
    ("plan", "aboard", "abroad", ":2: abroad: line 2: the name at column 3 isn't allowed here"),
    ("plan", `"11"`, `"1"`, ": step 0 (start): position 1 isn't in the aircraft file"),
    (
      "plan",
      "PAINT",
      "INK",
      ": step 2 (FRA, load INK at 41): container INK isn't in the containers file",
    ),
    ("plan", "PAINT", "MAIL", ": step 2 (FRA, load MAIL at 41): container MAIL is already aboard"),
    ("plan", `"PARTS"}`, `"PAINT"}`, ": step 6 (LIS, unload PAINT): container PAINT isn't aboard"),
  )
  expect example().edited(file, original, replacement).check()
    == CommandResult { exit_code: 2, stderr: "holdcheck: {file}{message}\n" }
}

test "an unload gives one container or a list of them, and a load gives one" with scenarios {
  paint = `"unload", "container": "PAINT"`
  (replacement, message) = each(
    (`"unload", "containers": []`, ".containers: needs one or more names"),
    (`"unload", "containers": null`, ".containers: is null"),
    (`"unload", "containers": ["PAINT", null]`, ".containers[1]: is null"),
    (`"unload", "container": null`, ".container: is null"),
    (`"unload", "container": null, "containers": ["PAINT"]`, ".container: is null"),
    (paint + `, "containers": null`, ".containers: is null"),
    (paint + `, "containers": ["PAINT"]`, ": can't have both `container` and `containers`"),
    (`"unload"`, ": needs `container` or `containers`"),
    (
      `"load", "containers": ["PAINT"], "position": "41"`,
      ".containers: line 10: containers isn't allowed here. Did you mean container?",
    ),
  )
  stderr = "holdcheck: plan:10: stops[1].steps[0]{message}\n"
  expect example().edited("plan", paint, replacement).check()
    == CommandResult { exit_code: 2, stderr }
}

test "no limit, size or step is made up when its field is left out" with scenarios {
  (file, original, field) = each(
    ("aircraft", `"weight_kg": 42000,`, "weight_kg"),
    ("aircraft", `"cg_m": 18.9,`, "cg_m"),
    ("aircraft", `"cg_range_m": {"forward": 18.2, "aft": 19.2},`, "cg_range_m"),
    ("aircraft", `"forward": 18.2,`, "cg_range_m.forward"),
    ("aircraft", `, "aft": 19.2`, "cg_range_m.aft"),
    ("aircraft", `"max_weight_kg": 1134,`, "positions.11.max_weight_kg"),
    ("aircraft", `"arm_m": 8.2,`, "positions.11.arm_m"),
    ("aircraft", `"y": {"from": -1.25, "to": 1.25},`, "positions.11.space_m.y"),
    ("aircraft", `, "z": {"from": 0, "to": 1.2}`, "positions.11.space_m.z"),
    ("aircraft", `"from": 0,`, "positions.11.space_m.z.from"),
    ("containers", `"size_m": {"length": 1.53, "width": 2.44, "height": 1.14},`, "MAIL.size_m"),
    ("containers", `"length": 1.53,`, "MAIL.size_m.length"),
    ("containers", `"width": 2.44,`, "MAIL.size_m.width"),
    ("containers", `, "height": 1.14`, "MAIL.size_m.height"),
    ("plan", `"action": "load",`, "stops[0].steps[0].action"),
    ("plan", `, "position": "42"`, "stops[0].steps[0].position"),
  )
  expect_mistake(example().edited(file, original, ""), file, " {field}: is needed")
}

test "a plan with no stops or no steps has to say so" with scenarios {
  (plan, field) = each((`{}`, "stops"), (`{"stops": [{"name": "FRA"}]}`, "stops[0].steps"))
  expect_mistake(example().having("plan", plan), "plan", " {field}: is needed")
}

test "no file can have a field that would be ignored" with scenarios {
  (file, original, replacement) = each(
    ("aircraft", `"arm_m"`, `"max_height_m": 1, "arm_m"`),
    ("table", `"separation_m"`, `"forbidden": [], "separation_m"`),
    ("containers", `"classes"`, `"subsidiary": ["3"], "classes"`),
    ("plan", `"unload",`, `"unload", "position": "11",`),
  )
  expect_mistake(example().edited(file, original, replacement), file, "isn't allowed here")
}

test "a number is read up to the end of its range, and refused a step past it" with scenarios {
  weights = "must be more than 0 and at most 1000000000"
  coordinates = "must be -100000 to 100000"
  sizes = "must be more than 0 and at most 200000"
  distances = "must be 0 to 200000"
  (file, field, original, last, past, message, exit_code) = each(
    ("aircraft", "weight_kg", "42000", "1000000000", "1000000000.001", weights, 0),
    ("containers", "weight_kg", "640", "0.001", "0", weights, 0),
    ("aircraft", "forward", "18.2", "-100000", "-100000.001", coordinates, 0),
    ("aircraft", "aft", "19.2", "100000", "100000.001", coordinates, 0),
    ("containers", "width", "2.44", "0.001", "0", sizes, 0),
    ("containers", "width", "2.44", "200000", "200000.001", sizes, 1),
    ("table", "5.1", "3", "0", "-0.001", distances, 0),
    ("table", "5.1", "3", "200000", "200000.001", distances, 1),
  )
  key = "\"{field}\": "
  expect example().edited(file, key + original, key + last).check().exit_code == exit_code
  expect_mistake(example().edited(file, key + original, key + past), file, "{field}: {message}")
}

test "no part of `flight` and no fuel is made up when its field is left out" with scenarios {
  (file, original, field) = each(
    ("aircraft", `"max_weight_kg": 8000,`, "flight.tanks.WING.max_weight_kg"),
    ("aircraft", `, "arm_m": 18.8`, "flight.tanks.WING.arm_m"),
    ("aircraft", `"max_zero_fuel_kg": 40000,`, "flight.max_zero_fuel_kg"),
    ("aircraft", `"max_takeoff_kg": 50000,`, "flight.max_takeoff_kg"),
    ("aircraft", `"max_landing_kg": 44000,`, "flight.max_landing_kg"),
    ("aircraft", `"weight_kg": 44000,`, "flight.envelope[1].weight_kg"),
    ("aircraft", `"forward": 18.7,`, "flight.envelope[2].forward"),
    ("aircraft", `, "aft": 19.3`, "flight.envelope[1].aft"),
    ("plan", `, "fuel_kg": {"WING": 8000, "CENTER": 2000}`, "stops[0].steps[3].fuel_kg"),
  )
  expect_mistake(flight_example().edited(file, original, ""), file, " {field}: is needed")
}

test "a mistake in `flight` or in a list of fuel gets no verdict" with scenarios {
  start = `{"WING": 1500, "CENTER": 0}`
  landing = `{"WING": 3200, "CENTER": 0}`
  (file, original, replacement, message) = each(
    ("aircraft", `"flight": {`, `"flight": null, "was": {`, "flight: is null"),
    ("aircraft", `"flight": {`, `"flight": {}, "was": {`, "flight.tanks: is needed"),
    ("aircraft", `"envelope"`, `"max_taxi_kg": 1, "envelope"`, "isn't allowed here"),
    (
      "aircraft",
      `"envelope"`,
      `"max_ramp_kg": 0, "envelope"`,
      "flight.max_ramp_kg: must be more than 0 and at most 1000000000",
    ),
    ("aircraft", "44000, \"forward", "36000, \"forward", "must be in strictly rising `weight_kg`"),
    ("aircraft", "44000, \"forward", "50001, \"forward", "must be in strictly rising `weight_kg`"),
    ("aircraft", "18.7", "19.101", "flight.envelope[2]: can't have `forward` behind `aft`"),
    (
      "aircraft",
      `"envelope": [`,
      `"envelope": [{"weight_kg": 1, "forward": 1, "aft": 1}], "was": [`,
      "flight.envelope: needs two or more points",
    ),
    ("plan", start, "null", "fuel_kg: is null"),
    ("plan", landing, "null", "stops[1].landing_fuel_kg: is null"),
    ("plan", "3200", "null", "stops[1].landing_fuel_kg.WING: is null"),
    ("plan", "3200", `3200, "WING": 0`, "stops[1].landing_fuel_kg.WING: appears twice"),
    ("plan", "8000", "-0.001", "stops[0].steps[3].fuel_kg.WING: must be 0 to 1000000000"),
    ("plan", `"fuel",`, `"takeoff",`, "stops[0].steps[3].action: must be load, unload or fuel"),
    (
      "plan",
      `"FRA",`,
      `"FRA", "landing_fuel_kg": {},`,
      "stops[0].landing_fuel_kg is given, but this is the first stop",
    ),
  )
  expect_mistake(flight_example().edited(file, original, replacement), file, message)
}

test "a number may be in quotes or have an exponent, but not both" with scenarios {
  expect example().edited("containers", "1050", each(`"1050"`, "1.05e3")).check()
    == example().check()
  expect_mistake(example().edited("containers", "1050", `"1.05e3"`), "containers", "isn't valid")
}
