import server/scenarios { CommandResult }
import ./command { example }
import ./samples { container_of, sample_table, stowed_at }

// The conflicts of two containers with this much clear space between them.
fn conflicts_at(gap: Distance, firsts: [Text], seconds: [Text]) -> List<Conflict> {
  a = stowed_at(0, container_of(1, firsts))
  b = stowed_at(2 + gap, container_of(1, seconds))
  sample_table().conflicts_between(a, b)
}

fn conflicts_inside(classes: [Text]) -> List<Conflict> {
  sample_table().conflicts_within(stowed_at(0, container_of(1, classes)))
}

fn too_close(first: Text, second: Text, required: Distance, gap: Meters) -> Conflict {
  :too_close(Separation { classes: ClassPair { first, second }, required }, gap)
}

test "exactly the required distance is enough, whichever row gives it" {
  expect conflicts_at(6, ["5.1"], ["8"]) == []
  expect conflicts_at(5.999, ["5.1"], ["8"]) == [too_close("5.1", "8", 6, 5.999)]
  expect conflicts_at(5.999, ["8"], ["5.1"]) == [too_close("8", "5.1", 6, 5.999)]
}

test "where two rows disagree, the stricter one holds" {
  expect conflicts_at(1.5, ["3"], ["5.1"]) == [too_close("3", "5.1", 2, 1.5)]
  expect conflicts_at(1.5, ["5.1"], ["3"]) == [too_close("5.1", "3", 2, 1.5)]
}

test "a container with several classes meets the strictest separation" {
  classes: List<Text> = if each(true, false) { ["3", "8"] } else { ["8", "3"] }
  expect conflicts_at(each(1, 3), classes, ["5.1"])
    is [:too_close(Separation { required: 6, .. }, _)]
  expect conflicts_at(6, classes, ["5.1"]) == []
}

test "a class may have to keep away from itself, but only in another container" {
  expect conflicts_at(3, ["9"], ["9"]) == [too_close("9", "9", 4, 3)]
  expect conflicts_inside(["9", "9"]) == []
}

test "ordinary cargo may touch anything" { expect conflicts_at(0, [], ["5.1", "9"]) == [] }

test "a pair with no entry is safe at no distance, and doesn't hide another conflict" {
  missing = Conflict.no_entry(ClassPair { first: "8", second: "9" })
  expect conflicts_at(1000, ["8"], ["9"]) == [missing]
  expect conflicts_at(1, ["8"], ["9", "5.1"]) == [missing, too_close("8", "5.1", 6, 1)]
}

test "classes share a container only if they need no distance" {
  expect conflicts_inside(["8", "3"]) == []
  expect conflicts_inside(["5.1", "3"]) == [too_close("3", "5.1", 2, 0)]
  expect conflicts_inside(["9", "8"]) == [:no_entry(ClassPair { first: "8", second: "9" })]
}

test "an unlisted class is in no conflict, and hides none between listed classes" {
  missing = Conflict.no_entry(ClassPair { first: "8", second: "9" })
  expect conflicts_at(0, ["7"], ["7", "3", "2"]) == []
  expect conflicts_at(1, ["7", "8"], ["9", "7", "5.1"]) == [missing, too_close("8", "5.1", 6, 1)]
  expect conflicts_inside(["2", "3", "7"]) == []
  expect conflicts_inside(["7", "9", "8", "5.1"]) == [missing, too_close("5.1", "8", 6, 0)]
}

test "a class is listed only under its exact name" {
  expect sample_table().unlisted(["3", "5", "5.1", "3 ", ""]) == ["5", "3 ", ""]
}

test "a class that's given for each package counts once" with scenarios {
  once = example().edited("containers", `["5.1"]`, `["7", "5.1"]`).check()
  expect once.exit_code == 1
  expect example().edited("containers", `["5.1"]`, `["7", "5.1", "7", "5.1"]`).check() == once
}

test "an unlisted class has just its own line, and hides no other failure" with scenarios {
  plan = `
    {"aboard": [
      {"container": "MAIL", "position": "11"}, {"container": "PAINT", "position": "41"},
      {"container": "BLEACH", "position": "31"}
    ], "stops": [{"name": "FRA", "steps": []}]}
    `
  stdout = """
    Step  Stop  Action  CG (m)  Result
       0        start   18.835  FAIL

    step 0 (start): unlisted class: MAIL at 11: class 9 isn't in the segregation table
    step 0 (start): unlisted class: PAINT at 41: class 9 isn't in the segregation table
    step 0 (start): segregation: PAINT at 41, BLEACH at 31: the table has no entry for classes 8 and 5.1
    step 0 (start): segregation: PAINT at 41, BLEACH at 31: classes 3 and 5.1 need 3 m between them, but are 1.6 m apart

    Never aboard, so not checked: PARTS
    FAIL: 1 stage checked, 1 failed

    """
  files = example()
    .edited("table", `, "8": 1`, "")
    .edited("containers", `[]},` + "\n  \"PARTS\"", `["9"]},` + "\n  \"PARTS\"")
    .edited("containers", `["8", "3"]`, `["8", "3", "9"]`)
    .having("plan", plan)
  expect files.check() == CommandResult { exit_code: 1, stdout }
}

test "the distance between two decks is a straight line, held to the stricter row" with scenarios {
  plan = `
    {"aboard": [{"container": "MAIL", "position": "11"}, {"container": "PAINT", "position": "41"}],
     "stops": [{"name": "FRA", "steps": [{"action": "load", "container": "BLEACH", "position": "31"}]}]}
    `
  stdout = """
    Step  Stop  Action             CG (m)  Result
       0        start              18.777  ok
       1  FRA   load BLEACH at 31  18.835  FAIL

    step 1 (FRA, load BLEACH at 31): segregation: BLEACH at 31: classes 5.1 and 6.1 need 1 m between them, but share a container
    step 1 (FRA, load BLEACH at 31): segregation: PAINT at 41, BLEACH at 31: classes 3 and 5.1 need 3.5 m between them, but are 3.138 m apart

    Never aboard, so not checked: PARTS
    FAIL: 2 stages checked, 1 failed

    """
  z_of_31 = `"to": 23.6}, "y": {"from": -1.25, "to": 1.25}, "z": `
  files = example()
    .edited("aircraft", z_of_31 + `{"from": 0, "to": 1.2}`, z_of_31 + `{"from": 3.9, "to": 5.1}`)
    .edited("table", `"8": 1}`, `"8": 1, "3": 3.5}`)
    .edited("containers", `["5.1"]`, `["5.1", "6.1", "5.1"]`)
    .having("plan", plan)
  expect files.check() == CommandResult { exit_code: 1, stdout }
}
