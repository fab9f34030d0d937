// README.md's examples, the command line and the exit codes.
import server/scenarios { CommandResult, run_command, start_command }
import ./command { arguments, example, flight_example }

test "a safe plan exits with 0" with scenarios {
  stdout = """
    Step  Stop  Action             CG (m)  Result
       0        start              18.639  ok
       1  FRA   load PARTS at 42   18.862  ok
       2  FRA   load PAINT at 41   18.993  ok
       3  FRA   load BLEACH at 12  18.864  ok
       4  LIS   unload PAINT       18.733  ok
       5  LIS   unload BLEACH      18.862  ok
       6  LIS   unload PARTS       18.639  ok

    PASS: 7 stages checked, none failed

    """
  expect example().check() == CommandResult { stdout }
}

test "an unsafe plan exits with 1" with scenarios {
  stdout = """
    Step  Stop  Action             CG (m)  Result
       0        start              18.900  ok
       1  FRA   load PARTS at 42   19.122  ok
       2  FRA   load PAINT at 41   19.251  FAIL
       3  FRA   load MAIL at 11    18.993  ok
       4  FRA   load BLEACH at 31  19.046  FAIL

    step 2 (FRA, load PAINT at 41): balance: PARTS at 42, PAINT at 41: CG 19.251 m is behind the aft limit, 19.2 m
    step 4 (FRA, load BLEACH at 31): segregation: PAINT at 41, BLEACH at 31: classes 3 and 5.1 need 3 m between them, but are 1.6 m apart

    FAIL: 5 stages checked, 2 failed

    """
  expect example("unsafe-plan.json").check() == CommandResult { exit_code: 1, stdout }
}

test "a report that can't be written exits with 2, whatever its verdict" with scenarios {
  example(each("plan.json", "unsafe-plan.json")).on_machine(() => {
    process = start_command(arguments, has_piped_output: true)
    process.close_output()
    expect process.wait_for_exit(1s) == 2
    expect process.stderr() == "holdcheck: the report is incomplete: standard output: it's closed\n"
  })
}

test "a missing file or argument gets no verdict" with scenarios {
  example().on_machine(() => {
    expect run_command("aircraft table containers x")
      == CommandResult { exit_code: 2, stderr: "holdcheck: x: no such file or folder\n" }
    expect run_command("aircraft table containers").exit_code == 2
    expect run_command("--help").stdout.contains("usage: holdcheck")
  })
}

test "the example's trip with fuel passes" with scenarios {
  stdout = """
    Step  Stop  Action             Weight (kg)  CG (m)  Result
       0        start                    38550  18.698  ok
       1  FRA   load PARTS at 42         39650  18.945  ok
       2  FRA   load PAINT at 41         40471  19.088  ok
       3  FRA   load BLEACH at 12        41111  18.943  ok
       4  FRA   fuel to 10000 kg         49611  18.866  ok
       5  FRA   takeoff                  49611  18.866  ok
       6  LIS   landing                  42811  18.938  ok
       7  LIS   unload PAINT             41990  18.800  ok
       8  LIS   unload BLEACH            41350  18.939  ok
       9  LIS   fuel to 6500 kg          44650  18.929  ok
      10  LIS   takeoff                  44650  18.929  ok
      11  FNC   landing                  40550  18.942  ok
      12  FNC   unload PARTS             39450  18.700  ok

    PASS: 13 stages checked, none failed

    """
  expect flight_example().check() == CommandResult { stdout }
}

test "the example's list fails partway, beside a CG that's in range" with scenarios {
  stdout = """
    Step  Stop  Action               CG (m)  Result
       0        start                18.639  ok
       1  FRA   load PARTS at 42     18.862  ok
       2  FRA   load PAINT at 41     18.993  ok
       3  FRA   load BLEACH at 12    18.864  ok
       4  LIS   unload 3 containers  19.122  FAIL

    step 4 (LIS, unload 3 containers): balance: PARTS at 42, PAINT at 41: CG 19.251 m is behind the aft limit, 19.2 m, once BLEACH is off

    FAIL: 5 stages checked, 1 failed

    """
  expect example("list-plan.json").check() == CommandResult { exit_code: 1, stdout }
}

test "a plan for one departure passes, but says that its takeoff wasn't checked" with scenarios {
  stdout = """
    Step  Stop  Action             Weight (kg)  CG (m)  Result
       0        start                    37500  18.992  ok
       1  FRA   load PARTS at 42         38600  19.237  ok
       2  FRA   load PAINT at 41         39421  19.378  ok
       3  FRA   load BLEACH at 12        40061  19.225  ok
       4  FRA   fuel to 10000 kg         48561  19.097  ok

    Never aboard, so not checked: MAIL
    No takeoff checked after step 4: the plan has no stop to land at
    PASS: 5 stages checked, none failed

    """
  expect flight_example("departure-plan.json").check() == CommandResult { stdout }
}
