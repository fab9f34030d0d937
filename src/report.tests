// The table, and the words of the failures that any plan may have.
import ./cargo { Container, Dimensions }
import ./samples {
  container_of, flight_inputs, fuel_of, fuel_to, load, report_on, sample_inputs, unload,
}

// The failures of the last step, when containers A, B and so on are loaded in turn.
fn last_failures(loads: [(Text, Container)]) -> List<Text> {
  labels: List<Text> = ["A", "B", "C"]
  containers = List.filled_by(loads.size, i => (labels[i], loads[i].1))
  steps = List.filled_by(loads.size, i => load(labels[i], loads[i].0))
  label = "step {loads.size} (FRA, load {labels[loads.size - 1]} at {loads[loads.size - 1].0}): "
  report = report_on(sample_inputs(containers, steps))
  report.lines().filter_map(text => text.strip_prefix(label).map(rest => "{rest}"))
}

test "a safe plan's report lists its stages, and the containers that it leaves out" {
  containers: List<(Text, Container)> = [("A", container_of(1000)), ("SPARE", container_of(none))]
  expect report_on(sample_inputs(containers, [load("A", "P24"), unload("A")])) == """
    Step  Stop  Action         CG (m)  Result
       0        start          20.000  ok
       1  FRA   load A at P24  20.400  ok
       2  FRA   unload A       20.000  ok

    Never aboard, so not checked: SPARE
    PASS: 3 stages checked, none failed

    """
}

test "an empty aircraft that's out of balance is reported at the start" {
  var inputs = sample_inputs([], [])
  inputs.aircraft.cg_m = 18
  expect report_on(inputs) == """
    Step  Stop  Action  CG (m)  Result
       0        start   18.000  FAIL

    step 0 (start): balance: no containers aboard: CG 18 m is ahead of the forward limit, 19 m

    FAIL: 1 stage checked, 1 failed

    """
}

test "a balance failure names everything aboard" {
  expect last_failures([("P20", container_of(1000)), ("P38", container_of(1000))])
    == ["balance: A at P20, B at P38: CG 21.637 m is behind the aft limit, 21 m"]
}

test "a missing weight fails its position and the balance" {
  expect last_failures([("P18", container_of(none)), ("P20", container_of(1))]) == [
    "missing weight: A at P18: the containers file gives no weight",
    "balance: A at P18: the CG can't be found without every weight",
  ]
}

test "a position's limits are given beside what breaks them" {
  size_m = Dimensions { length: 2, width: 1.25, height: 1.6 }
  expect last_failures([("P20", Container { ..container_of(1200.5), size_m })]) == [
    "weight limit: A at P20: 1200.5 kg is over the position's 1000 kg",
    "size limit: A at P20: 2 x 1.25 x 1.6 m doesn't fit the position's 2 x 1.5 x 1 m",
  ]
}

test "an overlap names both containers" {
  expect last_failures([("P20", container_of(1)), ("P20", container_of(1))])
    == ["overlap: A at P20, B at P20: they take the same space"]
}

test "a segregation failure names the classes and the distances" {
  expect last_failures([("P18", container_of(1, ["3", "8"])), ("P22", container_of(1, ["5.1"]))])
    == [
      "segregation: A at P18, B at P22: classes 8 and 5.1 need 6 m between them, but are 2 m apart",
    ]
  expect last_failures([("P18", container_of(1, ["3", "5.1"]))])
    == ["segregation: A at P18: classes 3 and 5.1 need 2 m between them, but share a container"]
}

test "an unlisted class is named once, whatever it travels with" {
  expect last_failures([("P2", container_of(1, ["7"])), ("P38", container_of(1, ["3"]))])
    == ["unlisted class: A at P2: class 7 isn't in the segregation table"]
}

test "a name can't forge a line of the report" {
  name = "A\nPASS"
  report = report_on(
    sample_inputs([(name, container_of(none)), (name + "!", container_of(1))], [load(name, "P20")])
  )
  expect not report.contains("\nPASS")
}

test "with `flight`, the table has the whole aircraft's weight, rounded up" {
  containers: List<(Text, Container)> = [("A", container_of(0.001)), ("B", container_of(none))]
  steps = [load("A", "P20"), fuel_to(fuel_of(999.999, 0)), load("B", "P22")]
  expect report_on(flight_inputs(containers, steps)).starts_with("""
    Step  Stop  Action              Weight (kg)   CG (m)  Result
       0        start                      9000   20.000  ok
       1  FRA   load A at P20              9001   20.000  ok
       2  FRA   fuel to 999.999 kg        10000   20.000  ok
       3  FRA   load B at P22           unknown  unknown  FAIL

    """)
}
