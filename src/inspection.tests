import ./fuel { Fuel }
import ./samples { container_of, sample_aircraft, sample_table, stowed_at }

fn inspect_sample(aboard: [Stowed]) -> Inspection {
  inspect(sample_aircraft(), sample_table(), Stage { move: none, fuel: Fuel.empty(), aboard })
}

test "a safe load passes" {
  aboard = [
    stowed_at(16, container_of(1000, ["5.1"])),
    stowed_at(18, container_of(1000)),
    stowed_at(24, container_of(1000, ["3", "8"])),
  ]
  expect inspect_sample(aboard).passes()
}

test "bad balance fails a stage that has no other fault" {
  inspection = inspect_sample([stowed_at(each(2, 38), container_of(1000))])
  expect inspection.breaches == [] and not inspection.passes()
}

test "two containers can't take one position, or two that overlap" {
  a = stowed_at(20, container_of(1))
  b = stowed_at(each(20, 21.999), container_of(2))
  expect inspect_sample([a, b]).breaches == [:overlap(a, b)]
}

test "an unlisted class fails even when it's alone" {
  stowed = stowed_at(20, container_of(1, ["7"]))
  expect inspect_sample([stowed]).breaches == [:unlisted_class(stowed, "7")]
}

test "every breach is found, with the containers that it's about" {
  heavy = stowed_at(18, container_of(1001, ["8"]))
  bystander = stowed_at(20, container_of(1))
  mixed = stowed_at(22, container_of(1, ["3", "5.1"]))
  expect inspect_sample([heavy, bystander, mixed]).breaches is [
    :limit(first, :too_heavy(_)),
    :conflict_within(second, :too_close(_, _)),
    :conflict_between(a, b, :too_close(_, _)),
  ]
    and first == heavy
    and second == mixed
    and a == heavy
    and b == mixed
}
