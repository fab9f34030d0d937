import ./fuel { fill }
import ./samples { container_of, fuel_of, sample_aircraft, sample_tanks, stowed_at }
import ./units { Weight }

fn balance_with(loads: [(Coordinate, Weight?)]) -> Balance {
  aboard = loads.map(((arm, weight)) => stowed_at(arm, container_of(weight)))
  balance_of(sample_aircraft(), Fuel.empty(), aboard)
}

test "an empty aircraft balances at its own center of gravity" {
  expect balance_with([]) == :in_range(20)
}

test "the center of gravity is the weighted average location" {
  expect balance_with([(10, 400), (36, 600)]) == :in_range(20.56)
  expect balance_with([(22, 500)]) == :in_range(20.105)
}

test "fuel counts as cargo does" {
  fuel = fill(sample_tanks(), fuel_of(100, 500))
  expect balance_of(sample_aircraft(), fuel, [stowed_at(10, container_of(400))]) == :in_range(20.1)
}

test "both limits are allowed" {
  expect balance_with([(30, 1000)]) == :in_range(21)
  expect balance_with([(10, 1000)]) == :in_range(19)
}

test "a gram past a limit is out of range, and doesn't read as the limit" {
  expect balance_with([(30, 1000.001)]) == :tail_heavy(21.001)
  expect balance_with([(10, 1000.001)]) == :nose_heavy(18.999)
}

test "cargo may lie ahead of the datum" { expect balance_with([(-200, 1000)]) == :nose_heavy(-2) }

test "one missing weight makes the balance unknown" {
  expect balance_with([(10, 400), (20, none), (36, 600)]) == :unknown
}

test "the largest weights and arms don't overflow" {
  expect balance_with(List.filled(100, (99_999, 1_000_000_000))) == :tail_heavy(99_998.992)
}
