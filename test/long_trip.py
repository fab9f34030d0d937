#!/usr/bin/env python3
# Runs the built program, $PROGRAM, on a trip with far more legs, tanks and points in its envelope
# than any real one.
from holdcheck import run

LEGS = 2000
TANKS = 100
POINTS = 2000


def check(tank_kg, fuel_kg, max_takeoff_kg):
    """The aircraft weighs 1,000 kg, takes off with `fuel_kg` in each tank, and lands empty."""
    full = {f"T{i}": fuel_kg for i in range(TANKS)}
    empty = {f"T{i}": 0 for i in range(TANKS)}
    stops = [{"name": "S0", "steps": []}]
    for leg in range(1, LEGS + 1):
        steps = [{"action": "fuel", "fuel_kg": full}]
        stops.append({"name": f"S{leg}", "landing_fuel_kg": empty, "steps": steps})

    envelope = [{"weight_kg": 1000 + 50 * i, "forward": 10, "aft": 10} for i in range(POINTS + 1)]
    files = {
        "aircraft": {
            "weight_kg": 1000,
            "cg_m": 10,
            "cg_range_m": {"forward": 10, "aft": 10},
            "positions": {},
            "flight": {
                "tanks": {name: {"max_weight_kg": tank_kg, "arm_m": 10} for name in full},
                "max_zero_fuel_kg": 1000,
                "max_takeoff_kg": max_takeoff_kg,
                "max_landing_kg": 1000,
                "envelope": envelope,
            },
        },
        "table": {"separation_m": {}},
        "containers": {},
        "plan": {"fuel_kg": full, "stops": stops},
    }
    return run(files)


# Every takeoff is at the envelope's last point, and every landing at its first.
safe = check(1000, 1000, 101_000)
assert (safe.returncode, safe.stderr) == (0, ""), safe.stderr
assert safe.stdout.endswith(
    f"\nNo takeoff checked after step {3 * LEGS}: the plan has no stop to land at\n"
    f"PASS: {3 * LEGS + 1:,} stages checked, none failed\n"
)

# The tanks together hold more than any one weight in a file may be, so only the landings pass.
heavy = check(10**9, 10**9, 10**9)
assert (heavy.returncode, heavy.stderr) == (1, ""), heavy.stderr
assert heavy.stdout.endswith(f"FAIL: {3 * LEGS + 1:,} stages checked, {2 * LEGS + 1:,} failed\n")
assert heavy.stdout.count("  fuel to 100000000000 kg") == LEGS
assert heavy.stdout.count("ramp weight 100000001000 kg is over the limit, 1000000000 kg\n") == LEGS + 1
assert heavy.stdout.count("takeoff weight 100000001000 kg is over the limit, 1000000000 kg\n") == LEGS
assert heavy.stdout.count("takeoff weight 100000001000 kg is outside the envelope\n") == LEGS
