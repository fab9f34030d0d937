#!/usr/bin/env python3
# Runs the built program, $PROGRAM, on a hold several times the size of any real one. Every container
# has dangerous goods, and the hold is filled and emptied at each of three stops.
from holdcheck import run, span

COUNT = 300
STAGES = 3 * 2 * COUNT + 1


def check(separation, cg=450, plan=None, packages=1, timeout=None, is_listed=True):
    """Neighbors are 1 m apart, and any two containers need `separation` between them."""
    classes = [str(n) for n in range(1, 10)]
    positions = {
        f"P{i}": {
            "max_weight_kg": 1000,
            "arm_m": 3 * i + 1,
            "space_m": {"x": span(3 * i, 3 * i + 2), "y": span(0, 2), "z": span(0, 2)},
        }
        for i in range(COUNT)
    }
    size = {"length": 2, "width": 2, "height": 2}
    steps = [{"action": "load", "container": f"C{i}", "position": f"P{i}"} for i in range(COUNT)]
    steps += [{"action": "unload", "container": f"C{i}"} for i in range(COUNT)]
    stops = [{"name": name, "steps": steps} for name in ["FRA", "DXB", "SIN"]]
    files = {
        "aircraft": {
            "weight_kg": 5_000_000,
            "cg_m": cg,
            "cg_range_m": {"forward": 440, "aft": 460},
            "positions": positions,
        },
        "table": {"separation_m": {a: {b: separation for b in classes} for a in classes if is_listed}},
        "containers": {
            f"C{i}": {"weight_kg": 1000, "size_m": size, "classes": [classes[i % 9]] * packages}
            for i in range(COUNT)
        },
        "plan": plan or {"stops": stops},
    }
    return run(files, timeout)


safe = check(1)
assert (safe.returncode, safe.stderr) == (0, ""), safe.stderr
assert safe.stdout.endswith(f"PASS: {STAGES:,} stages checked, none failed\n"), safe.stdout[-200:]

# Now each pair of neighbors is too close, so only the 4 empty stages and the 6 with one container pass.
unsafe = check(1.001)
assert (unsafe.returncode, unsafe.stderr) == (1, ""), unsafe.stderr
assert unsafe.stdout.endswith(f"FAIL: {STAGES:,} stages checked, {STAGES - 10:,} failed\n")
assert unsafe.stdout.count(": segregation: ") == 3 * (COUNT - 1) ** 2

# With no class listed, each container has one line at each stage that it's aboard, and no pair has any.
unlisted = check(1, is_listed=False)
assert (unlisted.returncode, unlisted.stderr) == (1, ""), unlisted.stderr
assert unlisted.stdout.endswith(f"FAIL: {STAGES:,} stages checked, {STAGES - 4:,} failed\n")
assert unlisted.stdout.count(": unlisted class: ") == unlisted.stdout.count("\nstep ") == 3 * COUNT**2

# A hold that arrives full is checked too, and a balance failure names all that's in it.
full = {"aboard": [{"container": f"C{i}", "position": f"P{i}"} for i in range(COUNT)], "stops": []}
assert check(1, plan=full).returncode == 0

tipped = check(1, cg=470, plan=full)
names = ", ".join(f"C{i} at P{i}" for i in range(COUNT))
assert tipped.returncode == 1
assert [line for line in tipped.stdout.splitlines() if line.startswith("step ")] == [
    f"step 0 (start): balance: {names}: CG 468.84 m is behind the aft limit, 460 m"
]

# A class that's given for each of a container's packages costs no more to check than one. This takes
# a fraction of a second, and comparing every package with every other would take hours.
assert check(1, plan=full, packages=1000, timeout=30).stdout == check(1, plan=full).stdout

# One list empties the hold. From the nose back, it ends up balanced but tips the aircraft on the way.
def emptied(order):
    step = {"action": "unload", "containers": [f"C{i}" for i in order]}
    return {**full, "stops": [{"name": "LIS", "steps": [step]}]}


outside_in = [i for pair in range(COUNT // 2) for i in (pair, COUNT - 1 - pair)]
level = check(1, cg=455, plan=emptied(outside_in))
assert level.returncode == 0 and level.stdout.endswith("PASS: 2 stages checked, none failed\n")

nose_first = check(1, cg=455, plan=emptied(range(COUNT)))
assert nose_first.returncode == 1
assert f"LIS   unload {COUNT} containers  455.000  FAIL\n" in nose_first.stdout

# The CG is behind 460 m when the moments about that point add up to more than 0.
tipping = [
    f"C{off} is off"
    for off in range(COUNT)
    if 5_000_000 * (455 - 460) + sum(1000 * (3 * i + 1 - 460) for i in range(off + 1, COUNT)) > 0
]
lines = [line for line in nose_first.stdout.splitlines() if line.startswith("step ")]
assert tipping and [line.split(", once ")[1] for line in lines] == tipping
