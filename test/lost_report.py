#!/usr/bin/env python3
# Runs the built program, $PROGRAM, with real outputs that can't take its report.
import os
import subprocess

from holdcheck import span, start


def long_plan(cg):
    """Loads and unloads a container until the report is far longer than a pipe holds."""
    space = {"x": span(0, 2), "y": span(0, 2), "z": span(0, 2)}
    position = {"max_weight_kg": 1, "arm_m": 1, "space_m": space}
    size = {"length": 1, "width": 1, "height": 1}
    steps = [
        {"action": "load", "container": "C", "position": "P"},
        {"action": "unload", "container": "C"},
    ]
    return {
        "aircraft": {
            "weight_kg": 1000,
            "cg_m": cg,
            "cg_range_m": {"forward": 0, "aft": 2},
            "positions": {"P": position},
        },
        "table": {"separation_m": {}},
        "containers": {"C": {"weight_kg": 1, "size_m": size, "classes": []}},
        "plan": {"stops": [{"name": "FRA", "steps": steps * 20_000}]},
    }


def expect_no_verdict(process):
    message = process.stderr.read()
    assert process.wait() == 2, (process.returncode, message)
    assert message.startswith(b"holdcheck: the report is incomplete: "), message


for cg, code in [(1, 0), (3, 1)]:
    files = long_plan(cg)
    assert start(files, stdout=subprocess.DEVNULL).wait() == code

    # No byte can be written.
    with open(os.devnull) as read_only:
        expect_no_verdict(start(files, stdout=read_only))

    # The reader leaves after the first line, as `| head -1` does.
    process = start(files, stdout=subprocess.PIPE)
    assert process.stdout.readline().split()[0] == b"Step"
    process.stdout.close()
    expect_no_verdict(process)
