#!/usr/bin/env python3
# Runs the built program, $PROGRAM, with real outputs that can't take its report.
import json
import os
import subprocess


def start(cg, **streams):
    """Loads and unloads a container until the report is far longer than a pipe holds."""
    span = {"from": 0, "to": 2}
    position = {"max_weight_kg": 1, "arm_m": 1, "space_m": {"x": span, "y": span, "z": span}}
    size = {"length": 1, "width": 1, "height": 1}
    steps = [
        {"action": "load", "container": "C", "position": "P"},
        {"action": "unload", "container": "C"},
    ]
    files = {
        "aircraft": {
            "weight_kg": 1000,
            "cg_m": cg,
            "cg_range_m": {"forward": 0, "aft": 2},
            "positions": {"P": position},
        },
        "table": {"separation_m": {}},
        "containers": {"C": {"weight_kg": 1, "size_m": size, "classes": []}},
        "plan": {"stops": [{"name": "FRA", "steps": steps * 20_000}]},
    }
    for name, contents in files.items():
        with open(name, "w") as file:
            json.dump(contents, file)

    return subprocess.Popen([os.environ["PROGRAM"], *files], stderr=subprocess.PIPE, **streams)


def expect_no_verdict(process):
    message = process.stderr.read()
    assert process.wait() == 2, (process.returncode, message)
    assert message.startswith(b"holdcheck: the report is incomplete: "), message


for cg, code in [(1, 0), (3, 1)]:
    assert start(cg, stdout=subprocess.DEVNULL).wait() == code

    # No byte can be written.
    with open(os.devnull) as read_only:
        expect_no_verdict(start(cg, stdout=read_only))

    # The reader leaves after the first line, as `| head -1` does.
    process = start(cg, stdout=subprocess.PIPE)
    assert process.stdout.readline().split()[0] == b"Step"
    process.stdout.close()
    expect_no_verdict(process)
