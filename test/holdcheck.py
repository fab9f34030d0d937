# What the scripts here share: writing the four files, and running the built program, $PROGRAM.
import json
import os
import subprocess


def span(start, end):
    return {"from": start, "to": end}


def write_files(files):
    """Writes the four files in the current folder, and returns the command that checks them."""
    names = ["aircraft", "table", "containers", "plan"]
    for name in names:
        with open(name, "w") as file:
            json.dump(files[name], file)

    return [os.environ["PROGRAM"], *names]


def run(files, timeout=None):
    """Runs the program to its end, and keeps what it printed."""
    return subprocess.run(write_files(files), capture_output=True, text=True, timeout=timeout)


def start(files, stdout):
    """Starts the program with this as its standard output, and its messages in a pipe."""
    return subprocess.Popen(write_files(files), stdout=stdout, stderr=subprocess.PIPE)
