"""Writes logs, and runs the built program, $PROGRAM, on them. `logs` has each file's lines, by its name."""
import os
import subprocess


def write_logs(logs):
    for name, lines in logs.items():
        with open(name, "w") as file:
            file.write("\n".join(lines))


def run(arguments, timeout=50):
    command = [os.environ["PROGRAM"], *arguments]
    return subprocess.run(command, capture_output=True, text=True, timeout=timeout)


def align(logs, options=()):
    write_logs(logs)
    return run([*options, *logs])
