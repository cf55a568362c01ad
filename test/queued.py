#!/usr/bin/env python3
"""Checks that --zero adds little to the time of the built program, $PROGRAM, on queued messages."""
import os
import subprocess


def align(logs, options):
    """Returns the output, and the seconds of CPU time, which a busy machine changes least."""
    start = os.times().children_user
    command = [os.environ["PROGRAM"], "--drift", "50", *options, *logs]
    done = subprocess.run(command, capture_output=True, timeout=30)
    assert done.returncode == 0, done.stderr
    return done.stdout, os.times().children_user - start


def check(logs, zeros):
    for name, lines in logs.items():
        with open(name, "w") as file:
            file.write("\n".join(lines))
    _, usual = align(logs, [])
    for name, number in zeros:
        output, seconds = align(logs, ["--zero", f"{name}:{number}"])
        assert f"\nat=0 uncertainty=0 stretch={name}#1 line={number} ".encode() in output
        assert seconds < 2 * usual + 1, f"{seconds:.1f} s from {name}:{number}, and {usual:.1f} s without"


def sends(count):
    return [f"t={20 * n} event=send id=m{n}" for n in range(1, count + 1)]


def receipts(count):
    """They all arrive after the last was sent."""
    return [f"t={20 * count + 5000 + n} event=recv id=m{n}" for n in range(1, count + 1)]


check({"base": receipts(500_000), "amy": sends(500_000)}, [("amy", 100)])
