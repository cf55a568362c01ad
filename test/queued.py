#!/usr/bin/env python3
"""Checks that --zero adds little to the time of the built program, $PROGRAM, on queued messages."""
import os
import random

from program import run, write_logs


def timed(logs, options):
    """Returns the output, and the seconds of CPU time, which a busy machine changes least."""
    start = os.times().children_user
    done = run(["--drift", "50", *options, *logs], timeout=30)
    assert done.returncode == 0, done.stderr
    return done.stdout, os.times().children_user - start


def check(logs, zeros):
    write_logs(logs)
    _, usual = timed(logs, [])
    for name, number in zeros:
        output, seconds = timed(logs, ["--zero", f"{name}:{number}"])
        assert f"\nat=0 uncertainty=0 stretch={name}#1 line={number} " in output
        assert seconds < 2 * usual + 1, f"{seconds:.1f} s from {name}:{number}, and {usual:.1f} s without"


def sends(count):
    return [f"t={20 * n} event=send id=m{n}" for n in range(1, count + 1)]


def receipts(count):
    """They all arrive after the last was sent."""
    return [f"t={20 * count + 5000 + n} event=recv id=m{n}" for n in range(1, count + 1)]


def queues(count):
    """Either end may be the reference, or neither. They may have talked before, or talk afterward."""
    amy, base, end = sends(count), receipts(count), 30 * count
    greeting = ["t=1 event=recv id=hi", "t=2 event=send id=hello"]
    greeter = ["t=100 event=send id=hi", "t=110 event=recv id=hello"]
    yield {"base": base, "amy": amy}
    yield {"amy": amy, "base": base}
    yield {"base": greeter + base, "amy": greeting + amy}
    yield {"amy": greeting + amy, "base": greeter + base}
    yield {"base": base + [f"t={end} event=send id=bye"], "amy": amy + [f"t={end} event=recv id=bye"]}
    yield {"dock": greeter, "base": ["t=105 event=recv id=hi"] + base, "amy": greeting + amy}


def scattered(count):
    """The queue is delivered in any order, to any of nine robots, which talk to each other."""
    rng = random.Random(1)
    names = ["base", *(f"robot{number}" for number in range(8))]
    events = {name: [] for name in names}
    for n in range(1, count + 1):
        events[rng.choice(names)].append((rng.randrange(21 * count, 22 * count), f"recv id=m{n}"))
        (sender, receiver), time = rng.sample(names, 2), rng.randrange(22 * count)
        events[sender].append((time, f"send id=c{n}"))
        events[receiver].append((time + 1 + rng.randrange(20), f"recv id=c{n}"))
    logs = {name: [f"t={time} event={text}" for time, text in sorted(events[name])] for name in names}
    return {**logs, "amy": sends(count)}


check(scattered(100_000), [("amy", 1), ("amy", 50_000), ("base", 1)])
for logs in queues(150_000):
    check(logs, [(name, number) for name in ("amy", "base") for number in (1, 75_000, 150_000)])
check({"base": receipts(500_000), "amy": sends(500_000)}, [("amy", 100)])
