"""Acts out large trials, and checks what the program prints against what really happened."""
import random
import re

from program import align

MS = 1_000_000  # True times are in millionths of a ms, since a drifting clock's ms isn't a true one.

STRETCH = re.compile(r"stretch=(\w+)#(\d+) lines=\S+ offset=\S+ min=(\S+) max=(\S+) uncertainty=\w+")
MERGED = re.compile(r"at=(-?\d+) uncertainty=(\w+) stretch=(\w+)#\d+ line=(\d+) \| (t=\d+ event=(\w+)(.*))")
UNPLACED = re.compile(r"stretch=(\w+)#\d+ line=(\d+) \| (.*)")


class Trial:
    """The first log's first clock is the reference. With a `ppm`, the program gets that as --drift,
    and each other clock gains or loses up to as much, at a rate that's drawn at its startup."""

    def __init__(self, names, ppm=None):
        self.rng = random.Random(1)
        self.ppm = ppm
        self.now = 0
        self.sent = 0
        self.logs = {name: [] for name in names}
        self.truths = {name: [] for name in names}  # the true time of each line
        self.clocks = {name: [] for name in names}  # for each startup, its true time and its ms's length
        for name in names:
            self.reboot(name, is_reference=name == names[0])

    def write(self, name, text):
        """Waits for the clock's next whole ms, and writes the line then. Returns its log and number."""
        start, length_of_ms = self.clocks[name][-1]
        time = -((start - self.now) // length_of_ms)
        self.now = start + time * length_of_ms
        self.logs[name].append(f"t={time} {text}")
        self.truths[name].append(self.now)
        return name, len(self.logs[name])

    def reboot(self, name, is_reference=False):
        drift = 0
        if self.ppm is None:
            self.now += MS
        elif not is_reference:
            drift = self.rng.randint(-self.ppm, self.ppm)
        self.clocks[name].append((self.now, MS + drift))
        self.write(name, "event=boot")

    def send(self, sender, receiver, delay_ms=None):
        """If no delay is given, one of under 20 ms is drawn. With drift, it has a fraction."""
        self.sent += 1
        self.write(sender, f"event=send id={self.sent}")
        if delay_ms is None:
            self.now += self.rng.randrange(0, 20 * MS, MS if self.ppm is None else 1)
        else:
            self.now += delay_ms * MS
        self.write(receiver, f"event=recv id={self.sent}")

    def check(self, zero=None):
        """`zero` is the log and the number of the line that time counts from."""
        options = [] if self.ppm is None else ["--drift", str(self.ppm)]
        name, number = zero or (next(iter(self.logs)), 1)
        if zero:
            options += ["--zero", f"{name}:{number}"]
        done = align(self.logs, options)
        assert done.returncode == 0, done.stderr

        table, rest = done.stdout.split("\n# Merged log\n")
        merged, _, unplaced = rest.partition("\n\n")
        table, merged, unplaced = rows_of(table), merged.splitlines(), rows_of(unplaced)
        assert len(merged) + len(unplaced) == sum(map(len, self.logs.values()))

        origin = self.truths[name][number - 1]
        if self.ppm is None:
            self.check_offsets(table, origin)
        self.check_merged(merged, origin)
        for row in unplaced:
            name, number, text = UNPLACED.fullmatch(row).groups()
            assert self.logs[name][int(number) - 1] == text, row

    def check_offsets(self, rows, origin):
        """Each placed stretch really started within its limits."""
        for row in rows:
            if row.endswith(" unplaced"):
                continue
            name, startup, low, high = STRETCH.fullmatch(row).groups()
            truth = self.clocks[name][int(startup) - 1][0] - origin
            assert low == "unbounded" or int(low) * MS <= truth, row
            assert high == "unbounded" or int(high) * MS >= truth, row

    def check_merged(self, rows, origin):
        """Each line is unchanged, in order, after any send, and within its uncertainty of the truth."""
        last_time, last_number, sent = -float("inf"), {}, set()
        for row in rows:
            at, uncertainty, name, number, text, event, identifier = MERGED.fullmatch(row).groups()
            at, number = int(at), int(number)
            assert self.logs[name][number - 1] == text, row
            assert at >= last_time and number > last_number.get(name, 0), row
            last_time, last_number[name] = at, number
            if event == "send":
                sent.add(identifier)
            assert event != "recv" or identifier in sent, row
            error = abs(self.truths[name][number - 1] - origin - at * MS)
            assert uncertainty == "unbounded" or error <= int(uncertainty) * MS, row


def rows_of(section):
    return [line for line in section.splitlines() if not line.startswith("#")]


def fleet(ppm=None):
    """A million lines from 200 robots, which reboot and talk to the base and to each other."""
    robots = [f"robot{number}" for number in range(200)]
    trial = Trial(["base", *robots], ppm)
    rng = trial.rng
    trial.send("base", robots[0], 1 if ppm is None else None)
    for _ in range(500_000):
        robot = rng.choice(robots)
        if rng.random() < 0.005:
            trial.reboot(robot)
        ends = [robot, "base" if rng.random() < 0.8 else rng.choice(robots)]
        rng.shuffle(ends)
        trial.send(*ends)
    return trial


def leapfrog(trial, turns, messages):
    """Robots a and b reboot in turn, so the only chain of messages passes through every stretch.

    `messages` gives the arguments of a turn's sends. Returns a line halfway, for time to count from.
    """
    for turn in range(turns):
        for message in messages(turn):
            trial.send(*message)
        if turn == turns // 2:
            halfway = trial.write("b", "event=bump")
        trial.reboot("ab"[turn % 2])
    return halfway
