# clock-align

Merges the logs of robots and their base station, which all count milliseconds from different
startups. Nothing arrives before it's sent, so each message bounds the offset between two clocks.
It prints one merged log with the uncertainty of each stretch, or the messages that contradict each
other.

    stet build
    cd examples
    ../tmp/main base.log amy.log bob.log

`stet release -o out/clock-align` builds a copy to ship.

## The logs
Give one file for each robot or base station, with the base station's first.

    t=20020 event=recv id=job1 note="any other keys"

- `t` is whole milliseconds since startup. Every line needs one, but for blanks and `#` comments.
- `event=send` and `event=recv` are matched by `id`. Several robots may receive one message. Each
  message needs an `id` of its own for the whole trial.
- A value may be in double quotes. Within them, a backslash escapes the next byte, so write `\"` for a
  quote and `\\` for a backslash, as in `dir="C:\\maps\\"`.
- A line with `event=boot`, or whose `t` steps back by more than a hundredth of the `t` above, is
  the first after a reboot. The lines between reboots are a *stretch*, and `amy.log#3` is the third
  in amy.log. A reboot with neither sign is missed.
- A log with nothing but blanks and comments gets a warning that it has no lines.

## What the logs can't settle
Each of these gets one simple rule, which has a limit.

**A line out of order** stops the run, and is named. That's one that isn't `event=boot`, and whose
`t` steps back by at most a hundredth of the `t` above. After 10000, 9900 is out of order and 9899
is a reboot. *The limit:* a line that's further out of order still passes for a reboot, with no
warning, as does any step back in a startup's first 100 ms. And a real reboot that steps back so
little is refused, until it's marked with `event=boot`.

**An `event=boot` line that may be two lines joined** stops the run, and is named. A power cut can
leave one, as in `t=20900 battery=lot=0 event=boot`. It's refused if its log's next line, apart from
blanks and comments, isn't `event=boot` and steps back by more than a hundredth. Put the line break
back, or if the robot really rebooted again, mark that with `event=boot`. *The limit:* a joined line
that can be read is believed, with no warning, if it has no `event=boot`, if it's the log's last, or
if the next line is `event=boot` or doesn't step back.

**Every `event=boot` line starts a stretch,** so write it first in each startup. *The limit:* lines
written before it in the same startup pass for an earlier one. Their uptime is then counted twice,
which can make the startup's range wrong, with no warning, or give a false contradiction.

**A backslash before a quote** always escapes it, even in `dir="C:\maps\" note="ok"`, where it wasn't
meant to. So if a quoted value holds an escaped quote, white space or the line's end must follow its
closing quote, or else the line can't be read. *The limit:* if one of those does follow the next
quote, as in `dir="C:\maps\" event=recv id=halt note=" ok"`, the keys in between are taken for part of
the value, with no warning. That can hide a message.

**A last line that's cut short** gets a warning, and the logs are merged as if it weren't there.
That's one that can't be read, has no LF after it, and has no CR in it. Unless there's a
contradiction, the output ends with all such lines:

    # Cut short. These last lines can't be read.
    log=amy.log line=3 | t=60900 event=fault note="battery lo

*The limit:* a cut line that can still be read is believed, with no warning. So `id=m12` cut to
`id=m1` is taken for another message, and `t=60900` cut to `t=609` for a reboot. Any other
line that can't be read still stops the run.

**What lacks a limit,** such as a robot that only listened, is placed by its messages with what's
already placed, as if the quickest took no time, or as near to that as the other messages and reboots
allow. A reboot limits where a stretch may sit, but is never what places it. *The limit:* if even that
message was slow, as in a queue, `at` is out by as much. Messages with what's placed along with it, or
later, may then seem far slower than they were. Such lines say `uncertainty=unbounded`.

**An identifier that's sent again** by the same stretch is taken as a retry, and its receipts are
matched to the first send. One warning says how many identifiers were sent again, and names the
first line that does so. *The limit:* a counter that wraps looks just like a retry, so a receipt can
be merged before the send that it really answers. If two stretches send one identifier, the logs are
refused, even if a counter only restarted at a reboot.

## The merged log
The command above prints [examples/merged.txt](examples/merged.txt). In part:

    # Stretches. A line's merged time is t + offset, in ms on the clock of base.log#1.
    stretch=amy.log#1 lines=1-4 offset=40000 min=39980 max=40020 uncertainty=20
    stretch=amy.log#2 lines=5-6 unplaced
    stretch=bob.log#1 lines=1-2 offset=57985 min=57985 max=unbounded uncertainty=unbounded

    # Merged log
    at=60000 uncertainty=0 stretch=base.log#1 line=1 | t=60000 event=send id=job1 to=amy shelf=A4
    at=60020 uncertainty=20 stretch=amy.log#1 line=2 | t=20020 event=recv id=job1

    # Unplaced. No chain of messages joins these to the merged log.
    stretch=amy.log#2 line=6 | t=800 event=fault note="battery low"

The true offset is from `min` to `max`, so `at` is wrong by at most `uncertainty` ms. Two robots'
lines that are closer than their uncertainties may really have come the other way round. Bob only
listened, so nothing limits how late his lines were.

The range can be trusted only if the clocks don't drift, and the logs are split at just their real
reboots. Drift, or a line that's out of order by more than a hundredth, can make it wrong with no
warning. Real clocks do drift, so for a trial of more than a minute or so, use `--drift`.

The largest group of stretches that messages join is merged, on the clock of its first stretch.
`--reference amy.log#3` uses that stretch's clock and group instead.

## Clocks that drift

    ../tmp/main --drift 100 base.log amy.log bob.log

lets every clock but the reference's gain or lose up to 100 parts in a million against it, at a rate
that may change. PPM is a whole number from 0 to 100000. In part, it prints

    # Stretches. Merged times are in ms on the clock of base.log#1. The others may drift by 100 ppm.
    stretch=amy.log#1 lines=1-4 first_offset=40000 last_offset=40000 min=39977 max=40023 uncertainty=23

    # Merged log
    at=40000 uncertainty=23 stretch=amy.log#1 line=1 | t=0 event=boot
    at=60020 uncertainty=21 stretch=amy.log#1 line=2 | t=20020 event=recv id=job1

Each line now has its own earliest and latest possible time. `at` is halfway between them, and
`uncertainty` is the distance to the farther one, rounded up. It grows with the time from the nearest
messages. A line that lacks a limit is placed by its stretch's messages, as above, with
`uncertainty=unbounded`.

In the table, `first_offset` and `last_offset` are `at` less `t` for the stretch's first and last
lines. `min` and `max` are the least and greatest offset that any of its lines could have, and
`uncertainty` is its lines' largest.

**To choose PPM,** add the tolerance of the reference's crystal to that of the worst other one, since
one may run fast while the other runs slow. Take them from the data sheets, with temperature and age,
and round up. Two crystals that are each within 20 ppm can part by just over 40, so use `--drift 50`.
Too large a PPM only makes the uncertainties larger.

*The limits:*
- Too small a PPM can give too small an uncertainty, with no warning. The logs only show drift that's
  more than their messages' delays, and none after the last message.
- Logged times are taken as exact, though they're whole milliseconds. So a message that takes under a
  millisecond can seem a contradiction, with `--drift` or without.

## Counting time from an incident

    ../tmp/main --zero amy.log:4 base.log amy.log bob.log

makes each `at` the time from line 4 of amy.log, which is negative for what came earlier. Write the
log's name just as it is on the command line, and the line's number as `line=` shows it. In part, it
prints

    # Stretches. A line's merged time is t + offset, in ms on the clock of base.log#1.
    # Time 0 is line 4 of amy.log#1.
    stretch=base.log#1 lines=1-5 offset=-60900 min=-60920 max=-60880 uncertainty=20
    stretch=amy.log#1 lines=1-4 offset=-20900 min=-20900 max=-20900 uncertainty=0

    # Merged log
    at=-870 uncertainty=0 stretch=amy.log#1 line=3 | t=20030 event=send id=ack1
    at=-850 uncertainty=20 stretch=base.log#1 line=2 | t=60050 event=recv id=ack1
    at=0 uncertainty=0 stretch=amy.log#1 line=4 | t=20900 event=fault note="battery low"
    at=100 uncertainty=20 stretch=base.log#1 line=3 | t=61000 event=send id=halt to=all

The table counts from there too, and so does `uncertainty`, which is now how wrong the time from that
line can be. Here Amy's own lines are exact, and the base station's aren't. From one of Bob's lines,
everyone else's would be unbounded, since he only listened. Lines whose order the logs don't settle
may change places.

It works with `--drift` and `--reference`, and doesn't change which stretch is the reference. If it's
given twice, the last one counts. A line that's blank, a comment, cut short, past the log's end or
unplaced is refused, even if the logs contradict each other. Otherwise a contradiction is reported as
usual.

## Contradictions

    ../tmp/main base.log drifting.log

prints

    # Contradiction. No offsets fit all of these, and they miss by 50 ms.
    # This message says that drifting.log#1 started at least 39980 ms after base.log#1:
    stretch=base.log#1 line=1 | t=60000 event=send id=job1 to=amy shelf=A4
    stretch=drifting.log#1 line=1 | t=20020 event=recv id=job1
    # This message says that drifting.log#1 started at most 39930 ms after base.log#1:
    stretch=drifting.log#1 line=3 | t=35100 event=send id=hello
    stretch=base.log#1 line=4 | t=75030 event=recv id=hello

    # There may be other contradictions behind these.

and suggests `--drift` on standard error. With `--drift 100`, it prints

    # Contradiction. No clocks that drift by 100 ppm fit all of these, and they miss by 49 ms.
    # A message:
    stretch=base.log#1 line=1 | t=60000 event=send id=job1 to=amy shelf=A4
    stretch=drifting.log#1 line=1 | t=20020 event=recv id=job1
    # A message:
    stretch=drifting.log#1 line=3 | t=35100 event=send id=hello
    stretch=base.log#1 line=4 | t=75030 event=recv id=hello

    # There may be other contradictions behind these.
    # These logs fit with --drift 3316.

The last line gives the least PPM that merges with this reference, or else is `# No drift up to 100000
fits these logs.` If it's far more than your crystals could drift, suspect a message. A larger
`--drift` then clears away the small misses, and leaves the bad one. Don't take that least PPM for the
real drift, which may be more.

Up to ten contradictions are shown, and no two share a message. A send with all its receipts is one
message, so a bad broadcast is shown once.

The exit code is 0 if the logs fit together, even with unplaced stretches, 1 for a contradiction,
2 for bad input, and 3 if output was lost. Warnings go to standard error, and never change the exit
code. [NOTES.md](NOTES.md) has the finer rules.

## How sure it is
The proofs cover reading, matching and merging, each by itself. Finding `t`, `event` and `id` in a
line, passing each step's result to the next, and the printing are only tested.

**Proved of reading and matching:**
- Every line but blanks and comments is kept, once, unchanged and in order. Only those that are cut
  short are set aside, and they take no part in the merge.
- A new stretch starts with each log, at each `event=boot` and at each step back in `t` of more than
  a hundredth, and nowhere else. So a smaller step back never passes for a reboot.
- Reading stops exactly when a line is out of order, may be two lines joined, or can't be read and
  isn't cut short. It names the first such line.
- Each receipt is matched to the first send of its identifier, if there is one.
- An identifier is refused exactly when two stretches send it. One that a stretch sends again is
  counted once for the warning.

**Proved of the merged log,** with or without `--drift` and `--zero`:
- No receipt comes before that first send, each robot's lines keep their order, and merged times never
  go back.
- Each line that isn't cut short is either merged or unplaced, once. It's merged exactly when it's in
  the reference, or a chain of messages joins its stretch to the reference. So a send and its receipts
  always go together.
- The reference is the stretch that was asked for, or else the first of the largest group. There's
  none only if no message joins two stretches. One that was asked for is refused exactly when it
  exchanged no message with another.
- The line that `--zero` chooses is refused if it's unplaced, even if the logs contradict each other,
  and never if it's placed.

**Proved of the uncertainty:**
- Without `--drift`, if the clocks differ by fixed whole numbers of milliseconds, a stretch's true
  offset is from `min` to `max`. No narrower range is sure, since any offset in it fits the logs.
  `uncertainty` is the distance from `offset` to the farther limit.
- With `--drift`, if no clock drifts by more than PPM against the reference, each merged line's true
  time is within its `uncertainty` of `at`. No smaller whole number is sure. The proof counts true
  times in halves of a nanosecond.
- With `--zero`, both rules hold with true times counted from when the chosen line was really written.

These three take the logs at their word: each `t` is exact, the logs are split at just their real
reboots, and each receipt was written no earlier than the send that it's matched to. A cut `id`, or a
line that's far out of order, can break that with no warning. Where `uncertainty` is `unbounded`, `at`
keeps the order above, but may be far from the true time.

**Proved of contradictions:** no two that are shown share a message, with or without `--drift`.

The proofs say nothing of a run that crashes or never ends, except that finding the keys in one line
does neither.

**Checked on every run,** by proved checks that crash the program if they fail:
- Before the logs are called contradictory, the messages and reboots to be shown really can't all be
  true: no offsets fit them, or with `--drift` no clocks within PPM, or no order does.
- No drift below the one on a contradiction's last line fits the logs, or none at all if it says so.
- The line that `--zero` chooses has `at=0`.

**Only tested:**
- Finding `t`, `event` and `id` in a line, and which lines can't be read.
- That the offset is halfway between its limits, and where a line that lacks a limit sits.
- With `--drift`: the table's figures for each stretch, that the drift on a contradiction's last
  line does merge, and that `--drift 0` gives the same rows as no option.
- With `--zero`: that the same logs contradict each other, with the same report, and the reason that's
  given for a line that's in no stretch.
- The stretches' names, the command line, that no file is read twice, and that main passes each
  step's result to the next.
- The printing, with the numbers in a contradiction, and the warnings.
- That the rest of the output is the same with a line that's cut short as without it.
- That a bad broadcast doesn't hide other contradictions, and that the program finishes without a crash.

The tests compare the output with a slow model on generated trials, which have reboots, retries,
reused identifiers, faulty or wandering clocks and lines that are out of order or cut short, with and
without `--reference`, `--drift` and `--zero`. A script compares a million merged lines with their true times,
and another times `--zero` on queued messages.

The logs are held in memory. A million lines from 200 robots with 2,500 reboots take under two seconds
and 240 MB. With `--drift` they take under three seconds and 500 MB, or about eight seconds if there's a
contradiction, since the least drift takes a search for each guess. The worst that were tried, with
chains of 2,000 robots or 200,000 reboots among them, took 5 s to merge with `--drift`, and 12 s to
report a contradiction. Two robots whose messages all go one way, with 200,000 reboots that take no
time, took 2 s, or 10 s with `--drift`. `--zero` usually adds no time or memory to speak of. The worst
queues that were tried took about twice as long with it.
