# clock-align

After a warehouse trial you have a log from each robot and from the base station, and each counts
milliseconds from its own startup. clock-align merges them into one log on one clock. Nothing arrives
before it's sent, so each message that they exchanged limits how far apart two clocks can be. The
program prints the merged log and says how wrong each time could be. If no clocks fit, it shows the
messages that contradict each other.

## Merging logs
Build the program, and give it one file for each robot or base station, with the base station's first:

    stet build
    cd examples
    ../tmp/main base.log amy.log bob.log

It prints:

    # Stretches. A line's merged time is t + offset, in ms on the clock of base.log#1.
    stretch=base.log#1 lines=1-5 offset=0 min=0 max=0 uncertainty=0
    stretch=amy.log#1 lines=1-4 offset=40000 min=39980 max=40020 uncertainty=20
    stretch=amy.log#2 lines=5-6 unplaced
    stretch=amy.log#3 lines=7-9 offset=70005 min=69980 max=70030 uncertainty=25
    stretch=bob.log#1 lines=1-2 offset=57985 min=57985 max=unbounded uncertainty=unbounded

    # Merged log
    at=40000 uncertainty=20 stretch=amy.log#1 line=1 | t=0 event=boot
    at=60000 uncertainty=0 stretch=base.log#1 line=1 | t=60000 event=send id=job1 to=amy shelf=A4
    at=60020 uncertainty=20 stretch=amy.log#1 line=2 | t=20020 event=recv id=job1
    at=60030 uncertainty=20 stretch=amy.log#1 line=3 | t=20030 event=send id=ack1
    at=60050 uncertainty=0 stretch=base.log#1 line=2 | t=60050 event=recv id=ack1
    at=60900 uncertainty=20 stretch=amy.log#1 line=4 | t=20900 event=fault note="battery low"
    at=61000 uncertainty=0 stretch=base.log#1 line=3 | t=61000 event=send id=halt to=all
    at=61000 uncertainty=unbounded stretch=bob.log#1 line=1 | t=3015 event=recv id=halt
    at=61185 uncertainty=unbounded stretch=bob.log#1 line=2 | t=3200 event=stopped
    at=70005 uncertainty=25 stretch=amy.log#3 line=7 | t=0 event=boot
    at=75005 uncertainty=25 stretch=amy.log#3 line=8 | t=5000 event=send id=hello
    at=75030 uncertainty=0 stretch=base.log#1 line=4 | t=75030 event=recv id=hello
    at=75040 uncertainty=0 stretch=base.log#1 line=5 | t=75040 event=send id=job2 to=amy shelf=C1
    at=75065 uncertainty=25 stretch=amy.log#3 line=9 | t=5060 event=recv id=job2

    # Unplaced. No chain of messages joins these to the merged log.
    stretch=amy.log#2 line=5 | t=0 event=boot
    stretch=amy.log#2 line=6 | t=800 event=fault note="battery low"

The lines between two reboots are a *stretch*, and `amy.log#3` is the third in amy.log. The table gives
each stretch's `offset`, which is added to a line's `t` to give its merged time, `at`. The true offset is
from `min` to `max`, so `at` is wrong by at most `uncertainty` ms. Two robots' lines that are closer than
their uncertainties may really have come the other way round. Bob only listened, so nothing limits how
late his lines were. Amy's second stretch exchanged no message, so it's *unplaced*, and has no merged time.

The range can be trusted only if the clocks don't drift, and the logs are split at just their real
reboots. Drift, or a line that's out of order by more than a hundredth, can make it wrong with no
warning. Real clocks do drift, so for a trial of more than a minute or so, use `--drift`.

The largest group of stretches that messages join is merged, on the clock of its first stretch, which is
called the *reference*. `--reference amy.log#3` uses that stretch's clock and group instead.

The exit code is 0 if the logs fit together, even with unplaced stretches, 1 for a contradiction,
2 for bad input, and 3 if output was lost. Warnings go to standard error, and never change the exit code.

The other commands on this page run in examples/ too. To build a copy to ship, run
`stet release -o out/clock-align` in the project's top folder.

## The logs
Each line of a log is made of keys and values:

    t=20020 event=recv id=job1 note="any other keys"

- `t` is whole milliseconds since startup. Every line needs one, but for blanks and `#` comments,
  which are left out of the output.
- `event=send` and `event=recv` are matched by `id`. Several robots may receive one message. Each
  message needs an `id` of its own for the whole trial.
- A value may be in double quotes. Within them, a backslash escapes the next byte, so write `\"` for a
  quote and `\\` for a backslash, as in `dir="C:\\maps\\"`.
- A line with `event=boot`, or whose `t` steps back by more than a hundredth of the `t` above, is
  the first after a reboot. A reboot with neither sign is missed.
- A log with nothing but blanks and comments gets a warning that it has no lines.

## Clocks that drift
`--drift PPM` lets every clock but the reference's gain or lose up to PPM parts in a million against it,
at a rate that may change. PPM is a whole number from 0 to 100000.

    ../tmp/main --drift 100 base.log amy.log bob.log

In part, that prints:

    # Stretches. Merged times are in ms on the clock of base.log#1. The others may drift by 100 ppm.
    stretch=amy.log#1 lines=1-4 first_offset=40000 last_offset=40000 min=39977 max=40023 uncertainty=23

    # Merged log
    at=40000 uncertainty=23 stretch=amy.log#1 line=1 | t=0 event=boot
    at=60020 uncertainty=21 stretch=amy.log#1 line=2 | t=20020 event=recv id=job1

Each line now has its own earliest and latest possible time. `at` is halfway between them, and
`uncertainty` is the distance to the farther one, rounded up. It grows with the time from the nearest
messages. A line that lacks a limit gets its time from its stretch's messages, and says
`uncertainty=unbounded`.

In the table, `first_offset` and `last_offset` are `at` less `t` for the stretch's first and last
lines. `min` and `max` are the least and greatest offset that any of its lines could have, and
`uncertainty` is its lines' largest.

**To choose PPM,** add the tolerance of the reference's crystal to that of the worst other one, since
one may run fast while the other runs slow. Take them from the data sheets, with temperature and age,
and round up. Two crystals that are each within 20 ppm can part by just over 40, so use `--drift 50`.
Too large a PPM only makes the uncertainties larger.

*The limits:*
- Too small a PPM can give too small an uncertainty, with no warning. The logs only show drift that's
  more than their messages' delays, and none after the last message.
- Logged times are taken as exact, though they're whole milliseconds. So a message that takes under a
  millisecond can seem a contradiction, with `--drift` or without.

## Counting time from an incident
`--zero LOG:LINE` makes each `at` the time from that line, which is negative for what came earlier. Write
the log's name just as it is on the command line, and the line's number as `line=` shows it.

    ../tmp/main --zero amy.log:4 base.log amy.log bob.log

In part, that prints:

    # Stretches. A line's merged time is t + offset, in ms on the clock of base.log#1.
    # Time 0 is line 4 of amy.log#1.
    stretch=base.log#1 lines=1-5 offset=-60900 min=-60920 max=-60880 uncertainty=20
    stretch=amy.log#1 lines=1-4 offset=-20900 min=-20900 max=-20900 uncertainty=0

    # Merged log
    at=-870 uncertainty=0 stretch=amy.log#1 line=3 | t=20030 event=send id=ack1
    at=-850 uncertainty=20 stretch=base.log#1 line=2 | t=60050 event=recv id=ack1
    at=0 uncertainty=0 stretch=amy.log#1 line=4 | t=20900 event=fault note="battery low"
    at=100 uncertainty=20 stretch=base.log#1 line=3 | t=61000 event=send id=halt to=all

The table counts from there too, and so does `uncertainty`, which is now how wrong the time from that
line can be. Here Amy's own lines are exact, and the base station's aren't. From one of Bob's lines,
everyone else's would be unbounded, since he only listened. Lines whose order the logs don't settle
may change places.

It works with `--drift` and `--reference`, and doesn't change which stretch is the reference. If it's
given twice, the last one counts. A line that's blank, a comment, cut short, past the log's end or
unplaced is refused, even if the logs contradict each other. Otherwise a contradiction is reported as
usual.

## Contradictions
If the logs can't all be true, nothing is merged, and the program shows the messages and reboots at fault.

    ../tmp/main base.log drifting.log

That prints:

    # Contradiction. No offsets fit all of these, and they miss by 50 ms.
    # This message says that drifting.log#1 started at least 39980 ms after base.log#1:
    stretch=base.log#1 line=1 | t=60000 event=send id=job1 to=amy shelf=A4
    stretch=drifting.log#1 line=1 | t=20020 event=recv id=job1
    # This message says that drifting.log#1 started at most 39930 ms after base.log#1:
    stretch=drifting.log#1 line=3 | t=35100 event=send id=hello
    stretch=base.log#1 line=4 | t=75030 event=recv id=hello

    # There may be other contradictions behind these.

It also suggests `--drift` on standard error. With `--drift 100`, it prints:

    # Contradiction. No clocks that drift by 100 ppm fit all of these, and they miss by 49 ms.
    # A message:
    stretch=base.log#1 line=1 | t=60000 event=send id=job1 to=amy shelf=A4
    stretch=drifting.log#1 line=1 | t=20020 event=recv id=job1
    # A message:
    stretch=drifting.log#1 line=3 | t=35100 event=send id=hello
    stretch=base.log#1 line=4 | t=75030 event=recv id=hello

    # There may be other contradictions behind these.
    # These logs fit with --drift 3316.

The last line gives the least PPM that merges with this reference, or else is `# No drift up to 100000
fits these logs.` If it's far more than your crystals could drift, suspect a message. A larger
`--drift` then clears away the small misses, and leaves the bad one. Don't take that least PPM for the
real drift, which may be more.

Up to ten contradictions are shown, and no two share a message. A send with all its receipts is one
message, so a bad broadcast is shown once.

## What the logs can't settle
Each of these cases gets one simple rule, which has a limit. [NOTES.md](NOTES.md) has the finer rules.

**A line out of order** stops the run, and is named. That's one that isn't `event=boot`, and whose
`t` steps back by at most a hundredth of the `t` above. After 10000, 9900 is out of order and 9899
is a reboot. *The limit:* a line that's further out of order still passes for a reboot, with no
warning, as does any step back in a startup's first 100 ms. And a real reboot that steps back so
little is refused, until it's marked with `event=boot`.

**An `event=boot` line that may be two lines joined** stops the run, and is named. A power cut can
leave one, as in `t=20900 battery=lot=0 event=boot`. It's refused if its log's next line, apart from
blanks and comments, isn't `event=boot` and steps back by more than a hundredth. Put the line break
back, or if the robot really rebooted again, mark that with `event=boot`. *The limit:* a joined line
that can be read is believed, with no warning, if it has no `event=boot`, if it's the log's last, or
if the next line is `event=boot` or doesn't step back.

**Every `event=boot` line starts a stretch,** so write it first in each startup. *The limit:* lines
written before it in the same startup pass for an earlier one. Their uptime is then counted twice,
which can make the startup's range wrong, with no warning, or give a false contradiction.

**A backslash before a quote** always escapes it, even in `dir="C:\maps\" note="ok"`, where it wasn't
meant to. So if a quoted value holds an escaped quote, white space or the line's end must follow its
closing quote, or else the line can't be read. *The limit:* if one of those does follow the next
quote, as in `dir="C:\maps\" event=recv id=halt note=" ok"`, the keys in between are taken for part of
the value, with no warning. That can hide a message.

**A last line that's cut short** gets a warning, and the logs are merged as if it weren't there.
That's one that can't be read, has no LF after it, and has no CR in it. Unless there's a
contradiction, the output ends with all such lines:

    # Cut short. These last lines can't be read.
    log=amy.log line=3 | t=60900 event=fault note="battery lo

*The limit:* a cut line that can still be read is believed, with no warning. So `id=m12` cut to
`id=m1` is taken for another message, and `t=60900` cut to `t=609` for a reboot. Any other
line that can't be read still stops the run.

**A stretch that lacks a limit,** as when a robot only listened, gets its times from its messages with
the stretches that already have theirs. It sits as if the quickest took no time, or as near to that as
the other messages and reboots allow. A reboot limits where it may sit, but is never what it's pulled
toward. *The limit:* if even that message was slow, as in a queue, `at` is out by as much. Messages with
stretches that get their times along with it, or later, may then seem far slower than they were. Such
lines say `uncertainty=unbounded`.

**An identifier that's sent again** by the same stretch is taken as a retry, and its receipts are
matched to the first send. One warning says how many identifiers were sent again, and names the
first line that does so. *The limit:* a counter that wraps looks just like a retry, so a receipt can
be merged before the send that it really answers. If two stretches send one identifier, the logs are
refused, even if a counter only restarted at a reboot.

## What's proved and what's only tested
Reading, matching and merging are each proved by themselves, with any options. The proofs say nothing
of a run that crashes or never ends, except that finding the keys in one line does neither.

**These rules are proved:**
- **Causes come first.** In the merged log, no receipt comes before the first send of its identifier,
  each robot's lines keep their order, and times never go back.
- **No line is lost, repeated or changed.** Apart from blanks and comments, each is merged, unplaced or
  cut short. One that isn't cut short is merged exactly when it's in the reference, or a chain of
  messages joins its stretch to the reference. So a send and its receipts always go together.
- **The uncertainty is honest.** With fixed offsets of whole milliseconds, a stretch's true offset is
  from `min` to `max`, any offset in that range fits the logs, and `uncertainty` is the distance to the
  farther limit. If the clocks drift by no more than `--drift` allows, each line's true time is within
  its `uncertainty` of `at`, and no smaller whole number is sure. With `--zero`, true times count from
  when the chosen line was really written.
- **The logs are split as this page says.** A new stretch starts with each log, at each `event=boot` and
  at each step back of more than a hundredth, and nowhere else.
- **Each receipt is matched to the first send** of its identifier, if there is one. An identifier that's
  sent again is counted once for the warning.
- **The reference is the right one.** It's the stretch that was asked for, or else the first of the
  largest group. There's none only if no message joins two stretches.
- **These are refused, and only when they occur:** a line that's out of order, may be two lines joined,
  or can't be read and isn't cut short; an identifier that two stretches send; a `--reference` that
  exchanged no message with another stretch; and a `--zero` whose line is unplaced, even if the logs
  contradict each other. Of several bad lines, the first is named.
- **No two contradictions that are shown share a message.**

The proof of the uncertainty takes the logs at their word: each `t` is exact, the logs are split at just
their real reboots, and each receipt was written no earlier than the send that it's matched to. A cut
`id`, or a line that's far out of order, can break that with no warning. With drift, it counts true
times in halves of a nanosecond. Where `uncertainty` is `unbounded`, `at` keeps the order above, but may
be far from the true time.

**These are checked on every run,** by proved checks that crash the program if they fail:
- Before the logs are called contradictory, the messages and reboots to be shown really can't all be
  true, since no clocks that are allowed fit them, or no order does.
- No drift below the one on a contradiction's last line fits the logs, or none at all if it says so.
- The line that `--zero` chooses has `at=0`.

**The rest is only tested:**
- The command line is read, no file is read twice, and each step's result is passed to the next.
- `t`, `event` and `id` are found in a line, and a line that can't be read is recognized.
- An offset is halfway between its limits, and a line that lacks one sits by its messages.
- The drift on a contradiction's last line does merge, and a bad broadcast doesn't hide other
  contradictions.
- `--drift 0` gives the same rows as no option, `--zero` changes no contradiction, and a line that's cut
  short changes nothing else in the output.
- The right things are printed. That includes the stretches' names, the table's figures, each line's
  uncertainty, the numbers in a contradiction, the warnings and the reasons for a refusal.
- The program finishes without a crash.

The tests compare the output with a slow model, with and without each option. Their generated trials
have reboots, retries, reused identifiers, faulty or wandering clocks, and lines that are out of order
or cut short. Scripts compare a million merged lines with their true times, and time `--zero` on queued
messages. `stet prove` checks the proofs, and `stet test --scripts` runs the tests.

## Time and memory
The logs are held in memory. A usual trial of a million lines, from 200 robots with 2,500 reboots, takes
under two seconds and 240 MB. With `--drift` it takes under three seconds and 500 MB. `--zero` usually
adds no time or memory to speak of.

These shapes are slower. The times were measured, and aren't guarantees.
- **A contradiction with `--drift`** takes about eight seconds in that trial, since the least drift takes
  a search for each guess. Other trials took 12 s, and a million lines from a ring of 100 robots took 24 s.
- **Long chains,** of 2,000 robots or 200,000 reboots, took 5 s to merge with `--drift`.
- **Two robots whose messages all go one way,** with 200,000 reboots that take no time, took 2 s, or 10 s
  with `--drift`.
- **Two robots that answer each other and reboot in turn,** 20,000 times each, took 8 s without `--drift`.
  They took 0.1 s with `--drift 0`, which gives the same merged lines.
- **Messages that waited in a queue** took up to about twice as long with `--zero` as without it.
