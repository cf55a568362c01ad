# Reviews

## 2027-01-07, of fe2059b
Two bugs were found. Neither breaks a rule that must always hold.

### What was tried
- 40,000 random trials against a separate exact model, with ties, retries, reboots, times of up to 18
  digits, and any mix of `--drift`, `--reference` and `--zero`. Exit codes, order, limits,
  uncertainties, the table and the least drift all agreed. A line that lacks a limit was only checked
  to be within its other one.
- Odd `--zero` values and file names, links, pipes, a folder, a log that's still growing, a copy of a
  log, the program's own output as a log, and times of 2^63 - 1. Nothing was wrong.
- 22 shapes of trial, of 200,000 or a million lines. Apart from bug 2, the slowest were contradictions
  under `--drift 10` in a million lines: 20 s for 200 robots that talk to each other at random, and 24 s
  for a ring of 100. README.md's worst is 12 s.

### Bug 1: `--zero` on a robot that only listened, and rebooted, shows its messages taking an hour
base.log:

    t=1000 event=send id=halt
    t=3601000 event=send id=go

bob.log:

    t=500 event=recv id=halt
    t=600 event=collision
    t=0 event=boot
    t=500 event=recv id=go

**The right answer.** NOTES.md says that a stretch that lacks a limit sits "as if its quickest message
took no time". Each of Bob's stretches has one message, and both can take no time, as they do without
`--zero`. So `halt` should be sent 100 ms before the collision, and `go` about an hour after it.

**What it did.** `--zero bob.log:4 base.log bob.log` has bob.log#1's only message take an hour, and puts
the collision half a second before `go`:

    at=-3600000 uncertainty=unbounded stretch=base.log#1 line=1 | t=1000 event=send id=halt
    at=-600 uncertainty=unbounded stretch=bob.log#1 line=1 | t=500 event=recv id=halt
    at=-500 uncertainty=unbounded stretch=bob.log#1 line=2 | t=600 event=collision

Counting from the collision, with `--zero bob.log:2`, `halt` is sent at `at=-3599500` and `go` at
`at=500`, so the base station's lines are an hour out. The first result also comes with `--drift 50`,
and the hour with `--reference bob.log#2` alone. The lines do say `uncertainty=unbounded`, and no
receipt is before its send.

### Bug 2: without `--drift`, two robots that keep rebooting in turn take over a minute
This needs tens of thousands of reboots, so few users will meet it.

    awk 'BEGIN { for (i = 1; i <= 50000; i++) {
      printf "t=0 event=boot\nt=100 event=recv id=b%d\nt=700 event=send id=a%d\n", i-1, i > "a.log"
      printf "t=0 event=boot\nt=100 event=recv id=a%d\nt=700 event=send id=b%d\n", i, i > "b.log" } }'

**The right answer** takes about a second: it's 300,000 lines, and `--drift 0 a.log b.log` merges them
in 0.4 s.

**What it did.** `a.log b.log` took 73 s. With 20,000 in place of 50,000 it took 12 s, and with 1,000, 0.05 s.

### For the owner to decide
README.md or NOTES.md names each of these gaps. All were tried, and could hurt a user.

A wrong answer, with no warning:
- **Drift is ignored by default.** An hour after its last message, a clock that gains 40 ppm is 144 ms
  out, and its line says `uncertainty=5`.
- **A line that's out of order soon after a startup passes for a reboot.** A hundredth is very little
  then. `t=524` after `t=530` gave the rest of the log `min=60010`, where its true offset was 59500.
  With one more message it gave a false contradiction.
- **A cut line that can still be read is believed.** A last line with no LF, `event=recv id=m12` cut to
  `id=m1`, changed a range of 980 to 1020 into 1010 to 1020, where the true offset was 1000.
- **A reboot is missed** if it has no `event=boot` and its first `t` is above the last one. The lines
  after it keep the old offset and the old uncertainty.
- **Single quotes don't quote.** `note='will retry event=send id=b later'` counts as a send of `b`.

Nothing is merged:
- **A power cut in the middle of a log.** If the robot starts again and writes on, its cut line is no
  longer the last, and stops the run. Only a last line is set aside.
- **An identifier's counter restarts at a reboot,** or a last line's `event=send id=m12` is cut to an
  identifier that another stretch sent.
- **`event=boot` isn't a startup's first line.** If messages went both ways before and after it, it gives
  a false contradiction.
- **A message takes under a millisecond.** Rounding gave a miss of 1 ms, and the advice `--drift 90910`.
- **An unplaced stretch contradicts itself,** though the others fit.

Other:
- **A counter that wraps** is taken for a retry, with a warning. A receipt of the second send was
  merged 8 s before it.
- **Reboots count toward the largest group.** Two robots that talked only to each other, one of which
  rebooted, were merged. The base station and its robot were left unplaced.

## 2027-01-07, a second review, of 4d3a8d0
Three bugs were found, where the review above didn't look. None breaks a rule that must always hold.
The code is the same, so that review's bugs still stand.

### What was tried
- 20,000 random trials with broadcasts, retries, reboots, bad clocks and robots that only send or only
  listen, with and without `--drift`. A separate script checked each contradiction's steps, wording,
  miss and order, the warnings' counts and lines, and where unbounded stretches sit. It showed bugs 2
  and 3, and nothing else.
- Trials of up to a million lines in which messages wait in a queue, with `--drift`, `--zero` and
  `--reference`. They showed bug 1.
- A line cut at each byte and joined to the next startup's, backslashes, NUL padding, UTF-16, a
  byte-order mark in mid-log, a log's lines twice over, repeated options, and a full or closed output.

### Bug 1: `--drift` with `--zero` takes minutes if a robot's messages were queued
Amy sends a reading every 20 ms while she's out of range, and the base station gets them all when she docks.

    awk 'BEGIN { for (i = 1; i <= 500000; i++) {
      printf "t=%d event=send id=m%d\n", 20 * i, i > "amy.log"
      printf "t=%d event=recv id=m%d\n", 10005000 + i, i > "base.log" } }'

**The right answer** takes about two seconds. `--drift 50 base.log amy.log` takes 1.7 s, and README.md
says that `--zero` "adds no time or memory to speak of".

**What it did.** `--drift 50 --zero amy.log:100 base.log amy.log` took 188 s. With 200,000 messages it
took 17 s, with 100,000, 4 s, and with 50,000, 1.2 s. It needn't be one-way: with 200,000, an exchange
before the outage and `--zero` halfway through it, it took 8.5 s against 0.4 s. `--zero amy.log:499000`
is quick, and so is `--zero` without `--drift`.

### Bug 2: with no options, a message from a base station that rebooted is shown taking an hour
This is like bug 1 of the review above, but it needs neither `--zero` nor `--reference`, and it's the
sender that reboots. The base station is off for an hour, and Bob only listens. base.log:

    t=1000 event=send id=job
    t=0 event=boot
    t=500 event=send id=halt

bob.log:

    t=500 event=recv id=job
    t=3600500 event=recv id=halt
    t=3600600 event=collision

**The right answer.** NOTES.md says that a stretch that lacks a limit sits "as if its quickest message
took no time". `halt` is base.log#2's only message, and all that makes it placed. So it should be sent
100 ms before the collision, as it is if the logs are given the other way round.

**What it did.** `base.log bob.log` has the reboot take no time, and `halt` take an hour:

    at=1500 uncertainty=unbounded stretch=base.log#2 line=3 | t=500 event=send id=halt
    at=3601000 uncertainty=unbounded stretch=bob.log#1 line=2 | t=3600500 event=recv id=halt
    at=3601100 uncertainty=unbounded stretch=bob.log#1 line=3 | t=3600600 event=collision

`--drift 50` does the same. The lines do say `uncertainty=unbounded`.

### Bug 3: one bad broadcast fills all ten contradictions, and hides another robot's
This is a small one, since the report does say that there may be others.

    awk 'BEGIN { for (i = 0; i < 10; i++) {
      printf "t=100 event=send id=hi%d\nt=200 event=recv id=halt\n", i > "r" i ".log"
      printf "t=1000 event=recv id=hi%d\n", i > "base.log" }
      print "t=5000 event=send id=halt\nt=6000 event=send id=job\nt=6010 event=recv id=ack" > "base.log"
      print "t=100 event=recv id=job\nt=900 event=send id=ack" > "zed.log" }'

**The right answer** is two contradictions: one with `halt`, and Zed's, which misses by 790 ms. NOTES.md
says that those shown "share no message", and README.md that "several robots may receive one message".

**What it did.** `base.log r?.log zed.log` shows ten that all have base.log's line 11, `event=send
id=halt`, and doesn't mention Zed. `--drift 50` does the same. Without r9.log, Zed's is shown.

### For the owner to decide
Each gives a wrong answer, with exit code 0 and no warning. The review above lists the first two only
as merging nothing.
- **A power cut in the middle of a log often doesn't stop the run.** If the cut line has no `event=`
  yet, it joins the next startup's first line, as in `t=20900 battery=lot=0 event=boot`. That passes for
  a boot at `t=20900`, and the old uptime is counted twice. The real startup got `min=80910`, where the
  same log with the LF gives `min=64980`. Of the 30 places to cut `t=20900 battery=low volts=10.2`, 21
  gave such a range, and 9 were refused.
- **Lines before `event=boot` in one startup make its range wrong.** `t=3000 msg=kernel` and then
  `t=5000 event=boot` count as two startups, so `min` can be up to 3 s too high. It was 63010, where the
  messages and the real reboot allow 60980.
- **A backslash before a closing quote can hide a message.** Within quotes, `\` escapes the next byte,
  which neither README.md nor NOTES.md says. So `t=7990 dir="C:\maps\" event=recv id=halt note="ok"` isn't
  read as a receipt, and it was merged 20 ms before `halt` was sent.
