# Reviews

## 2027-01-07, of fe2059b
Two bugs were found. Neither breaks a rule that must always hold.

### What was tried
- 40,000 random trials against a separate exact model, with ties, retries, reboots, times of up to 18
  digits, and any mix of `--drift`, `--reference` and `--zero`. Exit codes, order, limits,
  uncertainties, the table and the least drift all agreed. A line that lacks a limit was only checked
  to be within its other one.
- Odd `--zero` values and file names, links, pipes, a folder, a log that's still growing, a copy of a
  log, the program's own output as a log, and times of 2^63 - 1. Nothing was wrong.
- 22 shapes of trial, of 200,000 or a million lines. Apart from bug 2, the slowest were contradictions
  under `--drift 10` in a million lines: 20 s for 200 robots that talk to each other at random, and 24 s
  for a ring of 100. README.md's worst is 12 s.

### Bug 1: `--zero` on a robot that only listened, and rebooted, shows its messages taking an hour
base.log:

    t=1000 event=send id=halt
    t=3601000 event=send id=go

bob.log:

    t=500 event=recv id=halt
    t=600 event=collision
    t=0 event=boot
    t=500 event=recv id=go

**The right answer.** NOTES.md says that a stretch that lacks a limit sits "as if its quickest message
took no time". Each of Bob's stretches has one message, and both can take no time, as they do without
`--zero`. So `halt` should be sent 100 ms before the collision, and `go` about an hour after it.

**What it did.** `--zero bob.log:4 base.log bob.log` has bob.log#1's only message take an hour, and puts
the collision half a second before `go`:

    at=-3600000 uncertainty=unbounded stretch=base.log#1 line=1 | t=1000 event=send id=halt
    at=-600 uncertainty=unbounded stretch=bob.log#1 line=1 | t=500 event=recv id=halt
    at=-500 uncertainty=unbounded stretch=bob.log#1 line=2 | t=600 event=collision

Counting from the collision, with `--zero bob.log:2`, `halt` is sent at `at=-3599500` and `go` at
`at=500`, so the base station's lines are an hour out. The first result also comes with `--drift 50`,
and the hour with `--reference bob.log#2` alone. The lines do say `uncertainty=unbounded`, and no
receipt is before its send.

### Bug 2: without `--drift`, two robots that keep rebooting in turn take over a minute
This needs tens of thousands of reboots, so few users will meet it.

    awk 'BEGIN { for (i = 1; i <= 50000; i++) {
      printf "t=0 event=boot\nt=100 event=recv id=b%d\nt=700 event=send id=a%d\n", i-1, i > "a.log"
      printf "t=0 event=boot\nt=100 event=recv id=a%d\nt=700 event=send id=b%d\n", i, i > "b.log" } }'

**The right answer** takes about a second: it's 300,000 lines, and `--drift 0 a.log b.log` merges them
in 0.4 s.

**What it did.** `a.log b.log` took 73 s. With 20,000 in place of 50,000 it took 12 s, and with 1,000, 0.05 s.

### For the owner to decide
README.md or NOTES.md names each of these gaps. All were tried, and could hurt a user.

A wrong answer, with no warning:
- **Drift is ignored by default.** An hour after its last message, a clock that gains 40 ppm is 144 ms
  out, and its line says `uncertainty=5`.
- **A line that's out of order soon after a startup passes for a reboot.** A hundredth is very little
  then. `t=524` after `t=530` gave the rest of the log `min=60010`, where its true offset was 59500.
  With one more message it gave a false contradiction.
- **A cut line that can still be read is believed.** A last line with no LF, `event=recv id=m12` cut to
  `id=m1`, changed a range of 980 to 1020 into 1010 to 1020, where the true offset was 1000.
- **A reboot is missed** if it has no `event=boot` and its first `t` is above the last one. The lines
  after it keep the old offset and the old uncertainty.
- **Single quotes don't quote.** `note='will retry event=send id=b later'` counts as a send of `b`.

Nothing is merged:
- **A power cut in the middle of a log.** If the robot starts again and writes on, its cut line is no
  longer the last, and stops the run. Only a last line is set aside.
- **An identifier's counter restarts at a reboot,** or a last line's `event=send id=m12` is cut to an
  identifier that another stretch sent.
- **`event=boot` isn't a startup's first line.** If messages went both ways before and after it, it gives
  a false contradiction.
- **A message takes under a millisecond.** Rounding gave a miss of 1 ms, and the advice `--drift 90910`.
- **An unplaced stretch contradicts itself,** though the others fit.

Other:
- **A counter that wraps** is taken for a retry, with a warning. A receipt of the second send was
  merged 8 s before it.
- **Reboots count toward the largest group.** Two robots that talked only to each other, one of which
  rebooted, were merged. The base station and its robot were left unplaced.
