# Notes

## Open questions about the spec
None.

## Rules that must always hold
These hold with any `--drift` or `--zero`, and with none.
1. In the merged log, no message is received before it was sent, by time or by position. If its
   identifier is sent again, that means its first send.
2. Each robot's lines keep their order, across its reboots too.
3. No line is lost, repeated or changed: apart from blanks and comments, each is merged, unplaced or
   cut short, exactly once.
4. A stretch is merged only if a chain of messages joins it to the others, and otherwise is unplaced.
5. The uncertainty is honest. If no clock drifts by more than is allowed, the true offset is in the
   range shown, each merged line's true time is within its `uncertainty` of `at`, and no narrower
   range or smaller whole number is sure. With `--zero`, true times count from when the chosen line
   was really written.
6. Logs are called contradictory only if no such clocks and order fit them, and the messages shown
   are enough to see why. No two contradictions that are shown share a message, and a send with all
   its receipts is one message.
7. A line that isn't `event=boot` never makes a reboot if its `t` steps back by at most a hundredth of
   the `t` above, or if it comes straight after an `event=boot` line.
8. A line that's cut short never changes any other line's time, range or place.
9. The line that `--zero` chooses has `at=0`. A valid `--zero` never changes which lines are merged,
   or whether the logs contradict each other.

## Other rules
These are the ones that neither SPEC.md nor README.md gives.

### The command line
- One file can't be given twice, even by another path or a link. A copy counts as another robot.
- A stretch that exchanged no message with another can't be the `--reference`.
- PPM may have a sign or leading zeros, as in `+020`. If `--drift` is given twice, the last one counts.
- `--zero`'s LINE follows the last colon, and may have leading zeros but no sign.

### Reading the logs
- Lines end with LF or CR LF. A CR alone only parts words, so two lines that it joins are refused for
  having `t` twice. A comment with text after a CR is refused too.
- Only a `"` at the start of a key or a value opens a quote. So words in single quotes, in a JSON value
  or after a `#` in mid-line are read as keys.
- Keys, events and identifiers are compared byte for byte, apart from quotes around them, so case and
  backslashes count. Other keys, other events and bare words are passed on unread.
- A line can't be read if it has no valid `t`, has `t`, `event` or `id` twice, leaves a quote open,
  breaks README.md's rule for an escaped quote, or is a send or a receipt with no `id`. That rule
  doesn't cover a quoted key or bare word.
- Only a next line that can be read shows that an `event=boot` line may be two lines joined.

### Refusals and warnings
- Only the first fault is named. They're looked for in this order: `--zero`'s form and its LOG, the
  files, each log's lines in turn, an identifier that two stretches send, a `--reference` that names no
  stretch, a `--zero` in no stretch, a `--reference` that's alone, and a `--zero` that's unplaced.
- A run that a bad line stops has no warnings.
- A receipt that no log sends bounds nothing, and gets a warning. A send that nobody received gets none.
- A warning's first line is the first in the order of the logs, and not of time.
- A log whose only line is cut short gets that warning, and not the one that it has no lines.

### What's merged
- Only one group is merged, even if that leaves the base station unplaced. Of two groups with as many
  stretches, it's the one that comes first on the command line. If no message joins two stretches, all
  are unplaced, even a single log.
- Unplaced lines are listed in the order of their logs.
- A byte-order mark and the CR of CR LF are left out of the output.
- A log is named by its path as it was typed. In the output, a name with a space, a quote, a `|` or
  an ASCII control character is written as a JSON string.

### Offsets and their limits
- A new clock can't have started before the old one's last line. So reboots narrow the limits too,
  counting the length of any unplaced stretch in between.
- Where both limits are known, the offset is halfway between them, to the nearest ms, with a half
  going down. The other stretches get their offsets in turns. All that chains of messages reach from
  those with offsets go as early as they can, then all whose messages reach those with offsets go as
  late as they can, and so on. So if two can't both suit their messages, the earlier turn wins. Room is
  left for unplaced stretches, which are never held still. With `--drift`, this goes for each line by
  itself. With `--zero`, the limits and the turns start from the chosen line.
- With `--drift`, the offset of any stretch but the reference, even an unplaced one, may change by PPM
  millionths of the time between two of its lines, or between its startup and a line.
- Fractions are exact until they're printed. So a line that lacks a limit sits against the exact times
  of the others. But lines with the same `at` are tied, whatever their fractions, and causes go first.

### Contradictions
- A contradiction anywhere, even among unplaced stretches, means that nothing is merged.
- Each one that's shown is the first that's found, and needn't be the shortest. Two may share a reboot,
  whose two lines are quoted even if one is a send. One of order alone is shown only once the times fit.
- With `--drift`, contradictions of times are listed by their first lines, and several may be between
  the same two stretches. Without it, every contradiction suggests `--drift`, even one that no drift
  would mend.
