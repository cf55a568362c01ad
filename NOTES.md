# Notes

## Open questions about the spec
None.

## Rules that must always hold
These hold with any `--drift` or `--zero`, and with none.
1. In the merged log, no message is received before it was sent, by time or by position. If its
   identifier is sent again, that means its first send.
2. Each robot's lines keep their order, across its reboots too.
3. No line is lost, repeated or changed: each is merged, unplaced or cut short, exactly once.
4. A stretch is merged only if a chain of messages joins it to the others, and otherwise is unplaced.
5. The uncertainty is honest. If no clock drifts by more than is allowed, the true offset is in the
   range shown, each merged line's true time is within its `uncertainty` of `at`, and no narrower
   range or smaller whole number is sure. With `--zero`, true times count from when the chosen line
   was really written.
6. Logs are called contradictory only if no such clocks and order fit them, and the messages shown
   are enough to see why. No two contradictions that are shown share a message, and a send with all
   its receipts is one message.
7. A line that's out of order never makes a reboot, and nor does a step back that isn't `event=boot`
   and comes straight after one.
8. A line that's cut short never changes any other line's time, range or place.
9. The line that `--zero` chooses has `at=0`. A valid `--zero` never changes which lines are merged,
   or whether the logs contradict each other.

## Other rules
- Where both limits are known, the offset is halfway between them, to the nearest ms, with a half
  going down. The other stretches are placed in turns. All that chains of messages reach from the
  placed ones go as early as they can, then all whose messages reach the placed ones go as late as
  they can, and so on. So if two can't both suit their messages, the earlier turn wins. Room is left
  for unplaced stretches, which are never held still. With `--drift`, this goes for each line by itself.
- With `--drift`, the reference's offset never changes, and is 0 without `--zero`. Any other
  stretch's, placed or not, may change by PPM millionths of the time between two of its lines, or
  between its startup and a line. The table's `min` and `max` cover its lines, and not its startup.
- With `--zero`, the limits are worked out from the chosen line, which is placed first, since rule 5
  would break if the times were only moved. So the reference may be uncertain or unbounded, and lines
  whose order the logs don't settle may change places. The reference is still the clock that can't drift.
- `--zero`'s LINE follows the last colon, and may have leading zeros but no sign. Its form and its LOG
  are checked before any log is read, and its line only once the logs and `--reference` are found good.
- PPM may have a sign or leading zeros, as in `+020`. If `--drift` is given twice, the last one counts.
- Fractions are exact until they're printed. So a line that lacks a limit sits against the exact times
  of the others. But lines with the same `at` are tied, whatever their fractions, and causes go first.
- Reboots narrow the limits too, counting the length of any unplaced stretch in between, but only
  messages make a stretch placed.
- If no message joins two stretches, all are unplaced, even a single log. Of two groups with as many
  stretches, the one that comes first on the command line is merged. A stretch that's alone can't be
  the `--reference`.
- Only one group is merged. The rest are unplaced, even if the base station is among them.
- Unplaced lines are listed in the order of their logs, with no merged time.
- A contradiction anywhere, even among unplaced stretches, means that nothing is merged. Up to ten
  are shown. They may share a reboot, whose two lines are quoted even if one is a send. One of order
  alone is shown only once the times fit. Each is the first that's found, and needn't be the shortest.
- With `--drift`, contradictions of times are listed by their first lines, and several may be between
  the same two stretches. The last line gives the least drift at which both the times and the order
  fit. Without it, every contradiction suggests `--drift`, even one that no drift would mend.
- An identifier that two stretches send is looked for only once every log has been read, so a later
  bad line is named before it.
- The first line that sends an identifier again is found in the order of the logs, not of time.
- A receipt that no log sends bounds nothing, and gets a warning on standard error. A send that
  nobody received gets none.
- The first line that's out of order, may be two lines joined, or can't be read and isn't cut short,
  stops the run. It's named, and there are then no warnings. Only a next line that can be read shows
  that an `event=boot` line may be two.
- A line can't be read if it has no valid `t`, has `t`, `event` or `id` twice, leaves a quote open,
  breaks README.md's rule for an escaped quote, or is a send or a receipt with no `id`. That rule
  doesn't cover a quoted key or bare word.
- A log whose only line is cut short gets that warning, and not the one that it has no lines.
- Every `event=boot` starts a stretch, even one that isn't a startup's first line. A new clock can't
  have started before the old one's last line. A reboot with neither sign is missed.
- Lines end with LF or CR LF. A CR alone only parts words, so two lines that it joins are refused for
  having `t` twice. A comment with text after a CR is refused too.
- The keys are `t`, `event` and `id`, and only a `"` at the start of a key or a value opens a quote.
  So words in single quotes, in a JSON value or after a `#` in mid-line are read as keys.
- Keys, events and identifiers are compared byte for byte, apart from quotes around them, so
  backslashes count too. Other keys, other events and bare words are passed on unread.
- Blank lines and comments are left out of the output, as are a byte-order mark and the CR of CR LF.
- One file can't be given twice, even by another path or a link. A copy counts as another robot.
- A log is named by its path as it was typed. In the output, a name with a space, a quote, a `|` or
  an ASCII control character is written as a JSON string.
