# Notes

## Open questions about the spec
- **Do the clocks drift?** The spec speaks only of offsets, so a stretch has one offset from start
  to end. If two clocks drift apart by more than a message takes there and back, that's shown as a
  contradiction: at 50 parts in a million and a round trip of 10 ms, within about four minutes. If
  the messages stop sooner, there's no warning, and a line an hour later is 179 ms out with
  `uncertainty=5`. A round trip of under a millisecond can be a contradiction too, since the logged
  times are taken as exact. The alternative is to allow for a stated drift and rounding.
- **Is the second stretch's send of an identifier one of the "bad lines of any kind"?** It's taken
  as a clash between two good lines, and is looked for only once every log has been read. So a later
  line that's out of order or can't be read is named before it. The exit code is 2 either way.

## Rules that must always hold
1. In the merged log, no message is received before it was sent, by time or by position. If its
   identifier is sent again, that means its first send.
2. Each robot's lines keep their order, across its reboots too.
3. No line is lost, repeated or changed: each is merged, unplaced or cut short, exactly once.
4. A stretch is merged only if a chain of messages joins it to the others, and otherwise is unplaced.
5. The uncertainty is honest: the true offset is in the range shown, and no narrower range is sure.
6. Logs are called contradictory only if no offsets and order fit them, and the messages shown are
   enough to see why.
7. A line that's out of order never makes a reboot.
8. A line that's cut short never changes any other line's time, range or place.

## Other rules
- Where both limits are known, the offset is halfway between them, rounded down. Otherwise the stretch
  sits as close as it can to those placed before it, as if its quickest message took no time.
- Reboots narrow the limits too, counting the length of any unplaced stretch in between, but only
  messages make a stretch placed.
- If no message joins two stretches, all are unplaced, even a single log. Of two groups with as many
  stretches, the one that comes first on the command line is merged. A stretch that's alone can't be
  the `--reference`.
- Only one group is merged. The rest are unplaced, even if the base station is among them.
- Unplaced lines are listed in the order of their logs, with no merged time.
- A contradiction anywhere, even among unplaced stretches, means that nothing is merged. Up to ten
  are shown, which share no message. One of order alone is shown only once the times fit.
  Each is the first that's found, and needn't be the shortest.
- The first line that sends an identifier again is found in the order of the logs, not of time.
- A receipt that no log sends bounds nothing, and gets a warning on standard error. A send that
  nobody received gets none.
- The first line that's out of order, or can't be read and isn't cut short, stops the run. It's named,
  and there are then no warnings. A line can't be read if it has no valid `t`, has `t`, `event` or
  `id` twice, leaves a quote open, or is a send or a receipt with no `id`.
- A log whose only line is cut short gets that warning, and not the one that it has no lines.
- Every `event=boot` starts a stretch, even one that isn't a startup's first line. A new clock can't
  have started before the old one's last line. A reboot with neither sign is missed.
- Lines end with LF or CR LF. A CR alone only parts words, so two lines that it joins are refused for
  having `t` twice. A comment with text after a CR is refused too.
- The keys are `t`, `event` and `id`, and only a `"` at the start of a key or a value opens a quote.
  So words in single quotes, in a JSON value or after a `#` in mid-line are read as keys.
- Keys, events and identifiers are compared byte for byte, apart from quotes around them. Other
  keys, other events and bare words are passed on unread.
- Blank lines and comments are left out of the output, as are a byte-order mark and the CR of CR LF.
- One file can't be given twice, even by another path or a link. A copy counts as another robot.
- A log is named by its path as it was typed. In the output, a name with a space, a quote, a `|` or
  an ASCII control character is written as a JSON string.
