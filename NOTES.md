# Notes

## Open questions about the spec
- **Do the clocks drift?** The spec speaks only of offsets, so a stretch has one offset from start
  to end. If two clocks drift apart by more than a message takes there and back, that's shown as a
  contradiction, with its size in milliseconds. Long trials on a fast network may meet this.
- **What are the keys called?** The spec gives none. They are `t`, `event` and `id`.
- **Can an identifier be sent twice?** Within one stretch it's taken as a retry, and a receipt only
  has to follow the first try. If two stretches send it, the logs are refused, since a guess at
  which one was received could give a wrong offset.
- **Is every step back in time a reboot?** It's taken as one, however small, and the new clock can't
  have started before the old one's last line. A logger that writes its lines out of order will
  therefore show reboots that never happened, and usually a contradiction.
- **What if the stretches form several groups, with no message between them?** There is one merged
  log, so one group is merged, and the rest are unplaced.

## Rules that must always hold
1. In the merged log, no message is received before it was sent, by time or by position.
2. Each robot's lines keep their order, across its reboots too.
3. No line is lost, repeated or changed: each is either in the merged log or listed as unplaced.
4. A stretch is merged only if a chain of messages joins it to the others, and otherwise is unplaced.
5. The uncertainty is honest: the true offset is in the range shown, and no narrower range is sure.
6. Logs are called contradictory only if no offsets and order fit them, and the messages shown are
   enough to see why.

## Other rules
