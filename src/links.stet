// Turns messages and reboots into bounds on the stretches' offsets.
import ./bounds { Bound, Clocks, Offset }
import ./messages { Message }
import ./trial { Line }

pub type Kind = message | reboot

// The indexes of a send and its receipt, or of the lines on each side of a reboot.
pub data Link { kind: Kind, before: Size, after: Size }

// Links whose times no clocks fit, and how far they are from fitting. Each leads to the next.
pub data Conflict { steps: List<Link>, miss_ms: Offset }

pub spec fn is_reboot_before(lines: [Line], at: Int) -> Bool {
  1 <= at < lines.size
    and lines[at - 1].log == lines[at].log
    and lines[at - 1].stretch != lines[at].stretch
}

// Whether the logs could have come from clocks with these offsets: no message arrives before it's
// sent, and no robot starts up again before it has written its last line.
pub spec fn is_possible(lines: [Line], messages: [Message], truth: Clocks) -> Bool {
  (every message in messages {
    if lines.get(message.send) is some(send) and lines.get(message.receive) is some(receive) {
      send.time + truth.of(send.stretch) <= receive.time + truth.of(receive.stretch)
    }
  })
    and every at in 1..lines.size {
      if is_reboot_before(lines, at) {
        lines[at - 1].time + truth.of(lines[at - 1].stretch) <= truth.of(lines[at].stretch)
      }
    }
}

pub spec fn Link.is_real(self, lines: [Line], messages: [Message]) -> Bool {
  match @kind {
    :message => messages.has(Message { send: @before, receive: @after })
    :reboot => @after == @before + 1 and is_reboot_before(lines, @after)
  }
}

// Whether each step is one of the trial's messages or reboots.
pub spec fn are_real(lines: [Line], messages: [Message], steps: [Link]) -> Bool {
  every link in steps { link.is_within(lines) and link.is_real(lines, messages) }
}

pub spec fn are_among(lines: [Line], links: [Link], steps: [Link]) -> Bool {
  every link in steps { link.is_within(lines) and links.has(link) }
}

// Whether offsets fit this one link, as `is_possible` asks of them all.
pub spec fn Link.is_met(self, lines: [Line], truth: Clocks) -> Bool {
  before = lines.get(@before) else return false
  after = lines.get(@after) else return false
  match @kind {
    :message => before.time + truth.of(before.stretch) <= after.time + truth.of(after.stretch)
    :reboot => before.time + truth.of(before.stretch) <= truth.of(after.stretch)
  }
}

pub fn all(lines: [Line], messages: [Message]) -> List<Link> {
  claim every link in result { link.is_real(lines, messages) }
  claim every message in messages {
    result.has(Link { kind: :message, before: message.send, after: message.receive })
  }

  claim every at in 1..lines.size {
    if is_reboot_before(lines, at) {
      result.has(Link { kind: :reboot, before: at - 1, after: at })
    }
  }

  var links = List<Link>()
  for at in 1..lines.size {
    if lines[at - 1].log == lines[at].log and lines[at - 1].stretch != lines[at].stretch {
      links.push(Link { kind: :reboot, before: at - 1, after: at })
    }
  }

  for message in messages {
    links.push(Link { kind: :message, before: message.send, after: message.receive })
  }

  links
}

pub fn Link.bound(self, lines: [Line]) -> Bound {
  require @before < lines.size, @after < lines.size
  claim never panics
  claim every truth: Clocks { truth.meets(result) == @is_met(lines, truth) }

  before = lines[@before]
  after = lines[@after]

  // It's the new clock's zero, and not only its first line, that follows a reboot.
  arrival = match @kind {
    :message => after.time
    :reboot => 0
  }

  Bound { earlier: before.stretch, later: after.stretch, gap: Offset(before.time) - arrival }
}

// The stretches that it leads from and to.
pub fn Link.route(self, lines: [Line]) -> (Size, Size) {
  (lines[@before].stretch, lines[@after].stretch)
}

pub spec fn Link.is_within(self, lines: [Line]) -> Bool {
  @before < lines.size and @after < lines.size
}

pub spec fn implies(strong: Bound, weak: Bound) -> Bool {
  strong.earlier == weak.earlier and strong.later == weak.later and strong.gap >= weak.gap
}

// Keeps one link from each stretch to each other one: the one whose bound implies the rest.
pub fn tightest(lines: [Line], links: [Link]) -> List<Link> {
  claim every link in result { links.has(link) }
  claim every link in links {
    any kept in result { implies(kept.bound(lines), link.bound(lines)) }
  }

  var best = Map<(Size, Size), Link>()
  for at, link in links {
    invariant every pair, kept in best {
      links.has(kept)
        and kept.is_within(lines)
        and pair == (lines[kept.before].stretch, lines[kept.after].stretch)
    }

    invariant every seen in links[..at] {
      seen.is_within(lines)
        and best.get((lines[seen.before].stretch, lines[seen.after].stretch)) is some(kept)
        and implies(kept.bound(lines), seen.bound(lines))
    }

    bound = link.bound(lines)
    pair = (bound.earlier, bound.later)
    if best.get(pair) is some(rival) and rival.bound(lines).gap >= bound.gap { continue }
    best[pair] = link
  }

  best.values()
}
