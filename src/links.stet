// Turns messages and reboots into bounds on the stretches' offsets.
import ./bounds { Bound, Offset }
import ./messages { Message }
import ./trial { Line }

pub type Kind = message | reboot

// The indexes of a send and its receipt, or of the lines on each side of a reboot.
pub data Link { kind: Kind, before: Size, after: Size }

pub fn all(lines: [Line], messages: [Message]) -> List<Link> {
  var links = List<Link>()
  for at in 1..lines.size {
    if lines[at - 1].log == lines[at].log and lines[at - 1].stretch != lines[at].stretch {
      links.push(Link { kind: :reboot, before: at - 1, after: at })
    }
  }

  for message in messages {
    links.push(Link { kind: :message, before: message.send, after: message.receive })
  }

  links
}

pub fn Link.bound(self, lines: [Line]) -> Bound {
  before = lines[@before]
  after = lines[@after]

  // It's the new clock's zero, and not only its first line, that follows a reboot.
  arrival = match @kind {
    :message => after.time
    :reboot => 0
  }

  Bound { earlier: before.stretch, later: after.stretch, gap: Offset(before.time) - arrival }
}

// Keeps one link from each stretch to each other one: the one whose bound implies the rest.
pub fn tightest(lines: [Line], links: [Link]) -> List<Link> {
  var best = Map<(Size, Size), Link>()
  for link in links {
    bound = link.bound(lines)
    pair = (bound.earlier, bound.later)
    if best.get(pair) is some(rival) and rival.bound(lines).gap >= bound.gap { continue }
    best[pair] = link
  }

  best.values()
}
