// Matches received messages to sent ones by their identifiers.
import ./trial { Line }

// The indexes of the lines that sent and received it. A broadcast has one for each receipt.
pub data Message { send: Size, receive: Size }

pub data Traffic {
  messages: List<Message>,
  never_sent: List<Size>,  // the lines that receive what no line sends
  sent_again: List<Size>,  // the second send of each identifier that has one
}

// The indexes of two lines, in different stretches, that send the same identifier.
pub data ReusedId { first: Size, second: Size }

spec fn is_first_send(lines: [Line], at: Int, id: [u8]) -> Bool {
  0 <= at < lines.size
    and sends(lines[at], id)
    and every earlier in 0..at { not sends(lines[earlier], id) }
}

spec fn sends(line: Line, id: [u8]) -> Bool { line.event is :send(sent) and sent == id }

spec fn is_second_send(lines: [Line], at: Int) -> Bool {
  0 <= at < lines.size and lines[at].event is :send(id) and any first in 0..at {
    is_first_send(lines, first, id)
      and every between in first + 1..at { not sends(lines[between], id) }
  }
}

// Whether these are just the second sends among the lines before `end`, once each and in order.
spec fn are_second_sends(lines: [Line], end: Int, found: [Size]) -> Bool {
  (every at in found { at < end })
    and (every at in 0..end { found.has(at) == is_second_send(lines, at) })
    and every at in 1..found.size { found[at - 1] < found[at] }
}

// Whether these two lines send one identifier from different stretches.
spec fn is_reuse(lines: [Line], first: Int, second: Int) -> Bool {
  0 <= first < second < lines.size
    and lines[first].event is :send(id)
    and sends(lines[second], id)
    and lines[first].stretch != lines[second].stretch
}

spec fn has_no_reuse(lines: [Line]) -> Bool {
  every second in 0..lines.size {
    every first in 0..second { not is_reuse(lines, first, second) }
  }
}

pub fn match_up(lines: [Line]) -> Traffic {
  // Each message is a receipt and the first send of its identifier.
  claim if succeeds {
    every message in result.messages {
      message.receive < lines.size
        and lines[message.receive].event is :receive(id)
        and is_first_send(lines, message.send, id)
    }
  }

  // No receipt is left out if any line sends its identifier.
  claim if succeeds {
    every at, line in lines {
      if line.event is :receive(id) and lines.any(other => sends(other, id)) {
        any message in result.messages { message.receive == at }
      }
    }
  }

  // The logs are refused just if two stretches send one identifier, and never for a retry.
  claim if fails reused { is_reuse(lines, reused.first, reused.second) }
  claim if succeeds { has_no_reuse(lines) }

  // No identifier is sent again unnoticed, and none is counted twice.
  claim if succeeds { are_second_sends(lines, lines.size, result.sent_again) }

  (senders, sent_again) = find_sends(lines)
  var messages = List<Message>(), never_sent = List<Size>()
  for at, line in lines {
    :receive(id) = line.event else continue
    if senders.get(id) is some(send) {
      messages.push(Message { send, receive: at })
    } else {
      never_sent.push(at)
    }
  }

  Traffic { messages, never_sent, sent_again }
}

// Returns each identifier's first send, and the second sends. Any of a message's tries may be the
// one that arrived, so only the first is sure to come before.
fn find_sends(lines: [Line]) -> (Map<List<u8>, Size>, List<Size>) {
  claim if succeeds {
    every id, at in result.0 { is_first_send(lines, at, id) }
  }

  claim if succeeds {
    every line in lines {
      if line.event is :send(id) { result.0.has(id) }
    }
  }

  claim if fails reused { is_reuse(lines, reused.first, reused.second) }
  claim if succeeds { has_no_reuse(lines) }
  claim if succeeds { are_second_sends(lines, lines.size, result.1) }

  var senders = Map<List<u8>, Size>(), retried = Set<Size>(), sent_again = List<Size>()
  for at, line in lines {
    invariant every id, first in senders { first < at and is_first_send(lines, first, id) }
    invariant every seen in lines[..at] {
      if seen.event is :send(id) {
        senders.get(id) is some(first) and lines[first].stretch == seen.stretch
      }
    }

    invariant every first in retried { first < at }
    invariant every id, first in senders {
      retried.has(first) == any later in first + 1..at { sends(lines[later], id) }
    }

    invariant are_second_sends(lines, at, sent_again)

    :send(id) = line.event else continue
    if senders.get(id) is some(first) {
      if lines[first].stretch != line.stretch { fail ReusedId { first, second: at } }
      if retried.add(first) { sent_again.push(at) }
    } else {
      senders[id] = at
    }
  }

  (senders, sent_again)
}
