// Matches received messages to sent ones by their identifiers.
import ./trial { Line }

// The indexes of the lines that sent and received it. A broadcast has one for each receipt.
pub data Message { send: Size, receive: Size }

pub data Traffic {
  messages: List<Message>,
  never_sent: List<Size>,  // the lines that receive what no line sends
}

// The indexes of two lines, in different stretches, that send the same identifier.
pub data ReusedId { first: Size, second: Size }

spec fn is_first_send(lines: [Line], at: Int, id: [u8]) -> Bool {
  0 <= at < lines.size
    and sends(lines[at], id)
    and every earlier in 0..at { not sends(lines[earlier], id) }
}

spec fn sends(line: Line, id: [u8]) -> Bool { line.event is :send(sent) and sent == id }

// Whether these two lines send one identifier from different stretches.
spec fn is_reuse(lines: [Line], first: Int, second: Int) -> Bool {
  0 <= first < second < lines.size
    and lines[first].event is :send(id)
    and sends(lines[second], id)
    and lines[first].stretch != lines[second].stretch
}

spec fn has_no_reuse(lines: [Line]) -> Bool {
  every second in 0..lines.size {
    every first in 0..second { not is_reuse(lines, first, second) }
  }
}

pub fn match_up(lines: [Line]) -> Traffic {
  // Each message is a receipt and the first send of its identifier.
  claim if succeeds {
    every message in result.messages {
      message.receive < lines.size
        and lines[message.receive].event is :receive(id)
        and is_first_send(lines, message.send, id)
    }
  }

  // No receipt is left out if any line sends its identifier.
  claim if succeeds {
    every at, line in lines {
      if line.event is :receive(id) and lines.any(other => sends(other, id)) {
        any message in result.messages { message.receive == at }
      }
    }
  }

  // The logs are refused just if two stretches send one identifier, and never for a retry.
  claim if fails reused { is_reuse(lines, reused.first, reused.second) }
  claim if succeeds { has_no_reuse(lines) }

  senders = first_sends(lines)
  var messages = List<Message>(), never_sent = List<Size>()
  for at, line in lines {
    :receive(id) = line.event else continue
    if senders.get(id) is some(send) {
      messages.push(Message { send, receive: at })
    } else {
      never_sent.push(at)
    }
  }

  Traffic { messages, never_sent }
}

// Any of a message's tries may be the one that arrived, so only the first is sure to come before.
fn first_sends(lines: [Line]) -> Map<List<u8>, Size> {
  claim if succeeds {
    every id, at in result { is_first_send(lines, at, id) }
  }

  claim if succeeds {
    every line in lines {
      if line.event is :send(id) { result.has(id) }
    }
  }

  claim if fails reused { is_reuse(lines, reused.first, reused.second) }
  claim if succeeds { has_no_reuse(lines) }

  var senders = Map<List<u8>, Size>()
  for at, line in lines {
    invariant every id, first in senders { first < at and is_first_send(lines, first, id) }
    invariant every seen in lines[..at] {
      if seen.event is :send(id) {
        senders.get(id) is some(first) and lines[first].stretch == seen.stretch
      }
    }

    :send(id) = line.event else continue
    if senders.get(id) is some(first) {
      if lines[first].stretch != line.stretch { fail ReusedId { first, second: at } }
    } else {
      senders[id] = at
    }
  }

  senders
}
