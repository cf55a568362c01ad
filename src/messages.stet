// Matches received messages to sent ones by their identifiers.
import ./trial { Line }

// The indexes of the lines that sent and received it. A broadcast has one for each receipt.
pub data Message { send: Size, receive: Size }

pub data Traffic {
  messages: List<Message>,
  never_sent: List<Size>,  // the lines that receive what no line sends
}

// The indexes of two lines, in different stretches, that send the same identifier.
pub data ReusedId { first: Size, second: Size }

pub fn match_up(lines: [Line]) -> Traffic {
  senders = first_sends(lines)
  var messages = List<Message>(), never_sent = List<Size>()
  for at, line in lines {
    :receive(id) = line.event else continue
    if senders.get(id) is some(send) {
      messages.push(Message { send, receive: at })
    } else {
      never_sent.push(at)
    }
  }

  Traffic { messages, never_sent }
}

// Any of a message's tries may be the one that arrived, so only the first is sure to come before.
fn first_sends(lines: [Line]) -> Map<List<u8>, Size> {
  var senders = Map<List<u8>, Size>()
  for at, line in lines {
    :send(id) = line.event else continue
    if senders.get(id) is some(first) {
      if lines[first].stretch != line.stretch { fail ReusedId { first, second: at } }
    } else {
      senders[id] = at
    }
  }

  senders
}
