import ./samples { logs_of }
import ./trial { Trial }

fn traffic_of(texts: [Str]) -> Traffic {
  logs = logs_of(texts)
  match_up(Trial.read(logs).lines)
}

test "a receipt is matched even if its sender's log comes later" {
  expect traffic_of(["t=1 event=recv id=x", "t=1 event=send id=y\nt=2 event=send id=x"])
    == Traffic { messages: [Message { send: 2, receive: 0 }], never_sent: [], sent_again: [] }
}

test "each receipt of a broadcast is matched" {
  traffic = traffic_of(["t=1 event=send id=x", "t=1 event=recv id=x", "t=1 event=recv id=x"])
  expect traffic.messages == [Message { send: 0, receive: 1 }, Message { send: 0, receive: 2 }]
}

test "a message that was tried twice is matched to its first try" {
  traffic = traffic_of(["t=1 event=send id=x\nt=9 event=send id=x", "t=1 event=recv id=x"])
  expect traffic.messages == [Message { send: 0, receive: 2 }] and traffic.sent_again == [1]
}

test "a receipt that nobody sent is set aside" {
  expect traffic_of(["t=1 event=send id=X", "t=1 event=recv id=x"])
    == Traffic { messages: [], never_sent: [1], sent_again: [] }
}

test "an identifier that two stretches send is refused" {
  expect traffic_of(["t=1 event=send id=x", "t=1 event=send id=x"]) fails ReusedId {
    first: 0,
    second: 1,
  }

  expect traffic_of(["t=9 event=send id=x\nt=1 event=send id=x"]) fails ReusedId {
    first: 0,
    second: 1,
  }
}
