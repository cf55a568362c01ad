import ./samples { with_trial }

fn groups_of(texts: [Str]) -> Groups {
  with_trial(texts, (trial, matched) => Groups.of(trial, matched))
}

test "a chain may pass through other stretches, and go against its messages" {
  groups = groups_of([
    "t=1 event=send id=x",
    "t=1 event=recv id=x\nt=1 event=recv id=y",
    "t=1 event=send id=y",
  ])
  expect groups.are_joined(0, 2) and not groups.is_alone(2)
}

test "neither a reboot nor a message to itself joins a stretch to the others" {
  groups = groups_of(["t=5 event=send id=x\nt=6 event=recv id=x\nt=1"])
  expect groups.is_alone(0) and groups.is_alone(1) and not groups.are_joined(0, 1)
  expect groups.best_reference() is none
}

test "the reference is in the largest group, and the first wins a tie" {
  send_x = "t=1 event=send id=x"
  send_y = "t=1 event=send id=y"
  receive_x = "t=1 event=recv id=x"
  receive_y = "t=1 event=recv id=y"
  expect groups_of(["t=1", receive_x, send_y, receive_y, send_x]).best_reference() == 1
  expect groups_of([send_x, receive_x, receive_y, send_y, receive_y]).best_reference() == 2
  expect groups_of([""]).best_reference() is none
}
