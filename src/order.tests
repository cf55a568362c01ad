import ./samples { with_trial }

fn order_of(texts: [Str], offsets: [Offset]) -> List<Size> {
  with_trial(texts, (trial, matched) => {
    by_time(trial.lines, matched, trial.lines.map(line => line.time + offsets[line.stretch]))
  })
}

test "lines are ordered by their time plus their offset" {
  expect order_of(["t=10\nt=30", "t=100\nt=120"], [0, -80]) == [0, 2, 1, 3]
}

test "within one millisecond, a send still comes before its receipt" {
  expect order_of(
    [
      "t=5 event=recv id=x\nt=5 event=send id=y\nt=5",
      "t=5\nt=5 event=send id=x\nt=5 event=recv id=y",
    ],
    [0, 0],
  ) == [3, 4, 0, 1, 2, 5]
}

test "two replies that each come before the other are a circle, though their times fit" {
  expect order_of(
    ["t=5 event=recv id=x\nt=5\nt=5 event=send id=y", "t=5 event=recv id=y\nt=5 event=send id=x"],
    [0, 0],
  ) fails Circle {
    links: [
      Link { kind: :message, before: 2, after: 3 },
      Link { kind: :message, before: 4, after: 0 },
    ],
  }
}

test "a circle may pass through a reboot" {
  expect order_of(
    ["t=0 event=recv id=x\nt=0 event=boot\nt=0 event=send id=x"],
    [0, 0],
  ) fails Circle {
    links: [
      Link { kind: :message, before: 2, after: 0 },
      Link { kind: :reboot, before: 0, after: 1 },
    ],
  }
}

test "the check of a circle refuses links that are missing, made up or don't meet" {
  texts = ["t=5 event=recv id=x\nt=5 event=send id=y", "t=5 event=recv id=y\nt=5 event=send id=x"]
  x = Link { kind: :message, before: 3, after: 0 }
  y = Link { kind: :message, before: 1, after: 2 }
  with_trial(texts, (trial, matched) => {
    expect Circle { links: [x, y] }.is_real(trial.lines, matched)
    expect not Circle { links: [] }.is_real(trial.lines, matched)
    expect not Circle { links: [each(x, y)] }.is_real(trial.lines, matched)
    expect not Circle { links: [x, Link { ..y, kind: :reboot }] }.is_real(trial.lines, matched)
    expect not Circle { links: [Link { ..x, before: 1 }] }.is_real(trial.lines, matched)
  })
}
