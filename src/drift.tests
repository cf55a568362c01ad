import ./samples { with_trial }

fn estimates_of(texts: [Str], ppm: Ppm) -> List<Estimate> {
  allowance = Allowance { ppm, reference: 0 }
  with_trial(texts, (trial, matched) => {
    allowance.estimate(trial, matched, allowance.solve(trial, links.all(trial.lines, matched))).0
  })
}

fn conflict_of(texts: [Str], ppm: Ppm, reference: Size? = 0) -> Conflict? {
  with_trial(texts, (trial, matched) => {
    Allowance { ppm, reference }.conflict(trial, links.all(trial.lines, matched))
  })
}

const ping = "t=1000 event=send id=ping\nt=1010 event=recv id=pong"

test "the limits widen with the time from the messages, but not the reference's" {
  pong = "t=0\nt=104 event=recv id=ping\nt=104 event=send id=pong\nt=1104"
  expect estimates_of([ping, pong], 10_000) == [
    Estimate { offset: 0, low: 0, high: 0 },
    Estimate { offset: 0, low: 0, high: 0 },
    Estimate { offset: 901, low: 894, high: 908 },
    Estimate { offset: 901, low: 896, high: 906 },
    Estimate { offset: 901, low: 896, high: 906 },
    Estimate { offset: 901, low: 886, high: 916 },
  ]
}

test "a half goes down, and the least bit more goes up" {
  ms = Offset(each(-2..2))
  half = ms * ticks_per_ms + ticks_per_ms / 2
  expect nearest_ms(half) == ms and nearest_ms(half + 1) == ms + 1
}

test "halfway is exact, though the limits are an odd number of millionths apart" {
  // The middle line's offset is from 895.999999 to 897.000002, so halfway is 896.5000005.
  base = "t=1000 event=send id=ping\nt=1004 event=recv id=pong"
  robot = "t=104 event=recv id=ping\nt=105\nt=107 event=send id=pong"
  expect estimates_of([base, robot], 1)[3] == Estimate { offset: 897, low: 895, high: 898 }
}

test "a clock may drift between its startup and its first line" {
  base = "t=1000 event=send id=x\nt=1900 event=recv id=y"
  robot = "t=5 event=recv id=x\nt=1000 event=boot\nt=1000 event=send id=y"
  expect conflict_of([base, robot], 100_000) is none
  expect conflict_of([base, robot], 99_999) == Conflict {
    steps: [
      Link { kind: :message, before: 0, after: 2 },
      Link { kind: :reboot, before: 2, after: 3 },
      Link { kind: :message, before: 4, after: 1 },
    ],
    miss_ms: 1,
  }
}

test "which clock is held still decides what fits" {
  slow = "t=0 event=send id=x\nt=900 event=recv id=y"
  fast = "t=0 event=recv id=x\nt=1000 event=send id=y"
  expect conflict_of([slow, fast], 100_000, 0) is none
  expect conflict_of([slow, fast], 100_000, 1)?.miss_ms == 10
}

test "a conflict is found among stretches that nothing ties to the reference" {
  backward = "t=1 event=recv id=x\nt=101 event=send id=x"
  expect conflict_of(["t=5", backward], 100_000, each<Size?>(0, none))
    == Conflict { steps: [Link { kind: :message, before: 2, after: 1 }], miss_ms: 90 }
}
