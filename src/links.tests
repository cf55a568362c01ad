import ./samples { with_trial }

fn bounds_of(texts: [Str]) -> List<Bound> {
  with_trial(texts, (trial, matched) => {
    tightest(trial.lines, all(trial.lines, matched)).map(link => link.bound(trial.lines))
  })
}

test "the quickest message in each direction sets the bound" {
  expect bounds_of([
    "t=100 event=send id=x\nt=200 event=send id=y\nt=300 event=send id=z\nt=400 event=recv id=r",
    "t=19 event=recv id=x\nt=112 event=recv id=y\nt=215 event=recv id=z\nt=305 event=send id=r",
  ]) == [Bound { earlier: 1, later: 0, gap: -95 }, Bound { earlier: 0, later: 1, gap: 88 }]
}

test "a clock starts after the last line before its reboot, and other logs aren't bound by it" {
  expect bounds_of(["t=10\nt=70\nt=20", "t=5"]) == [Bound { earlier: 0, later: 1, gap: 70 }]
}
