import ./samples { with_trial }

fn align_logs(
  texts: [Str],
  reference: Size? = none,
  ppm: Ppm? = none,
  zero: Size? = none,
) -> Alignment {
  with_trial(texts, (trial, matched) => align(trial, matched, reference, ppm, zero))
}

fn Alignment.by_stretch(self) -> List<Estimate> {
  :fixed(estimates) = @estimates else panic("the offsets aren't fixed")
  estimates
}

const ping = "t=1000 event=send id=ping\nt=1030 event=recv id=pong"
const pong = "t=110 event=recv id=ping\nt=120 event=send id=pong"

test "a round trip bounds the offset on both sides" {
  alignment = align_logs([ping, pong])
  expect alignment.by_stretch()[1] == Estimate { offset: 900, low: 890, high: 910 }
  expect alignment.merged == [0, 2, 3, 1] and alignment.unplaced == []
}

test "any stretch with messages can be the reference" {
  expect align_logs([ping, pong], 1).by_stretch()[0]
    == Estimate { offset: -900, low: -910, high: -890 }
  expect align_logs([ping, pong, "t=1"], 2) fails LoneReference { stretch: 2 }
}

test "from a robot's line, it's the reference's times that are uncertain" {
  alignment = align_logs([ping, pong], zero: 3)
  expect alignment.reference == 0 and alignment.times == [-20, 10, -10, 0]
  expect alignment.by_stretch() == [
    Estimate { offset: -1020, low: -1030, high: -1010 },
    Estimate { offset: -120, low: -120, high: -120 },
  ]
}

test "the reference still doesn't drift when time counts from another clock's line" {
  alignment = align_logs(["{ping}\nt=9000", "{pong}\nt=1120"], ppm: 10_000, zero: 5)
  expect alignment.estimates == :drifting(10_000, [
    Estimate { offset: -2020, low: -2040, high: -1999 },
    Estimate { offset: -2020, low: -2040, high: -1999 },
    Estimate { offset: -2020, low: -2040, high: -1999 },
    Estimate { offset: -1120, low: -1131, high: -1109 },
    Estimate { offset: -1120, low: -1130, high: -1110 },
    Estimate { offset: -1120, low: -1120, high: -1120 },
  ])
}

test "time can't count from an unplaced line, even in logs that contradict each other" {
  ppm = each<Ppm?>(none, 100)
  reply = each(pong, "t=110 event=recv id=ping\nt=900 event=send id=pong")
  expect align_logs([ping, reply, "t=1"], none, ppm, 4) fails UnplacedZero { line: 4 }
  expect align_logs(["t=1"], none, ppm, 0) fails UnplacedZero { line: 0 }
}

test "a silent stretch is unplaced, but its length still parts its neighbors" {
  alignment = align_logs([
    "t=100 event=recv id=x\nt=9000 event=recv id=y",
    "t=100 event=send id=x\nt=50\nt=5000\nt=10 event=send id=y",
  ])
  expect alignment.is_placed == [true, true, false, true]
  expect alignment.merged == [2, 0, 5, 1] and alignment.unplaced == [3, 4]
  expect align_logs([
    "t=100 event=send id=x\nt=4000 event=recv id=y",
    "t=100 event=recv id=x\nt=50\nt=5000\nt=10 event=send id=y",
  ]) fails Contradiction.timing(none, _)
}

test "without messages, nothing is placed" {
  alignment = align_logs(["t=1", "t=2"])
  expect alignment.reference is none and alignment.merged == [] and alignment.unplaced == [0, 1]
}

// Makes a base station, and robots whose replies all come too soon. Counts the loops that are
// shown.
fn loops_shown(robot_count: Size, ppm: Ppm?) -> Size {
  var texts: List<Text> = [""]
  for robot in 0..robot_count {
    texts[0].add("t=5 event=send id=to{robot}\nt=5 event=recv id=from{robot}\n")
    texts.push("t=1 event=recv id=to{robot}\nt=2 event=send id=from{robot}")
  }

  count_loops(texts.map(text => text[..]), ppm)
}

fn count_loops(texts: [Str], ppm: Ppm?) -> Size {
  _ = align_logs(texts, none, ppm) catch Contradiction(found) {
    return match found {
      :timing(_, conflicts) => conflicts.size
      :order(_) => panic("the times don't fit")
    }
  }

  0
}

test "separate contradictions are all found, up to ten" {
  ppm = each<Ppm?>(none, 100)
  expect loops_shown(0, ppm) == 0 and loops_shown(3, ppm) == 3 and loops_shown(11, ppm) == 10
}

test "a robot's own contradiction is found, though it heard the bad broadcast too" {
  base = "t=1000 event=recv id=hi\nt=7000 event=send id=job\nt=7010 event=recv id=ack\n"
    + "t=9000 event=send id=halt"
  zed = "t=100 event=recv id=job\nt=900 event=send id=ack\nt=1000 event=recv id=halt"
  amy = "t=100 event=send id=hi\nt=200 event=recv id=halt"
  expect count_loops([base, zed, amy], none) == 2 and count_loops([base, amy, zed], none) == 2

  // With drift, the first that's found is `halt` against `ack`, and the others each share one.
  expect count_loops([base, zed, amy], 100) == 1
}

fn offsets_of(texts: [Str]) -> List<Offset> {
  align_logs(texts, 0).by_stretch().map(each => each.offset)
}

test "a reboot still limits a stretch that its message pins, even through a silent one" {
  offsets = offsets_of([
    "t=1000 event=send id=x\nt=1100 event=send id=y",
    "t=10 event=recv id=x\nt=0 event=boot\nt=5000\nt=10 event=recv id=y",
  ])
  expect offsets[1] == 990 and offsets[3] == 6000
}

test "a message to a robot's own next startup pins it, though the reboot is tighter" {
  expect offsets_of([
    "t=10 event=send id=x\nt=900\nt=5 event=recv id=x\nt=50 event=recv id=y",
    "t=7 event=send id=y",
  ]) == [0, 900, 943]
}

test "an unplaced stretch that has both limits doesn't hold a placed one from its message" {
  offsets = offsets_of([
    "t=0 event=send id=x\nt=0 event=recv id=v\nt=100 event=send id=z\nt=9000 event=recv id=y",
    "t=0 event=recv id=x\nt=0 event=send id=v\nt=0 event=boot\nt=0 event=send id=w\n"
      + "t=0 event=boot\nt=0 event=send id=y",
    "t=0 event=recv id=w\nt=0 event=boot\nt=0 event=recv id=z",
  ])
  expect offsets[5] == 100
}
