// Contradictions, with fixed offsets and then with --drift.
import server/scenarios { CommandResult, run_command, write_file }
import ./fixtures { contradicted, gaining_amy, two_rounds, with_tool, write_round_trip }

fn contradicted_with_drift(stdout: Str) -> CommandResult {
  stderr = "clock-align: the logs contradict each other, so nothing was merged\n"
  CommandResult { exit_code: 1, stdout, stderr }
}

// Ten robots receive `halt` too early. Returns the names of the logs.
fn write_bad_broadcast(zed_log: Str) -> Text {
  var base = "", names = "base.log"
  for robot in 0..10 {
    base.add("t=1000 event=recv id=hi{robot}\n")
    names.add(" r{robot}.log")
    write_file("r{robot}.log", "t=100 event=send id=hi{robot}\nt=200 event=recv id=halt\n")
  }

  base.add("t=5000 event=send id=halt\nt=6000 event=send id=job\nt=6010 event=recv id=ack\n")
  write_file("base.log", base)
  write_file("zed.log", zed_log)
  "{names} zed.log"
}

test "a reply that came too soon is shown with its request" with scenarios {
  with_tool(() => {
    write_round_trip()
    write_file("b", "t=110 event=recv id=ping\nt=150 event=send id=pong\n")
    expect run_command("a b") == contradicted("""
      # Contradiction. No offsets fit all of these, and they miss by 10 ms.
      # This message says that b#1 started at least 890 ms after a#1:
      stretch=a#1 line=1 | t=1000 event=send id=ping
      stretch=b#1 line=1 | t=110 event=recv id=ping
      # This message says that b#1 started at most 880 ms after a#1:
      stretch=b#1 line=2 | t=150 event=send id=pong
      stretch=a#1 line=2 | t=1030 event=recv id=pong

      # There may be other contradictions behind these.

      """)
  })
}

test "a reboot is shown if it's part of the contradiction" with scenarios {
  with_tool(() => {
    write_round_trip()
    write_file("b", "t=110 event=recv id=ping\nt=100 event=send id=pong\n")
    expect run_command("a b") == contradicted("""
      # Contradiction. No offsets fit all of these, and they miss by 70 ms.
      # This message says that b#1 started at least 890 ms after a#1:
      stretch=a#1 line=1 | t=1000 event=send id=ping
      stretch=b#1 line=1 | t=110 event=recv id=ping
      # This reboot says that b#2 started at least 110 ms after b#1:
      stretch=b#1 line=1 | t=110 event=recv id=ping
      stretch=b#2 line=2 | t=100 event=send id=pong
      # This message says that b#2 started at most 930 ms after a#1:
      stretch=b#2 line=2 | t=100 event=send id=pong
      stretch=a#1 line=2 | t=1030 event=recv id=pong

      # There may be other contradictions behind these.

      """)
  })
}

test "a contradiction counts the whole uptime before an event=boot line" with scenarios {
  with_tool(() => {
    write_file("base.log", "t=10000 event=send id=m\nt=15000 event=recv id=a\n")
    write_file(
      "amy.log",
      "t=2000 event=recv id=m\nt=6000 battery=5\nt=1000 event=boot\nt=3000 event=send id=a\n",
    )
    expect run_command("base.log amy.log") == contradicted("""
      # Contradiction. No offsets fit all of these, and they miss by 2000 ms.
      # This message says that amy.log#1 started at least 8000 ms after base.log#1:
      stretch=base.log#1 line=1 | t=10000 event=send id=m
      stretch=amy.log#1 line=1 | t=2000 event=recv id=m
      # This reboot says that amy.log#2 started at least 6000 ms after amy.log#1:
      stretch=amy.log#1 line=2 | t=6000 battery=5
      stretch=amy.log#2 line=3 | t=1000 event=boot
      # This message says that amy.log#2 started at most 12000 ms after base.log#1:
      stretch=amy.log#2 line=4 | t=3000 event=send id=a
      stretch=base.log#1 line=2 | t=15000 event=recv id=a

      # There may be other contradictions behind these.

      """)
  })
}

test "a message to itself can contradict one log, by its times or by its order" with scenarios {
  with_tool(() => {
    write_file("a", "t=1 event=recv id=x\nt=4 event=send id=x\n")
    expect run_command("a").stdout
      .contains("# This message says that it arrived 3 ms before it left:")
    write_file("a", "t=1 event=recv id=x\nt=1 event=send id=x\n")
    expect run_command("a") == contradicted("""
      # Contradiction. Each of these comes before the next, and the last before the first.
      # A message:
      stretch=a#1 line=2 | t=1 event=send id=x
      stretch=a#1 line=1 | t=1 event=recv id=x

      """)
  })
}

test "two replies that each come before the other contradict, though their times fit"
    with scenarios {
  with_tool(() => {
    write_file("base.log", "t=500 event=recv id=x\nt=500 event=send id=y\n")
    write_file("amy.log", "t=70 event=recv id=y\nt=70 event=send id=x\n")
    expect run_command("base.log amy.log") == contradicted("""
      # Contradiction. Each of these comes before the next, and the last before the first.
      # A message:
      stretch=base.log#1 line=2 | t=500 event=send id=y
      stretch=amy.log#1 line=1 | t=70 event=recv id=y
      # A message:
      stretch=amy.log#1 line=2 | t=70 event=send id=x
      stretch=base.log#1 line=1 | t=500 event=recv id=x

      """)
  })
}

test "one bad broadcast doesn't hide another robot's contradiction" with scenarios {
  with_tool(() => {
    names = write_bad_broadcast("t=100 event=recv id=job\nt=900 event=send id=ack\n")
    expect run_command(names) == contradicted("""
      # Contradiction. No offsets fit all of these, and they miss by 3900 ms.
      # This message says that r9.log#1 started at least 4800 ms after base.log#1:
      stretch=base.log#1 line=11 | t=5000 event=send id=halt
      stretch=r9.log#1 line=2 | t=200 event=recv id=halt
      # This message says that r9.log#1 started at most 900 ms after base.log#1:
      stretch=r9.log#1 line=1 | t=100 event=send id=hi9
      stretch=base.log#1 line=10 | t=1000 event=recv id=hi9

      # Contradiction. No offsets fit all of these, and they miss by 790 ms.
      # This message says that zed.log#1 started at least 5900 ms after base.log#1:
      stretch=base.log#1 line=12 | t=6000 event=send id=job
      stretch=zed.log#1 line=1 | t=100 event=recv id=job
      # This message says that zed.log#1 started at most 5110 ms after base.log#1:
      stretch=zed.log#1 line=2 | t=900 event=send id=ack
      stretch=base.log#1 line=13 | t=6010 event=recv id=ack

      # There may be other contradictions behind these.

      """)

    drifting = run_command("--drift 50 {names}").stdout
    expect drifting.count("# Contradiction.") == 2 and drifting.count("event=send id=halt") == 1
    expect drifting.contains("they miss by 790 ms")
  })
}

test "without --drift, clocks that drift are a contradiction, which suggests it" with scenarios {
  with_tool(() => {
    write_file("base.log", two_rounds)
    write_file("amy.log", gaining_amy)
    expect run_command("base.log amy.log") == contradicted("""
      # Contradiction. No offsets fit all of these, and they miss by 22 ms.
      # This message says that amy.log#1 started at least 39996 ms after base.log#1:
      stretch=base.log#1 line=1 | t=100000 event=send id=m1
      stretch=amy.log#1 line=1 | t=60004 event=recv id=m1
      # This message says that amy.log#1 started at most 39974 ms after base.log#1:
      stretch=amy.log#1 line=5 | t=660036 event=send id=a2
      stretch=base.log#1 line=4 | t=700010 event=recv id=a2

      # There may be other contradictions behind these.

      """)
  })
}

test "too small a drift is a contradiction" with scenarios {
  with_tool(() => {
    write_file("base.log", two_rounds)
    write_file("amy.log", gaining_amy)
    expect run_command("--drift 20 base.log amy.log") == contradicted_with_drift("""
      # Contradiction. No clocks that drift by 20 ppm fit all of these, and they miss by 10 ms.
      # A message:
      stretch=base.log#1 line=1 | t=100000 event=send id=m1
      stretch=amy.log#1 line=1 | t=60004 event=recv id=m1
      # A message:
      stretch=amy.log#1 line=5 | t=660036 event=send id=a2
      stretch=base.log#1 line=4 | t=700010 event=recv id=a2

      # There may be other contradictions behind these.
      # These logs fit with --drift 37.

      """)
  })
}

test "a contradiction with --drift may pass through a reboot" with scenarios {
  with_tool(() => {
    write_file("base.log", "t=100000 event=send id=m1\nt=105000 event=recv id=a1\n")
    write_file(
      "amy.log",
      """
        t=60004 event=recv id=m1
        t=64004 battery=5
        t=1000 event=boot
        t=3000 event=send id=a1

        """,
    )
    expect run_command("--drift 100 base.log amy.log") == contradicted_with_drift("""
      # Contradiction. No clocks that drift by 100 ppm fit all of these, and they miss by 2000 ms.
      # A message:
      stretch=base.log#1 line=1 | t=100000 event=send id=m1
      stretch=amy.log#1 line=1 | t=60004 event=recv id=m1
      # A reboot:
      stretch=amy.log#1 line=2 | t=64004 battery=5
      stretch=amy.log#2 line=3 | t=1000 event=boot
      # A message:
      stretch=amy.log#2 line=4 | t=3000 event=send id=a1
      stretch=base.log#1 line=2 | t=105000 event=recv id=a1

      # There may be other contradictions behind these.
      # No drift up to 100000 fits these logs.

      """)
  })
}

test "with --drift, contradictions are listed by their first lines" with scenarios {
  with_tool(() => {
    write_file(
      "base.log",
      "t=1000 event=send id=m1\nt=2000 event=send id=m2\n"
        + "t=101000 event=recv id=a1\nt=102000 event=recv id=b1\n",
    )
    write_file("bob.log", "t=700 event=recv id=m2\nt=101000 event=send id=b1\n")
    write_file("amy.log", "t=500 event=recv id=m1\nt=100600 event=send id=a1\n")
    expect run_command("--drift 50 base.log bob.log amy.log") == contradicted_with_drift("""
      # Contradiction. No clocks that drift by 50 ppm fit all of these, and they miss by 95 ms.
      # A message:
      stretch=base.log#1 line=1 | t=1000 event=send id=m1
      stretch=amy.log#1 line=1 | t=500 event=recv id=m1
      # A message:
      stretch=amy.log#1 line=2 | t=100600 event=send id=a1
      stretch=base.log#1 line=3 | t=101000 event=recv id=a1

      # Contradiction. No clocks that drift by 50 ppm fit all of these, and they miss by 295 ms.
      # A message:
      stretch=base.log#1 line=2 | t=2000 event=send id=m2
      stretch=bob.log#1 line=1 | t=700 event=recv id=m2
      # A message:
      stretch=bob.log#1 line=2 | t=101000 event=send id=b1
      stretch=base.log#1 line=4 | t=102000 event=recv id=b1

      # There may be other contradictions behind these.
      # These logs fit with --drift 2992.

      """)
  })
}

test "the least drift is for the reference in use, and may be the most that's allowed"
    with scenarios {
  with_tool(() => {
    write_file("a", "t=0 event=send id=x\nt=900 event=recv id=y")
    write_file("b", "t=0 event=recv id=x\nt=1000 event=send id=y")
    expect run_command("a b --drift 0").stdout
      .ends_with("\n# These logs fit with --drift 100000.\n")
    expect run_command("a b --drift 100000").exit_code == 0
    expect run_command("a b --drift 0 --reference b#1").stdout
      .ends_with("\n# No drift up to 100000 fits these logs.\n")
  })
}

test "no drift mends a contradiction of order, even behind one of times" with scenarios {
  with_tool(() => {
    write_file("base.log", two_rounds)
    write_file("amy.log", gaining_amy)
    write_file("c", "t=1 event=recv id=x\nt=1 event=send id=x\n")
    expect run_command("--drift 37 base.log amy.log c") == contradicted_with_drift("""
      # Contradiction. Each of these comes before the next, and the last before the first.
      # A message:
      stretch=c#1 line=2 | t=1 event=send id=x
      stretch=c#1 line=1 | t=1 event=recv id=x
      # No drift up to 100000 fits these logs.

      """)
    output = run_command("--drift 36 base.log amy.log c").stdout
    expect output.starts_with("# Contradiction. No clocks that drift by 36 ppm fit all of these")
    expect output.ends_with("\n# No drift up to 100000 fits these logs.\n")
  })
}
