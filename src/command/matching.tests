// Matching receipts to sends by their identifiers.
import server/scenarios { CommandResult, run_command, write_file }
import ./fixtures { refusal, with_tool, write_round_trip }

fn sent_again_warning(count: Str, place: Str) -> Text {
  "clock-align: warning: {count} sent again, starting at {place}. "
    + "Receipts are matched to the first send\n"
}

test "a log on its own is unplaced, with a warning of what nobody sent" with scenarios {
  with_tool(() => {
    write_round_trip()
    expect run_command("a") == CommandResult {
      stdout: """
        # Nothing is merged, since no message joins two stretches.

        # Unplaced. No chain of messages joins these to the merged log.
        stretch=a#1 line=1 | t=1000 event=send id=ping
        stretch=a#1 line=2 | t=1030 event=recv id=pong

        """,
      stderr: "clock-align: warning: 1 receipt has no send in these logs, starting at a:2\n",
    }
  })
}

test "identifiers that differ only in case aren't matched" with scenarios {
  with_tool(() => {
    write_file("base.log", "t=1000 event=send id=Job\n")
    write_file("amy.log", "t=10 event=recv id=job\n")
    expect run_command("base.log amy.log") == CommandResult {
      stdout: """
        # Nothing is merged, since no message joins two stretches.

        # Unplaced. No chain of messages joins these to the merged log.
        stretch=base.log#1 line=1 | t=1000 event=send id=Job
        stretch=amy.log#1 line=1 | t=10 event=recv id=job

        """,
      stderr: "clock-align: warning: 1 receipt has no send in these logs, starting at amy.log:1\n",
    }
  })
}

test "a counter that wraps is taken for a retry, with a warning" with scenarios {
  with_tool(() => {
    write_file(
      "base.log",
      "t=1000 event=send id=7\nt=1110 event=recv id=a1\nt=61000 event=send id=7\n",
    )
    write_file(
      "amy.log",
      "t=100 event=recv id=7\nt=108 event=send id=a1\nt=60002 event=recv id=7\n",
    )
    expect run_command("base.log amy.log") == CommandResult {
      stdout: """
        # Stretches. A line's merged time is t + offset, in ms on the clock of base.log#1.
        stretch=base.log#1 lines=1-3 offset=0 min=0 max=0 uncertainty=0
        stretch=amy.log#1 lines=1-3 offset=951 min=900 max=1002 uncertainty=51

        # Merged log
        at=1000 uncertainty=0 stretch=base.log#1 line=1 | t=1000 event=send id=7
        at=1051 uncertainty=51 stretch=amy.log#1 line=1 | t=100 event=recv id=7
        at=1059 uncertainty=51 stretch=amy.log#1 line=2 | t=108 event=send id=a1
        at=1110 uncertainty=0 stretch=base.log#1 line=2 | t=1110 event=recv id=a1
        at=60953 uncertainty=51 stretch=amy.log#1 line=3 | t=60002 event=recv id=7
        at=61000 uncertainty=0 stretch=base.log#1 line=3 | t=61000 event=send id=7

        """,
      stderr: sent_again_warning("1 identifier was", "base.log:3"),
    }
  })
}

test "an identifier counts once, however often it's sent again" with scenarios {
  with_tool(() => {
    write_file("c", ["x", "y", "z", "y", "x", "y"].map(id => "t=1 event=send id={id}\n").join(""))
    expect run_command("c").stderr == sent_again_warning("2 identifiers were", "c:4")
  })
}

test "an identifier that's sent again after a reboot is refused" with scenarios {
  with_tool(() => {
    write_file("base.log", "t=9000 event=recv id=1\n")
    write_file("amy.log", "t=800 event=send id=1\nt=0 event=boot\nt=600 event=send id=1\n")
    expect run_command("base.log amy.log")
      == refusal("amy.log:3: this id was also sent by another stretch, at amy.log:1")
  })
}
