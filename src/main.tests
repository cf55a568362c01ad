// The command line, the files that it names, and a closed output. The other tests of the whole
// command are in command/, by subject.
import file_details
import server/scenarios { run_command, start_command, write_file }
import ./command/fixtures { refusal, with_tool, write_round_trip }

test "bad input is refused, with its place" with scenarios {
  with_tool(() => {
    write_round_trip()
    write_file("bad", "t=1\nt=x\n")
    write_file("again", "\nt=1 event=send id=ping\n")
    write_file("quiet", "t=1\n")
    expect run_command("a x") == refusal("x: no such file or folder")
    expect run_command("a b a") == refusal("a is named twice")
    expect run_command("a bad")
      == refusal("bad:2: t= must be a whole number of milliseconds, from 0 to 2^63 - 1")
    expect run_command("a b again")
      == refusal("again:2: this id was also sent by another stretch, at a:1")
    expect run_command("a b --reference a#2")
      == refusal("--reference: there's no stretch a#2. Write LOG#1, LOG#2 and so on")
    expect run_command("a b quiet --reference quiet#1")
      == refusal("--reference: quiet#1 exchanged no message with another stretch")
    expect run_command("").exit_code == 2
    expect run_command("--help").stdout.contains("usage")
  })
}

test "one log isn't merged twice under two names" with scenarios {
  with_tool(() => {
    write_round_trip()
    write_file("c", "t=5 event=recv id=ping\n")
    file_details.make_symlink("c", "latest")
    file_details.make_hard_link("c", "linked")
    name = each("./c", "latest", "linked")
    expect run_command("a b c {name}") == refusal("{name} is the same file as c")
  })
}

test "two robots may have written the same lines" with scenarios {
  with_tool(() => {
    write_round_trip()
    for name in ["c", "d"] { write_file(name, "t=5 event=recv id=ping\n") }
    expect run_command("a b c d").stdout.count("| t=5 event=recv id=ping\n") == 2
  })
}

test "--reference needs a stretch's whole name" with scenarios {
  with_tool(() => {
    write_round_trip()
    name = each("a", "a#", "#1", "a#01", "a#10", "A#1")
    expect run_command("a b --reference {name}")
      == refusal("--reference: there's no stretch {name}. Write LOG#1, LOG#2 and so on")
  })
}

test "--drift is a whole number from 0 to 100000" with scenarios {
  with_tool(() => {
    write_round_trip()
    for ppm in ["0", "100000"] { expect run_command("--drift {ppm} a b").exit_code == 0 }
    for ppm in ["100001", "-1", "1.5", "1e3", "0x10", "20ppm", "''", "99999999999999999999", ""] {
      outcome = run_command("a b --drift {ppm}")
      expect outcome.exit_code == 2 and outcome.stdout == "" and outcome.stderr.contains("--drift")
    }
  })
}

test "--zero needs a given log's name, a colon and digits" with scenarios {
  with_tool(() => {
    write_round_trip()
    for value in ["amy.log#1", "a", "1", "a:", "a:+1", "a:-1", "a:1.0", "a:1:", "'a: 1'", "''"] {
      expect run_command("--zero {value} a b")
        == refusal("--zero: write LOG:LINE, with LINE in digits, as in amy.log:57")
    }

    for name in ["c", "./a", "a#1", "a:1", ""] {
      expect run_command("--zero {name}:1 a b") == refusal(
        "--zero: there's no log {name}. Write its name just as it is on the command line"
      )
    }

    expect run_command("--zero nonsense a b --zero a:1").exit_code == 0
    expect run_command("--help").stdout.contains("--zero LOG:LINE")
  })
}

test "a reader that goes away ends the tool with 141" with scenarios {
  with_tool(() => {
    write_round_trip()
    process = start_command("a b")
    process.close_output()
    expect process.wait_for_exit(1m) == 141
  })
}
