// The logs and helpers that the tests of the whole command share.
import server/scenarios { CommandResult, write_file }
import /src/main

pub const base_log: [u8] = embed "../../examples/base.log"
pub const amy_log: [u8] = embed "../../examples/amy.log"
pub const bob_log: [u8] = embed "../../examples/bob.log"

pub const two_requests =
  "t=100000 event=send id=m1\nt=100010 event=recv id=a1\nt=100500 event=send id=m2\n"

pub const one_reply = "t=60004 event=recv id=m1\nt=60006 event=send id=a1\n"

pub const merged_reply = """
  # Merged log
  at=100000 uncertainty=0 stretch=base.log#1 line=1 | t=100000 event=send id=m1
  at=100004 uncertainty=4 stretch=amy.log#1 line=1 | t=60004 event=recv id=m1
  at=100006 uncertainty=4 stretch=amy.log#1 line=2 | t=60006 event=send id=a1
  at=100010 uncertainty=0 stretch=base.log#1 line=2 | t=100010 event=recv id=a1
  at=100500 uncertainty=0 stretch=base.log#1 line=3 | t=100500 event=send id=m2
  """

pub const two_rounds = """
  t=100000 event=send id=m1
  t=100010 event=recv id=a1
  t=700000 event=send id=m2
  t=700010 event=recv id=a2

  """

pub const gaining_amy = """
  t=60004 event=recv id=m1
  t=60006 event=send id=a1
  t=360020 shelf=A4
  t=660034 event=recv id=m2
  t=660036 event=send id=a2
  t=4260036 event=fault

  """

// Runs the scene on a simulated machine that has the real main, and no files.
pub fn with_tool(scene: fn()) { scenarios.run(main.main, autostart: false, () => scene()) }

// Writes the logs `a`, which sends `ping`, and `b`, which replies with `pong`.
pub fn write_round_trip() {
  write_file("a", "t=1000 event=send id=ping\nt=1030 event=recv id=pong\n")
  write_file("b", "t=110 event=recv id=ping\nt=121 event=send id=pong\n")
}

pub fn refusal(message: Str) -> CommandResult {
  CommandResult { exit_code: 2, stderr: "clock-align: {message}\n" }
}

pub fn contradicted(stdout: Str) -> CommandResult {
  stderr = "clock-align: the logs contradict each other, so nothing was merged. "
    + "If the clocks drift, try --drift PPM\n"
  CommandResult { exit_code: 1, stdout, stderr }
}

pub fn out_of_order(place: Str) -> CommandResult {
  refusal(
    "{place}: t= steps back a little, so the line is out of order. A real reboot needs event=boot"
  )
}

pub fn cut_warning(place: Str) -> Text {
  "clock-align: warning: {place}: the last line is cut short, so it isn't merged\n"
}
