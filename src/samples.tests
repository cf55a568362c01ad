// Helpers for the other tests.
import ./messages { Message }
import ./trial { Log, Trial }

// Makes logs named a, b, c and so on.
pub fn logs_of(texts: [Str]) -> List<Log> {
  List.filled_by(texts.size, at => Log {
    name: "{Char(u8('a' + at))}",
    contents: copy texts[at].bytes,
  })
}

// Reads such logs and matches their messages. A trial borrows its logs, so it can't be returned.
pub fn with_trial<T: Owned, E>(texts: [Str], examine: fn(Trial, [Message]) -> T fails E) -> T {
  logs = logs_of(texts)
  trial = Trial.read(logs)
  examine(trial, messages.match_up(trial.lines).messages)
}
