// Helpers for the other tests.
import ./trial { Log }

// Makes logs named a, b, c and so on.
pub fn logs_of(texts: [Str]) -> List<Log> {
  List.filled_by(texts.size, at => Log {
    name: "{Char(u8('a' + at))}",
    contents: copy texts[at].bytes,
  })
}
