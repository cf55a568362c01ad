test "reads the time and the event, in any order" {
  expect parse("t=5 event=send id=m1") == Fields { time: 5, event: :send("m1") }
  expect parse("  id=m1\tevent=recv  t=007\r") == Fields { time: 7, event: :receive("m1") }
  expect parse("t=0 event=boot") == Fields { time: 0, event: :boot }
  expect parse("t=9223372036854775807") == Fields { time: Int.max_value(), event: :other }
}

test "skips blank lines and comments" { expect parse(each("", " \t\r", "# t=1", " #")) is none }

test "ignores other keys, other events and bare words" {
  line = each("t=5 at=6 event=stop id=", "INFO t=5 t send", "t=5 =x a=b=c", `t=5 size=3" bolt`)
  expect parse(line) == Fields { time: 5, event: :other }
}

test "doesn't look for keys inside quotes" {
  line = each(`t=5 note="t=6 event=boot"`, `note="a \" t=6 \\" t=5`, `"so t=6" t=5`)
  expect parse(line) == Fields { time: 5, event: :other }
}

test "any white space ends a word, but only outside quotes" {
  gap = each(" ", "\t", "\r", "\u{c}")
  expect parse("ok{gap}t=5{gap}id=m1{gap}note=\"a{gap}t=6\"{gap}event=send")
    == Fields { time: 5, event: :send("m1") }
}

test "a value may be quoted" {
  expect parse(`t="5" event="send" id="a b"`) == Fields { time: 5, event: :send("a b") }
}

test "an identifier needn't be UTF-8" {
  id: [u8; 2] = [0xff, 0]
  line = concat(["t=1 event=send id=", id])
  expect parse(line) == Fields { time: 1, event: :send(id) }
}

test "refuses a line that it can't be sure of" {
  expect parse("event=boot") fails :no_time
  expect parse(each("t=", "t=-1", "t=1.5", "t=5ms", "t=9223372036854775808")) fails :bad_time
  expect parse(each("t=1 event=send", "t=1 event=recv id=")) fails :no_id
  expect parse(each("t=1 t=1", "t=1 id=a id=b", "t=1 event=a event=b")) fails :repeated_key
  expect parse(each(`t=1 a="b`, `t=1 a="b\"`, `t=1 a="\`)) fails :unclosed_quote
}

test "white space has to follow a closing quote only if it's a value's that has an escaped one" {
  expect parse(each(`t=5 a="\"",`, `t=5 a="\\\""b=1`, `t=5 a="\" b=""`)) fails :escaped_quote
  expect parse(each(`a="b"t=5`, `a="b\\"t=5`, `"a\"b"=1 t=5`, `"\""t=5`, `a=b\"c"d t=5`))
    == Fields { time: 5, event: :other }
}

test "any bytes are read or refused" (line: List<u8>) {
  _ = parse(line) catch _ { none }
}

// Every text of up to three of these pieces.
fn short_texts(pieces: [Str]) -> List<Text> {
  var texts: List<Text> = [""]
  for _ in 0..3 {
    texts = [""] + texts.flat_map(text => pieces.map(piece => "{text}{piece}"))
  }

  texts
}

// A quote that's followed by a space passes for a closing one, which is the limit in README.md.
test "a receipt between values that weren't escaped is read, or else the line is refused" {
  values = short_texts(["a", `\`, " ", "="])
  for before in values {
    for after in values.filter(value => not value.starts_with(" ")) {
      line = "t=5 dir=\"{before}\" event=recv id=x note=\"{after}\""
      found = parse(line) catch _ {
        expect before.ends_with(`\`) or after.ends_with(`\`)
        continue
      }

      expect found == Fields { time: 5, event: :receive("x") }
    }
  }
}

test "a receipt between values that were escaped is always read" {
  values = short_texts(["a", `\\`, `\"`, " "])
  gap = each(" ", "\t", "\r")
  for before in values {
    for after in values {
      line = "t=5 dir=\"{before}\"{gap}event=recv id=x note=\"{after}\""
      expect parse(line) == Fields { time: 5, event: :receive("x") }
    }
  }
}

// Some of these only look like the keys and the events that count.
const sample_keys: List<Text> = ["t", "event", "id", "T", "at", "ids"]
const sample_values: List<Text> = ["7", "send", "recv", "boot", "Boot", "", "-1", "a=b", "x t=9 #"]

type KeyChoice = Int where 0 <= it < sample_keys.size
type ValueChoice = Int where 0 <= it < sample_values.size
type Spelling = plain | quoted_value | all_quoted | after_tab | bare_key

data Pair { key: KeyChoice, value: ValueChoice, spelling: Spelling }

fn Pair.written(self) -> Text {
  key = sample_keys[@key]
  value = sample_values[@value]
  quoted = "\"{value}\""
  word = if value.has(' ') { quoted } else { value }
  match @spelling {
    :plain => " {key}={word}"
    :quoted_value => " {key}={quoted}"
    :all_quoted => " \"{key}\"={quoted}"
    :after_tab => "\t{key}={word} "
    :bare_key => " {key}"
  }
}

fn values_of(pairs: [Pair], key: Str) -> List<Text> {
  pairs
    .filter(pair => sample_keys[pair.key] == key and pair.spelling != :bare_key)
    .map(pair => sample_values[pair.value])
}

// Writes the pairs as a line, and expects what NOTES.md says of them.
fn expect_read_back(pairs: [Pair]) {
  line = "INFO" + pairs.map(pair => pair.written()).join("")
  times = values_of(pairs, "t")
  events = values_of(pairs, "event")
  ids = values_of(pairs, "id")
  event = events.join("")
  id = ids.join("")
  if times.size > 1 or events.size > 1 or ids.size > 1 {
    expect parse(line) fails :repeated_key
  } else if times.is_empty() {
    expect parse(line) fails :no_time
  } else if times[0] != "7" {
    expect parse(line) fails :bad_time
  } else if (event == "send" or event == "recv") and id.is_empty() {
    expect parse(line) fails :no_id
  } else {
    expected: Event = match event[..] {
      "send" => :send(id.bytes)
      "recv" => :receive(id.bytes)
      "boot" => :boot
      else => :other
    }

    expect parse(line) == Fields { time: 7, event: expected }
  }
}

test "any pairs are read back, or refused for the right reason" (pairs: List<Pair>) {
  expect_read_back(pairs)
}

// Generated lists seldom make a valid line, so this tries each one with a time and two other pairs.
test "a time and any two other pairs are read back, wherever the time is" {
  spelling = each(Spelling.all)
  var all = List<Pair>()
  for key in 0..sample_keys.size {
    for value in 0..sample_values.size { all.push(Pair { key, value, spelling }) }
  }

  time = Pair { key: 0, value: 0, spelling: :plain }
  for a in all {
    for b in all {
      for pairs in [[time, a, b], [a, time, b], [a, b, time]] { expect_read_back(pairs) }
    }
  }
}
