test "reads the time and the event, in any order" {
  expect parse("t=5 event=send id=m1") == Fields { time: 5, event: :send("m1") }
  expect parse("  id=m1\tevent=recv  t=007\r") == Fields { time: 7, event: :receive("m1") }
  expect parse("t=0 event=boot") == Fields { time: 0, event: :boot }
  expect parse("t=9223372036854775807") == Fields { time: Int.max_value(), event: :other }
}

test "skips blank lines and comments" { expect parse(each("", " \t\r", "# t=1", " #")) is none }

test "ignores other keys, other events and bare words" {
  line = each("t=5 at=6 event=stop id=", "INFO t=5 t send", "t=5 =x a=b=c", `t=5 size=3" bolt`)
  expect parse(line) == Fields { time: 5, event: :other }
}

test "doesn't look for keys inside quotes" {
  line = each(`t=5 note="t=6 event=boot"`, `note="a \" t=6 \\" t=5`, `"so t=6" t=5`)
  expect parse(line) == Fields { time: 5, event: :other }
}

test "a value may be quoted" {
  expect parse(`t="5" event="send" id="a b"`) == Fields { time: 5, event: :send("a b") }
}

test "an identifier needn't be UTF-8" {
  id: [u8; 2] = [0xff, 0]
  line = concat(["t=1 event=send id=", id])
  expect parse(line) == Fields { time: 1, event: :send(id) }
}

test "refuses a line that it can't be sure of" {
  expect parse("event=boot") fails :no_time
  expect parse(each("t=", "t=-1", "t=1.5", "t=5ms", "t=9223372036854775808")) fails :bad_time
  expect parse(each("t=1 event=send", "t=1 event=recv id=")) fails :no_id
  expect parse(each("t=1 t=1", "t=1 id=a id=b", "t=1 event=a event=b")) fails :repeated_key
  expect parse(each(`t=1 a="b`, `t=1 a="b\"`, `t=1 a="\`)) fails :unclosed_quote
}

test "any bytes are read or refused" (line: List<u8>) {
  _ = parse(line) catch _ { none }
}
