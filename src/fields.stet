// Reads one line of a log, such as `t=1200 event=send id=m7 note="low battery"`.

// Milliseconds since a startup.
pub type Uptime = Int where it >= 0

// A message's identifier is borrowed from its line.
pub type Event = boot | send([u8]) | receive([u8]) | other

pub data Fields { time: Uptime, event: Event }

// Why a line can't be read.
pub table Problem | message: Str {
  no_time         | "the line has no t="
  bad_time        | "t= must be a whole number of milliseconds, from 0 to 2^63 - 1"
  no_id           | "a send or a recv needs an id= that isn't empty"
  repeated_key    | "the line has t=, event= or id= twice"
  unclosed_quote  | "a quote isn't closed"
  escaped_quote   | "a backslash escapes a quote, and no space follows the quote that closes the value"
  cr_in_comment   | "the comment goes on after a CR. Lines must end with LF or CR LF"
}

// A CR ends a word too, so two lines with only that between them are seen to have t= twice.
const spaces = ascii_set_where(byte => byte.is_space())
const key_ends = ascii_set_where(byte => byte.is_space() or byte == '=')

// Whether the line is all white space, or has only that before a #. What follows a CR may be
// another line, so it's never part of a comment.
pub spec fn is_blank_or_comment(line: [u8]) -> Bool {
  first = line.find_where(byte => not byte.is_space()) else return true
  line[first] == '#' and not line.trim().has('\r')
}

pub fn parse(line: [u8]) -> Fields? {
  claim (succeeds and result is none) == is_blank_or_comment(line)
  claim never panics
  claim terminates

  var rest = line.trim()
  if rest.is_empty() { return none }
  if rest[0] == '#' {
    if rest.has('\r') { fail Problem.cr_in_comment }
    return none
  }

  var time: [u8]? = none, event: [u8]? = none, id: [u8]? = none
  while not rest.is_empty() {
    (key, after_key) = cut_word(rest, key_ends)
    rest = after_key
    if rest.strip_prefix("=") is some(after_sign) {
      (value, after_value) = cut_word(after_sign, spaces)
      if may_have_run_on(value, after_value) { fail Problem.escaped_quote }

      rest = after_value
      if key == "t" { time = only_value(time, value) }
      if key == "event" { event = only_value(event, value) }
      if key == "id" { id = only_value(id, value) }
    }

    rest = rest.trim_start()
  }

  digits = time else fail Problem.no_time
  uptime = digits.parse_digits(10) else fail Problem.bad_time
  Fields { time: uptime, event: event_of(event, id) }
}

// Returns the word that the text starts with, without any quotes, and the text after it.
fn cut_word(text: [u8], ends: AsciiSet) -> ([u8], [u8]) {
  from text

  if not text.starts_with("\"") {
    end = text.find_in(ends) else text.size
    return (text[..end], text[end..])
  }

  var at = 1
  while at < text.size {
    if text[at] == '"' { return (text[1..at], text[at + 1..]) }
    at += if text[at] == '\\' { 2 } else { 1 }
  }

  fail Problem.unclosed_quote
}

// In `dir="C:\" note="ok"`, the quote that seems to close one value really opens the next. Only a
// quoted value can end short of white space, and any quote inside one was escaped.
fn may_have_run_on(value: [u8], after: [u8]) -> Bool {
  after.first() is some(next) and not next.is_space() and value.has('"')
}

// A power cut can leave two lines joined, and then neither one's values can be trusted.
fn only_value(earlier: [u8]?, value: [u8]) -> [u8] {
  from value

  if earlier is not none { fail Problem.repeated_key }
  value
}

fn event_of(name: [u8]?, id: [u8]?) -> Event {
  word = name else return :other
  if word == "boot" { return :boot }
  if word == "send" { return :send(required_id(id)) }
  if word == "recv" { return :receive(required_id(id)) }
  :other
}

fn required_id(id: [u8]?) -> [u8] {
  if id is some(value) and not value.is_empty() { return value }
  fail Problem.no_id
}
