// The request for missing messages, such as `NEED ALPHA:2-4,7 BRAVO:1`. It has no check, so that
// it can be typed by hand. At worst, a garbled one fetches the wrong messages.
import ./inbox { Inbox }
import ./message { Id, Message, Name, Number, parse_name }
import ./wire { parse_number }

// A run of one team's messages. A counter may be huge, so the numbers are never listed one by one.
pub data Span { team: Name, first: Number, last: Number } where first <= last

pub fn Span.has(self, id: Id) -> Bool { id.team == @team and @first <= id.number <= @last }

// Returns the highest number of each team's that any of these messages had seen.
fn highest_seen(messages: [Message]) -> Map<Name, Int> {
  var highest = Map<Name, Int>()
  for message in messages {
    raise(edit highest, message.id.team, message.id.number - 1)
    for counter in message.seen { raise(edit highest, counter.team, counter.number) }
  }

  highest
}

fn raise(edit highest: Map<Name, Int>, team: Name, number: Int) {
  highest[team] = max(highest.get(team) else 0, number)
}

// Returns the numbers above `after` and up to `last` that aren't in `present`, which is sorted.
fn gaps(team: Name, after: Int, last: Int, present: [Number]) -> List<Span> {
  var spans = List<Span>(), done = after
  for number in present {
    if done < number <= last {
      if done < number - 1 { spans.push(Span { team, first: done + 1, last: number - 1 }) }
      done = number
    }
  }

  if done < last { spans.push(Span { team, first: done + 1, last }) }
  spans
}

// Returns the messages that held ones depend on, and that haven't arrived.
pub fn missing(inbox: Inbox) -> List<Span> {
  var spans = List<Span>()
  for team, last in highest_seen(inbox.held) {
    held = inbox.held.filter(message => message.id.team == team).map(message => message.id.number)
    spans.append(gaps(team, inbox.decoded.count(team), last, held.sorted()))
  }

  spans.sorted_by(span => (span.team[..], span.first))
}

fn Span.numbers(self) -> Text {
  if @first == @last { "{@first}" } else { "{@first}-{@last}" }
}

// Returns none if there's nothing to ask for.
pub fn encode(spans: [Span]) -> Text? {
  if spans.is_empty() { return none }
  var line = "NEED"
  for at, span in spans {
    line.add(if at > 0 and spans[at - 1].team == span.team { "," } else { " {span.team}:" })
    line.add(span.numbers())
  }

  line
}

// Reads `2`, `2-4`, or `2-` for all from 2 on.
fn parse_span(team: Name, numbers: Str) -> Span? {
  (start, end) = numbers.cut('-')
  first = try parse_number(start)
  last = match end {
    none => first
    some("") => Int.max_value()
    some(digits) => try parse_number(digits)
  }

  if first <= last { Span { team, first, last } } else { none }
}

fn has_keyword(line: [u8]) -> Bool {
  line.words().first() is some(word) and word.equals_no_case_ascii("NEED")
}

// The word NEED may be left out.
pub fn parse(line: Str) -> List<Span>? {
  words = line.words().list()
  var spans = List<Span>()
  for word in words[if has_keyword(line) { 1 } else { 0 }..] {
    (call_sign, some(runs)) = word.cut(':') else return none
    team = try parse_name(call_sign)
    for numbers in runs.split(',') { spans.push(try parse_span(team, numbers)) }
  }

  if spans.is_empty() { none } else { spans }
}

// The whole line is checked, so that a message that ran into a request isn't passed over silently.
pub fn is_request(line: [u8]) -> Bool { has_keyword(line) and parse(line.utf8_lossy()) is not none }

// Returns the messages that were asked for. Any station can answer, even with one that it holds.
pub fn answer(inbox: Inbox, spans: [Span]) -> List<Message> {
  inbox.messages()
    .filter(message => spans.any(span => span.has(message.id)))
    .sorted_by(message => message.id)
}
