// The request for missing messages, such as `NEED ALPHA:2-4,7 BRAVO:1`. It has no check, so that
// it can be typed by hand. At worst, a garbled one fetches the wrong messages.
import ./ack { is_counted_by }
import ./counters { Counters }
import ./inbox { Inbox, is_among }
import ./message { Id, Message, Name, Number, parse_name }
import ./wire { parse_number }

// A run of one team's messages. A counter may be huge, so the numbers are never listed one by one.
pub data Span { team: Name, first: Number, last: Number } where first <= last

pub fn Span.has(self, id: Id) -> Bool { id.team == @team and @first <= id.number <= @last }

pub spec fn asks_for(spans: [Span], id: Id) -> Bool {
  any span in spans {
    span.team == id.team and span.first <= id.number <= span.last
  }
}

// Returns the numbers above `after` and up to `last` that aren't in `present`.
pub fn gaps(team: Name, after: Int, last: Int, present: [Number]) -> List<Span> {
  require after >= 0
  claim every id: Id {
    asks_for(result, id)
      == (id.team == team and after < id.number <= last and not present.has(id.number))
  }

  var spans = List<Span>(), done = after
  rising = present.sorted()
  for at, number in rising {
    invariant done == after or (after < done <= last and rising[..at].has(done))
    invariant every earlier in rising[..at] { earlier <= done or earlier > last }
    invariant every id: Id {
      asks_for(spans, id)
        == (id.team == team and after < id.number <= done and not rising.has(id.number))
    }

    if done < number <= last {
      if done < number - 1 { spans.push(Span { team, first: done + 1, last: number - 1 }) }
      done = number
    }
  }

  if done < last { spans.push(Span { team, first: done + 1, last }) }
  spans
}

fn numbers_by_team(messages: [Message]) -> Map<Name, List<Number>> {
  claim every id: Id {
    (result.get(id.team) is some(numbers) and numbers.has(id.number)) == is_among(id, messages)
  }

  var by_team = Map<Name, List<Number>>()
  for message in messages {
    by_team.get_or_insert(message.id.team, []).push(message.id.number)
  }

  by_team
}

// Returns the messages that held ones depend on or that acks count, and that haven't arrived.
pub fn missing(inbox: Inbox) -> List<Span> {
  claim every id: Id {
    asks_for(result, id)
      == (((any message in inbox.held { message.had_seen(id) })
          or any ack in inbox.acks { is_counted_by(id, ack) })
        and not is_among(id, inbox.decoded.messages)
        and not is_among(id, inbox.held))
  }

  var spans = List<Span>()
  wanted = Counters.seen_by(inbox.held, inbox.acks)
  held = numbers_by_team(inbox.held)
  for team, last in wanted.by_team {
    invariant every id: Id {
      asks_for(spans, id)
        == (not _rest.has(id.team)
          and wanted.covers(id)
          and not is_among(id, inbox.decoded.messages)
          and not is_among(id, inbox.held))
    }

    spans.append(gaps(team, inbox.decoded.count(team), last, held.get(team) else []))
  }

  spans.sorted_by(span => (span.team[..], span.first))
}

fn Span.numbers(self) -> Text {
  if @first == @last { "{@first}" } else { "{@first}-{@last}" }
}

// Returns the opening words, followed by the spans.
pub fn spell(opening: Str, spans: [Span]) -> Text {
  var line = Text(opening)
  for at, span in spans {
    line.add(if at > 0 and spans[at - 1].team == span.team { "," } else { " {span.team}:" })
    line.add(span.numbers())
  }

  line
}

// Returns none if there's nothing to ask for.
pub fn encode(spans: [Span]) -> Text? {
  if spans.is_empty() { none } else { spell("NEED", spans) }
}

// Reads `2`, `2-4`, or `2-` for all from 2 on.
fn parse_span(team: Name, numbers: Str) -> Span? {
  (start, end) = numbers.cut('-')
  first = try parse_number(start)
  last = match end {
    none => first
    some("") => Int.max_value()
    some(digits) => try parse_number(digits)
  }

  if first <= last { Span { team, first, last } } else { none }
}

fn has_keyword(line: [u8]) -> Bool {
  line.words().first() is some(word) and word.equals_no_case_ascii("NEED")
}

// The word NEED may be left out.
pub fn parse(line: Str) -> List<Span>? {
  words = line.words().list()
  var spans = List<Span>()
  for word in words[if has_keyword(line) { 1 } else { 0 }..] {
    (call_sign, some(runs)) = word.cut(':') else return none
    team = try parse_name(call_sign)
    for numbers in runs.split(',') { spans.push(try parse_span(team, numbers)) }
  }

  if spans.is_empty() { none } else { spans }
}

// The whole line is checked, so that a message that ran into a request isn't passed over silently.
pub fn is_request(line: [u8]) -> Bool { has_keyword(line) and parse(line.utf8_lossy()) is not none }

// Returns the messages that were asked for. Any station can answer, even with one that it holds.
pub fn answer(inbox: Inbox, spans: [Span]) -> List<Message> {
  claim every message: Message {
    result.has(message) == (inbox.has(message) and asks_for(spans, message.id))
  }

  claim every message: Message { result.count_of(message) <= 1 }

  inbox.messages()
    .filter(message => spans.any(span => span.has(message.id)))
    .sorted_by(message => message.id)
}
