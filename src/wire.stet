// How a message is spelled on the air:
//
//     BRAVO:2 SCHOOL A=BLOCKED +GAS -FIRE S=UNDERWAY SEEN ALPHA:3 CHARLIE:1 *1A2B
//
// That's its id, the site, the changes, the counters if there are any, and a check. Case and extra
// spaces don't matter, since people copy these down by hand. An ack has its sender in place of
// the id, the site and the changes:
//
//     ACK BRAVO SEEN ALPHA:1 BRAVO:1 *8111
import crc
import ./ack { Ack }
import ./message {
  Access, Change, Id, Message, Name, Number, Search, counts_each_team_once, counts_others_once,
  parse_name, repeated_field, sets_each_field_once,
}
import ./traffic { Transmission }

pub table Problem | reason: Str {
  no_check        | "it doesn't end with a check such as *1A2B, so it may be cut short"
  wrong_check     | "its check doesn't match, so it was garbled"
  bad_id          | "it doesn't begin with a call sign and a number, such as ALPHA:1"
  bad_site        | "it doesn't name a site"
  bad_change      | "it has a field or a value that isn't known"
  no_changes      | "it has no fields"
  repeated_field  | "it sets a field twice"
  bad_counter     | "its counters aren't one for each other team, such as BRAVO:2"
  bad_ack         | "it isn't an ack with a call sign and at most one counter for each team, such as ACK BRAVO SEEN ALPHA:1"
}

// This is CRC-16/CCITT-FALSE. It guards against noise, and not against forgery.
const ccitt = crc.HighCrc.of(0x1021, 16)

pub fn check_of(body: Str) -> Text { "*{ccitt.update_raw(0xffff, body).hex(4).upper_ascii()}" }

fn encode_change(change: Change) -> Text {
  match change {
    :access(access) => "A={access.name.upper_ascii()}"
    :hazard(name, :present) => "+{name}"
    :hazard(name, :cleared) => "-{name}"
    :search(search) => "S={search.name.upper_ascii()}"
  }
}

fn with_counters_and_check(take body: Text, seen: [Id]) -> Text {
  if not seen.is_empty() { body.add(" SEEN") }
  for counter in seen { body.add(" {counter}") }
  "{body} {check_of(body)}"
}

pub fn encode(message: Message) -> Text {
  var body = "{message.id} {message.site}"
  for change in message.changes { body.add(" {encode_change(change)}") }
  with_counters_and_check(body, message.seen)
}

pub fn encode_ack(ack: Ack) -> Text { with_counters_and_check("ACK {ack.sender}", ack.seen) }

pub fn parse_number(digits: Str) -> Number? { Number.of(try digits.parse_digits(10)) }

fn parse_id(word: Str) -> Id? {
  (team, digits) = word.cut(':')
  Id { team: try parse_name(team), number: try parse_number(try digits) }
}

fn parse_change(word: Str) -> Change? {
  if word.strip_prefix("+") is some(name) { return :hazard(try parse_name(name), :present) }
  if word.strip_prefix("-") is some(name) { return :hazard(try parse_name(name), :cleared) }
  match word.cut('=') {
    ("A", some(value)) => :access(try Access.from_name(value.lower_ascii()))
    ("S", some(value)) => :search(try Search.from_name(value.lower_ascii()))
    else => none
  }
}

fn parse_changes(words: [Str]) -> List<Change> {
  claim if succeeds { result.size > 0 and sets_each_field_once(result) }

  changes = words.map(word => parse_change(word) else fail Problem.bad_change)
  if changes.is_empty() { fail Problem.no_changes }
  if repeated_field(changes) is not none { fail Problem.repeated_field }
  changes
}

fn parse_counters(words: [Str]) -> List<Id> {
  claim if succeeds { counts_each_team_once(result) }

  counters = words.map(word => parse_id(word) else fail Problem.bad_counter)
  teams = Set.of(counters.map(counter => counter.team))
  if counters.is_empty() or teams.size < counters.size { fail Problem.bad_counter }
  counters
}

// Returns the words before the check, in capitals and with single spaces, if the check matches.
fn checked_body(line: [u8]) -> Text {
  words = line.utf8_lossy().upper_ascii().words().list().join(" ")
  (body, some(check)) = words.cut_last(' ') else fail Problem.no_check
  if not check.starts_with("*") { fail Problem.no_check }
  if check != check_of(body) { fail Problem.wrong_check }
  body
}

fn parse_message(words: [Str]) -> Message {
  claim if succeeds { result.is_well_formed() }

  id = parse_id(words.first() else fail Problem.bad_id) else fail Problem.bad_id
  site = parse_name(words.get(1) else fail Problem.bad_site) else fail Problem.bad_site
  rest = words[2..]
  at = rest.find("SEEN") else return Message(id, site, parse_changes(rest), [])
  (changes, seen) = (parse_changes(rest[..at]), parse_counters(rest[at + 1..]))
  if seen.any(counter => counter.team == id.team) { fail Problem.bad_counter }
  Message(id, site, changes, seen)
}

// Reads the words after ACK.
fn parse_ack(words: [Str]) -> Ack? {
  claim if result is some(ack) { ack.is_well_formed() }

  match words {
    [sender] => Ack(try parse_name(sender), [])
    [sender, "SEEN", ..] => {
      seen = parse_counters(words[2..]) catch _ { return none }
      Ack(try parse_name(sender), seen)
    }
    else => none
  }
}

pub fn parse(line: [u8]) -> Transmission {
  claim if succeeds {
    match result {
      :message(message) => message.is_well_formed()
      :ack(ack) => ack.is_well_formed()
    }
  }

  body = checked_body(line)
  words = body.words().list()
  if words.first() != "ACK" { return :message(parse_message(words)) }
  :ack(parse_ack(words[1..]) else fail Problem.bad_ack)
}

// Somewhere in the text is a star, and then four hexadecimal digits.
spec fn has_check(text: [u8]) -> Bool {
  any at in 0..text.size - 4 {
    text[at] == '*'
      and every digit in 1..=4 { text[at + digit] is '0'..='9' | 'A'..='F' | 'a'..='f' }
  }
}

fn starts_with_check(text: [u8]) -> Bool {
  text.size >= 5 and text[0] == '*' and text[1..5].all(byte => byte.to_digit(16) is not none)
}

// A log or a transcript may have blank lines, and remarks that begin with #. A line with a check is
// never a remark, since it may be a message that was garbled or ran into one.
pub fn is_remark(line: [u8]) -> Bool {
  claim if has_check(line) { not result }
  claim if not has_check(line) {
    result == (line.trim().is_empty() or line.trim().starts_with("#"))
  }

  text = line.trim()
  if not text.is_empty() and not text.starts_with("#") { return false }
  for at in 0..line.size {
    if starts_with_check(line[at..]) { return false }
  }

  true
}
