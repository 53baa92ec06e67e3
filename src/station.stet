// A team or a coordinator, and the messages and acks that it writes.
import ./ack { Ack, is_counted_by }
import ./board { Board, Report, Topic, follows_up, stands }
import ./inbox { Inbox, is_among }
import ./listing { all_rows }
import ./message { Change, Id, Message, Name, same_field, sets_each_field_once }
import ./request

pub data Station { call_sign: Name, inbox: Inbox }

// In both cases, a new message would claim to have seen some that this station never had.
pub type Refusal = call_sign_shared | own_messages_missing

// A finding that could get someone hurt if they never heard of it.
pub spec fn is_danger(change: Change) -> Bool {
  match change {
    :access(access) => access != :open
    :hazard(_, presence) => presence != :cleared
    :search(_) => false
  }
}

// The value stands, and no report on that field that stands or is held gives another.
pub spec fn is_unchanged(inbox: Inbox, site: Name, change: Change) -> Bool {
  is_on_board = any report: Report {
    stands(report, inbox) and report.site == site and report.change == change
  }

  has_rival = any report: Report {
    stands(report, inbox) and report.site == site and contradicts(report.change, change)
  }

  is_on_board and not has_rival and not any_contradicts(inbox.held, site, change)
}

spec fn contradicts(one: Change, other: Change) -> Bool { same_field(one, other) and one != other }

spec fn any_contradicts(messages: [Message], site: Name, change: Change) -> Bool {
  any message in messages {
    message.site == site and any other in message.changes { contradicts(other, change) }
  }
}

// A held message or an ack shows that the station has used a number that it hasn't decoded.
pub spec fn Station.is_behind_itself(self) -> Bool {
  any id: Id {
    id.team == @call_sign
      and not is_among(id, @inbox.decoded.messages)
      and ((any message in @inbox.held { message.id == id or message.had_seen(id) })
        or any ack in @inbox.acks { is_counted_by(id, ack) })
  }
}

// Fails if the station can't be sure which of its numbers it has used.
fn Station.next_id(self) -> Id {
  id = Id { team: @call_sign, number: @inbox.decoded.count(@call_sign) + 1 }
  if @inbox.shared_call_signs().has(@call_sign) { fail Refusal.call_sign_shared }
  if @inbox.held.any(message => message.id.team == @call_sign or message.had_seen(id))
      or @inbox.acks.any(ack => ack.counts(id)) {
    fail Refusal.own_messages_missing
  }

  id
}

pub fn Station.acknowledge(self) -> Ack {
  // It counts just what's decoded, in the station's own name.
  claim if succeeds { result.sender == @call_sign and result.is_well_formed() }
  claim if succeeds {
    every id: Id {
      is_counted_by(id, result) == is_among(id, @inbox.decoded.messages)
    }
  }

  // It's refused just when a message would be.
  claim if @inbox.is_shared(@call_sign) {
    fails :call_sign_shared
  } else if @is_behind_itself() {
    fails :own_messages_missing
  } else {
    succeeds
  }

  var counters = @inbox.decoded.counters(@call_sign)
  if @next_id().previous() is some(own) { counters.push(own) }
  Ack(@call_sign, counters)
}

// A value is news unless all that the station has on that topic agrees with it. That includes held
// messages, or one of them could later replace a value that this team has just found to be true.
fn is_news(board: Board, held: [Message], site: Name, change: Change) -> Bool {
  spec is_on_board = any report: Report {
    board.shows(report) and report.site == site and report.change == change
  }

  spec has_rival = any report: Report {
    board.shows(report) and report.site == site and contradicts(report.change, change)
  }

  claim result == (not is_on_board or has_rival or any_contradicts(held, site, change))

  standing = board.reports_on(Topic { site, field: change.field() })
  standing.is_empty() or standing.any(report => report.change != change) or held.any(message => {
    message.site == site
      and message.changes.any(other => other.field() == change.field() and other != change)
  })
}

// Returns the station's next message, or none if there's nothing to send. A danger is sent even if
// it isn't news, or an all-clear or an "open" that's on its way would replace it with no dispute.
pub fn Station.compose(self, site: Name, findings: [Change]) -> Message? {
  proved require sets_each_field_once(findings)

  // It has seen just what's decoded, and no message that the station has uses its number.
  claim if succeeds and result is some(message) {
    every id: Id {
      message.had_seen(id) == is_among(id, @inbox.decoded.messages)
    }
  }

  claim if succeeds and result is some(message) {
    not is_among(message.id, @inbox.decoded.messages) and not is_among(message.id, @inbox.held)
  }

  // It has each danger and each other finding that's a change, and nothing else. If there's none,
  // there's no message.
  claim if succeeds {
    every change: Change {
      (result is some(message) and message.changes.has(change))
        == (findings.has(change) and (is_danger(change) or not is_unchanged(@inbox, site, change)))
    }
  }

  claim if succeeds and result is some(message) {
    message.id.team == @call_sign and message.site == site and message.is_well_formed()
  }

  // It's refused for these two reasons, and for no other.
  claim if @inbox.is_shared(@call_sign) {
    fails :call_sign_shared
  } else if @is_behind_itself() {
    fails :own_messages_missing
  } else {
    succeeds
  }

  id = @next_id()
  board = Board.of(@inbox)
  changes = findings.filter(change => {
    change is :hazard(_, :present) | :access(:blocked | :limited)
      or is_news(board, @inbox.held, site, change)
  })

  if changes.is_empty() { return none }
  Message(id, site, changes, @inbox.decoded.counters(@call_sign))
}

// From the team that finds a danger to any other board: the danger is sent, and has a row under its
// new message, unless someone who had seen that very message has reported on its field since.
// Access has its row once the message is decoded, and a hazard even while it's held.
pub proof fn found_dangers_stay(
  author: Station,
  findings: [Change],
  danger: Report,
  reader: Inbox,
) {
  require sets_each_field_once(findings)
  require findings.has(danger.change), is_danger(danger.change)
  require not author.inbox.is_shared(author.call_sign), not author.is_behind_itself()

  spec is_hazard = danger.change is :hazard(_, :present)
  claim author.compose(danger.site, findings) is some(message)
    and if message.id == danger.source
        and (reader.decoded.messages.has(message) or (is_hazard and reader.held.has(message))) {
          (any row in all_rows(reader) { row.side.lists(danger) })
            or any later in reader.decoded.messages { follows_up(later, danger) }
        }
}

// Whoever has a station's ack and nothing to request has every message that it had decoded.
pub proof fn an_empty_request_means_caught_up(author: Station, reader: Inbox, message: Message) {
  require not author.inbox.is_shared(author.call_sign), not author.is_behind_itself()
  require author.inbox.decoded.messages.has(message)

  // This holds if each log has its own call sign.
  require every other: Message {
    if reader.has(other) and other.id == message.id { other == message }
  }

  claim if reader.acks.has(author.acknowledge()) and request.missing(reader).is_empty() {
    reader.has(message)
  }
}
