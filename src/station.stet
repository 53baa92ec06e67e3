// A team or a coordinator, and the messages that it writes.
import ./board { Board, Report, Topic, stands }
import ./inbox { Inbox, is_among }
import ./message { Change, Id, Message, Name }

pub data Station { call_sign: Name, inbox: Inbox }

// In both cases, a new message would claim to have seen some that this station never had.
pub type Refusal = call_sign_shared | own_messages_missing

// A value is news unless all that the station has on that topic agrees with it. That includes held
// messages, or one of them could later replace a value that this team has just found to be true.
fn is_news(board: Board, held: [Message], site: Name, change: Change) -> Bool {
  claim result or any report: Report {
    report.site == site and report.change == change and board.shows(report)
  }

  standing = board.reports_on(Topic { site, field: change.field() })
  standing.is_empty() or standing.any(report => report.change != change) or held.any(message => {
    message.site == site
      and message.changes.any(other => other.field() == change.field() and other != change)
  })
}

// Returns the station's next message, with only the fields that are news, or none if none is.
pub fn Station.compose(self, site: Name, findings: [Change]) -> Message? {
  // It has seen just what's decoded, and no message that the station has uses its number.
  claim if succeeds and result is some(message) {
    every id: Id {
      message.had_seen(id) == is_among(id, @inbox.decoded.messages)
    }
  }

  claim if succeeds and result is some(message) {
    not is_among(message.id, @inbox.decoded.messages) and not is_among(message.id, @inbox.held)
  }

  // A finding is left out only if the board already shows it.
  claim if succeeds {
    every change in findings {
      (result is some(message) and message.site == site and message.changes.has(change))
        or any report: Report {
          report.site == site and report.change == change and stands(report, @inbox)
        }
    }
  }

  id = Id { team: @call_sign, number: @inbox.decoded.count(@call_sign) + 1 }
  if @inbox.shared_call_signs().has(@call_sign) { fail Refusal.call_sign_shared }
  if @inbox.held.any(message => message.id.team == @call_sign or message.had_seen(id)) {
    fail Refusal.own_messages_missing
  }

  board = Board.of(@inbox)
  changes = findings.filter(change => is_news(board, @inbox.held, site, change))
  if changes.is_empty() { return none }
  Message(id, site, changes, @inbox.decoded.counters(@call_sign))
}
