// A team or a coordinator, and the messages that it writes.
import ./board { Board, Topic }
import ./inbox { Inbox }
import ./message { Change, Id, Message, Name }

pub data Station { call_sign: Name, inbox: Inbox }

// In both cases, a new message would claim to have seen some that this station never had.
pub type Refusal = call_sign_shared | own_messages_missing

// A value is news unless all that the station has on that topic agrees with it. That includes held
// messages, or one of them could later replace a value that this team has just found to be true.
fn is_news(board: Board, held: [Message], site: Name, change: Change) -> Bool {
  standing = board.reports_on(Topic { site, field: change.field() })
  standing.is_empty() or standing.any(report => report.change != change) or held.any(message => {
    message.site == site
      and message.changes.any(other => other.field() == change.field() and other != change)
  })
}

// Returns the station's next message, with only the fields that are news, or none if none is.
pub fn Station.compose(self, site: Name, findings: [Change]) -> Message? {
  id = Id { team: @call_sign, number: @inbox.decoded.count(@call_sign) + 1 }
  if @inbox.shared_call_signs().has(@call_sign) { fail Refusal.call_sign_shared }
  if @inbox.held.any(message => message.id.team == @call_sign or message.had_seen(id)) {
    fail Refusal.own_messages_missing
  }

  board = Board.of(@inbox)
  changes = findings.filter(change => is_news(board, @inbox.held, site, change))
  if changes.is_empty() { return none }
  Message(id, site, changes, @inbox.decoded.counters(@call_sign))
}
