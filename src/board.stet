// Which reports stand, and which have been replaced.
import ./inbox { Inbox }
import ./message { Change, Field, Id, Message, Name }

// One field of one site. Only reports on the same topic can replace or contradict each other.
pub data Topic { site: Name, field: Field }

// What one message said about one topic.
pub data Report { source: Id, site: Name, change: Change }

pub fn Report.topic(self) -> Topic { Topic { site: @site, field: @change.field() } }

pub fn reports_in(message: Message) -> List<Report> {
  message.changes.map(change => Report { source: message.id, site: message.site, change })
}

pub type Board { pub readonly standing: Map<Topic, List<Report>>, shared_call_signs: Set<Name> }

// Each message has to come after those that its author had seen.
pub fn Board.new(decoded: [Message], shared_call_signs: Set<Name>) -> Board {
  var board = Board { standing: Map(), shared_call_signs }
  for message in decoded { board.apply(message) }
  board
}

pub fn Board.of(inbox: Inbox) -> Board { Board(inbox.decoded.messages, inbox.shared_call_signs()) }

pub fn Board.reports_on(self, topic: Topic) -> List<Report> { @standing.get(topic) else [] }

// If two logs share a call sign, a counter for it doesn't say whose messages were seen.
fn surely_saw(message: Message, source: Id, shared_call_signs: Set<Name>) -> Bool {
  message.had_seen(source) and not shared_call_signs.has(source.team)
}

// Returns whether the message would replace this report on one of its topics.
pub fn Board.would_replace(self, message: Message, earlier: Report) -> Bool {
  surely_saw(message, earlier.source, @shared_call_signs)
}

pub fn Board.apply(edit self, message: Message) {
  for report in reports_in(message) {
    edit reports = @standing.get_or_insert(report.topic(), [])
    reports.retain(earlier => not surely_saw(message, earlier.source, @shared_call_signs))
    reports.push(report)
  }
}

// Teams that found the same thing without hearing each other aren't in dispute.
pub fn is_disputed(reports: [Report]) -> Bool {
  reports.any(report => report.change != reports[0].change)
}

// A hazard can't wait for its message to be decoded. All else can, including an all-clear.
pub fn held_hazards(held: [Message]) -> List<Report> {
  held
    .flat_map(message => reports_in(message))
    .filter(report => report.change is :hazard(_, :present))
}
