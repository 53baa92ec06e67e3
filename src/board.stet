// Which reports stand, and which have been replaced.
import ./inbox { Inbox }
import ./message { Change, Field, Id, Message, Name }

// One field of one site. Only reports on the same topic can replace or contradict each other.
pub data Topic { site: Name, field: Field }

// What one message said about one topic.
pub data Report { source: Id, site: Name, change: Change }

pub fn Report.topic(self) -> Topic { Topic { site: @site, field: @change.field() } }

pub fn reports_in(message: Message) -> List<Report> {
  message.changes.map(change => Report { source: message.id, site: message.site, change })
}

pub type Board { pub readonly standing: Map<Topic, List<Report>> }

// Each message has to come after those that its author had seen.
pub fn Board.new(decoded: [Message]) -> Board {
  var board = Board { standing: Map() }
  for message in decoded { board.apply(message) }
  board
}

pub fn Board.of(inbox: Inbox) -> Board { Board(inbox.decoded.messages) }

pub fn Board.reports_on(self, topic: Topic) -> List<Report> { @standing.get(topic) else [] }

pub fn Board.apply(edit self, message: Message) {
  for report in reports_in(message) {
    edit reports = @standing.get_or_insert(report.topic(), [])
    reports.retain(earlier => not message.had_seen(earlier.source))
    reports.push(report)
  }
}

// Teams that found the same thing without hearing each other aren't in dispute.
pub fn is_disputed(reports: [Report]) -> Bool {
  reports.any(report => report.change != reports[0].change)
}

// A hazard can't wait for its message to be decoded. All else can, including an all-clear.
pub fn held_hazards(held: [Message]) -> List<Report> {
  held
    .flat_map(message => reports_in(message))
    .filter(report => report.change is :hazard(_, :present))
}
