// What the printed board lists, before it's laid out.
import ./board { Board, Report, Topic, follows_up, hazards_in, is_disputed, says, stands }
import ./inbox { Inbox }
import ./message { Change, Id, Message, Name, same_field }

// The reports that give one value for one topic, such as `blocked (ALPHA:1, BRAVO:2)`.
pub data Side { site: Name, change: Change, sources: List<Id> }

pub spec fn Side.lists(self, report: Report) -> Bool {
  report.site == @site and report.change == @change and @sources.has(report.source)
}

pub fn sides_of(reports: [Report]) -> List<Side> {
  claim every report: Report {
    (any side in result { side.lists(report) }) == reports.has(report)
  }

  claim every side in result { side.sources.size > 0 }

  reports.group_by(report => (report.site, report.change)).map(((site, change), agreeing) => Side {
    site,
    change,
    sources: agreeing.map(report => report.source),
  })
}

pub table Mark     | words: Str {
  undisputed       | ""
  disputed         | "DISPUTED"
  awaiting_context | "AWAITING CONTEXT"
}

pub data Row { side: Side, mark: Mark }

spec fn has_row(rows: [Row], report: Report, mark: Mark) -> Bool {
  any row in rows { row.mark == mark and row.side.lists(report) }
}

fn rows_of(reports: [Report], mark: Mark) -> List<Row> {
  claim every report: Report, other: Mark {
    has_row(result, report, other) == (other == mark and reports.has(report))
  }

  claim every row in result { row.side.sources.size > 0 }

  sides_of(reports).map(side => Row { side, mark })
}

// A different value stands for the same field of the same site.
spec fn has_rival(report: Report, inbox: Inbox) -> Bool {
  any other: Report {
    stands(other, inbox)
      and other.site == report.site
      and same_field(other.change, report.change)
      and other.change != report.change
  }
}

spec fn deserves_row(report: Report, mark: Mark, inbox: Inbox) -> Bool {
  match mark {
    :undisputed => stands(report, inbox) and not has_rival(report, inbox)
    :disputed => stands(report, inbox) and has_rival(report, inbox)
    :awaiting_context => report.change is :hazard(_, :present)
      and any message in inbox.held { says(message, report) }
  }
}

fn mark_of(standing: [Report]) -> Mark {
  if is_disputed(standing) { :disputed } else { :undisputed }
}

fn standing_rows(board: Board) -> List<Row> {
  claim every report: Report, mark: Mark {
    has_row(result, report, mark)
      == (board.standing.get(report.topic()) is some(reports)
        and reports.has(report)
        and mark == mark_of(reports))
  }

  claim every row in result { row.side.sources.size > 0 }

  var rows = List<Row>()
  for _, reports in board.standing {
    invariant every report: Report, mark: Mark {
      has_row(rows, report, mark)
        == (not _rest.has(report.topic())
          and board.standing.get(report.topic()) is some(group)
          and group.has(report)
          and mark == mark_of(group))
    }

    rows.append(rows_of(reports, mark_of(reports)))
  }

  rows
}

// Lists each report that stands and each held hazard, with the right mark, and nothing else.
pub fn all_rows(inbox: Inbox) -> List<Row> {
  claim every report: Report, mark: Mark {
    has_row(result, report, mark) == deserves_row(report, mark, inbox)
  }

  claim every row in result { row.side.sources.size > 0 }

  standing_rows(Board.of(inbox)) + rows_of(hazards_in(inbox.held), :awaiting_context)
}

// The whole inbox decides what stands, since a message's context may be about any site.
pub fn rows_at(inbox: Inbox, site: Name) -> List<Row> {
  claim every report: Report, mark: Mark {
    has_row(result, report, mark) == (report.site == site and deserves_row(report, mark, inbox))
  }

  claim every row in result { row.side.site == site and row.side.sources.size > 0 }

  all_rows(inbox).filter(row => row.side.site == site)
}

pub fn held_at(inbox: Inbox, site: Name) -> List<Message> {
  claim every message: Message {
    result.has(message) == (message.site == site and inbox.held.has(message))
  }

  inbox.held.filter(message => message.site == site)
}

fn Side.topic(self) -> Topic { Topic { site: @site, field: @change.field() } }

// Returns the sides of each dispute.
pub fn disputes(rows: [Row]) -> Map<Topic, List<Side>> {
  claim every topic: Topic, side: Side {
    (result.get(topic) is some(sides) and sides.has(side))
      == (topic == side.topic() and rows.has(Row { side, mark: :disputed }))
  }

  rows.filter(row => row.mark == :disputed).map(row => row.side).group_by(side => side.topic())
}

// A hazard that has arrived, whoever wrote it, has a row on the whole board and on its site's,
// unless someone who had seen it has reported on it since.
pub proof fn every_hazard_has_a_row(inbox: Inbox, message: Message, hazard: Report) {
  require inbox.has(message), says(message, hazard), hazard.change is :hazard(_, :present)

  spec is_followed_up = any later in inbox.decoded.messages { follows_up(later, hazard) }
  claim is_followed_up or any row in all_rows(inbox) { row.side.lists(hazard) }
  claim is_followed_up or any row in rows_at(inbox, message.site) { row.side.lists(hazard) }
}

pub proof fn no_dispute_is_of_another_site(inbox: Inbox, site: Name) {
  claim every topic, sides in disputes(rows_at(inbox, site)) {
    topic.site == site and every side in sides { side.site == site }
  }
}
