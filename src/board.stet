// Which reports stand, and which have been replaced.
import ./inbox { Inbox, has_context, same_messages_decode_alike }
import ./message { Change, Field, Id, Message, Name, same_field }

part board_lemmas

// One field of one site. Only reports on the same topic can replace or contradict each other.
pub data Topic { site: Name, field: Field }

// What one message said about one topic.
pub data Report { source: Id, site: Name, change: Change }

pub fn Report.topic(self) -> Topic { Topic { site: @site, field: @change.field() } }

pub spec fn says(message: Message, report: Report) -> Bool {
  message.id == report.source and message.site == report.site and message.changes.has(report.change)
}

// The later message sets the same field of the same site, and its author had seen the report.
pub spec fn follows_up(later: Message, report: Report) -> Bool {
  later.had_seen(report.source)
    and later.site == report.site
    and any change in later.changes { same_field(change, report.change) }
}

pub fn reports_in(message: Message) -> List<Report> {
  claim every report: Report { result.has(report) == says(message, report) }

  message.changes.map(change => Report { source: message.id, site: message.site, change })
}

pub type Board {
  pub readonly standing: Map<Topic, List<Report>>,
  pub readonly shared_call_signs: Set<Name>,
}
  claim every topic, reports in @standing {
    every report in reports { report.topic() == topic }
  }

pub spec fn Board.shows(self, report: Report) -> Bool {
  @standing.get(report.topic()) is some(reports) and reports.has(report)
}

// Each message has to come after those that its author had seen.
pub fn Board.new(decoded: [Message], shared_call_signs: Set<Name>) -> Board {
  claim identical(result.shared_call_signs, shared_call_signs)
  claim every report: Report {
    result.shows(report) == survives(report, decoded, shared_call_signs.has(report.source.team))
  }

  var board = Board { standing: Map(), shared_call_signs }
  for message in decoded { board.apply(message) }

  board
}

// Whether the report is left after the messages are applied in this order.
pub spec fn survives(report: Report, messages: [Message], is_shared: Bool) -> Bool {
  last = messages.last() else return false
  says(last, report)
    or (survives(report, messages[..messages.size - 1], is_shared)
      and (is_shared or not follows_up(last, report)))
}

// A decoded report stands until a decoded message follows it up, and forever if its call sign is
// shared.
pub spec fn stands(report: Report, inbox: Inbox) -> Bool {
  stands_among(report, inbox.decoded.messages, inbox.is_shared(report.source.team))
}

// The same, as it was when just `count` of the messages had been decoded.
pub spec fn stood_after(report: Report, inbox: Inbox, count: Int) -> Bool {
  0 <= count <= inbox.decoded.messages.size
    and stands_among(report, inbox.decoded.messages[..count], inbox.is_shared(report.source.team))
}

spec fn stands_among(report: Report, messages: [Message], is_shared: Bool) -> Bool {
  (any message in messages { says(message, report) })
    and (is_shared or every later in messages { not follows_up(later, report) })
}

pub fn Board.of(inbox: Inbox) -> Board {
  claim every report: Report { result.shows(report) == stands(report, inbox) }

  prove every report: Report {
    survives(report, inbox.decoded.messages, inbox.is_shared(report.source.team))
      == stands(report, inbox)
  } by {
    replay_matches_rule(report, inbox, inbox.decoded.messages.size)
  }

  Board(inbox.decoded.messages, inbox.shared_call_signs())
}

pub fn Board.reports_on(self, topic: Topic) -> List<Report> { @standing.get(topic) else [] }

// If two logs share a call sign, a counter for it doesn't say whose messages were seen.
fn surely_saw(message: Message, source: Id, shared_call_signs: Set<Name>) -> Bool {
  message.had_seen(source) and not shared_call_signs.has(source.team)
}

// Returns whether the message would replace this report on one of its topics.
pub fn Board.would_replace(self, message: Message, earlier: Report) -> Bool {
  surely_saw(message, earlier.source, @shared_call_signs)
}

fn Board.remove_seen(edit self, topic: Topic, message: Message) {
  claim every report: Report {
    @shows(report)
      == ((old self).shows(report)
        and not (report.topic() == topic
          and message.had_seen(report.source)
          and not @shared_call_signs.has(report.source.team)))
  }

  edit reports = @standing.get(topic) else return
  reports.retain(earlier => not surely_saw(message, earlier.source, @shared_call_signs))
}

fn Board.add(edit self, report: Report) {
  claim every other: Report {
    @shows(other) == ((old self).shows(other) or other == report)
  }

  @standing.get_or_insert(report.topic(), []).push(report)
}

pub fn Board.apply(edit self, message: Message) {
  claim identical(@shared_call_signs, old @shared_call_signs)
  claim every report: Report {
    @shows(report)
      == (says(message, report)
        or ((old self).shows(report)
          and (@shared_call_signs.has(report.source.team) or not follows_up(message, report))))
  }

  for at, change in message.changes {
    invariant every report: Report {
      @shows(report)
        == ((old self).shows(report)
          and not (report.site == message.site
            and message.had_seen(report.source)
            and not @shared_call_signs.has(report.source.team)
            and any done in message.changes[..at] { done.field() == report.change.field() }))
    }

    @remove_seen(Topic { site: message.site, field: change.field() }, message)
  }

  spec kept = self
  reports = reports_in(message)
  for at, report in reports {
    invariant every other: Report {
      @shows(other) == (kept.shows(other) or reports[..at].has(other))
    }

    @add(report)
  }
}

// Teams that found the same thing without hearing each other aren't in dispute.
pub fn is_disputed(reports: [Report]) -> Bool {
  claim result == any one in reports {
    any other in reports { one.change != other.change }
  }

  reports.any(report => report.change != reports[0].change)
}

// Returns the hazards that are reported present. Those can't wait for a message to be decoded or
// saved. All else can, including an all-clear.
pub fn hazards_in(messages: [Message]) -> List<Report> {
  claim every report: Report {
    result.has(report)
      == (report.change is :hazard(_, :present)
        and any message in messages { says(message, report) })
  }

  messages
    .flat_map(message => reports_in(message))
    .filter(report => report.change is :hazard(_, :present))
}

// The same messages leave the same reports standing, however they arrived and whatever acks came.
pub proof fn arrival_order_is_ignored(a: Inbox, b: Inbox, report: Report) {
  require every message: Message { a.has(message) == b.has(message) }
  claim stands(report, a) == stands(report, b)

  same_messages_decode_alike(a, b)
  prove a.is_shared(report.source.team) == b.is_shared(report.source.team)
}

// Once a report of a site is decoded, that site never leaves the board.
pub proof fn no_site_is_lost(inbox: Inbox, report: Report) {
  claim if any message in inbox.decoded.messages { says(message, report) } {
    any left: Report { left.site == report.site and stands(left, inbox) }
  }

  a_report_survives(report, inbox, inbox.decoded.messages.size)
  prove every left: Report {
    survives(left, inbox.decoded.messages, inbox.is_shared(left.source.team)) == stands(left, inbox)
  } by {
    replay_matches_rule(left, inbox, inbox.decoded.messages.size)
  }
}
