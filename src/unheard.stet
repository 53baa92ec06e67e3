// Which stations may not know of a hazard, and what to resend to each.
import ./ack { Ack }
import ./board { Board, Report, arrival_order_is_ignored, hazards_in, reports_in, says, stands }
import ./counters { Counters }
import ./inbox { Inbox, same_messages_decode_alike }
import ./message { Id, Message, Name }
import ./message_index { Index }
import ./request { Span, asks_for, gaps }
import ./roster { acknowledgements, has_acknowledged, is_on_roster }
import ./station { Station }

// The report is of a present hazard, and it stands or is held.
spec fn is_on_board(hazard: Report, inbox: Inbox) -> Bool {
  hazard.change is :hazard(_, :present)
    and (stands(hazard, inbox) or any message in inbox.held { says(message, hazard) })
}

spec fn is_listed(call_sign: Name, hazard: Report, station: Station, named: [Name]) -> Bool {
  is_on_roster(station, named, call_sign)
    and is_on_board(hazard, station.inbox)
    and not has_acknowledged(call_sign, hazard.source, station.inbox)
}

spec fn should_resend(call_sign: Name, id: Id, station: Station, named: [Name]) -> Bool {
  not has_acknowledged(call_sign, id, station.inbox) and any message: Message, hazard: Report {
    station.inbox.has(message)
      and says(message, hazard)
      and is_listed(call_sign, hazard, station, named)
      and (id == message.id or message.had_seen(id))
  }
}

fn hazards_on_board(inbox: Inbox) -> Set<Report> {
  claim every hazard: Report { result.has(hazard) == is_on_board(hazard, inbox) }

  board = Board.of(inbox)
  standing = board.standing.values().flat_map(reports => reports)
  prove every report: Report { standing.has(report) == board.shows(report) }

  present = standing.filter(report => report.change is :hazard(_, :present))
  Set.of(present + hazards_in(inbox.held))
}

// Returns these messages and all that they had seen, less what's acknowledged.
fn with_context(missed: [Message], acknowledged: Counters) -> List<Span> {
  claim every id: Id {
    asks_for(result, id)
      == (not acknowledged.covers(id)
        and any message in missed { id == message.id or message.had_seen(id) })
  }

  var wanted = Counters(), spans = List<Span>()
  for at, message in missed {
    invariant every id: Id {
      wanted.covers(id) == any done in missed[..at] { id == done.id or done.had_seen(id) }
    }

    wanted.add_seen_by(message)
    wanted.add_up_to(message.id)
  }

  for team, last in wanted.by_team {
    invariant every id: Id {
      asks_for(spans, id)
        == (not _rest.has(id.team) and wanted.covers(id) and not acknowledged.covers(id))
    }

    spans.append(gaps(team, acknowledged.count(team), last, []))
  }

  spans.sorted_by(span => span.team[..])
}

// The stations that are listed for each hazard, and what to resend to each of them. Neither map has
// an empty entry.
pub data Unheard { call_signs: Map<Report, List<Name>>, resends: Map<Name, List<Span>> }

pub spec fn Unheard.lists(self, call_sign: Name, hazard: Report) -> Bool {
  @call_signs.get(hazard) is some(listed) and listed.has(call_sign)
}

pub spec fn Unheard.advises(self, call_sign: Name, id: Id) -> Bool {
  @resends.get(call_sign) is some(spans) and asks_for(spans, id)
}

// `named` adds stations that the log may never have heard of.
pub fn Unheard.of(station: Station, named: [Name]) -> Unheard {
  claim every call_sign: Name, hazard: Report {
    result.lists(call_sign, hazard) == is_listed(call_sign, hazard, station, named)
  }

  claim every call_sign: Name, id: Id {
    result.advises(call_sign, id) == should_resend(call_sign, id, station, named)
  }

  hazards = hazards_on_board(station.inbox)
  reporting = messages_reporting(hazards, station.inbox)
  Unheard.among(acknowledgements(station, named), reporting, hazards)
}

fn reported_in(messages: [Message], hazards: Set<Report>) -> List<Report> {
  claim every hazard: Report {
    result.has(hazard)
      == (hazards.has(hazard) and any message in messages { says(message, hazard) })
  }

  reports = messages.flat_map(message => reports_in(message))
  Set.of(reports.filter(report => hazards.has(report))).keys()
}

fn reports_any(message: Message, hazards: Set<Report>) -> Bool {
  claim result == any hazard: Report { says(message, hazard) and hazards.has(hazard) }

  reports_in(message).any(report => hazards.has(report))
}

fn messages_reporting(hazards: Set<Report>, inbox: Inbox) -> Index {
  claim every message: Message {
    result.has(message)
      == (inbox.has(message)
        and any hazard: Report { says(message, hazard) and hazards.has(hazard) })
  }

  Index(inbox.messages().filter(message => reports_any(message, hazards)))
}

spec fn misses(acknowledged: Counters, reporting: Index, report: Report) -> Bool {
  not acknowledged.covers(report.source)
    and any message: Message { reporting.has(message) and says(message, report) }
}

spec fn needs(acknowledged: Counters, reporting: Index, id: Id) -> Bool {
  not acknowledged.covers(id) and any message: Message {
    reporting.has(message)
      and not acknowledged.covers(message.id)
      and (id == message.id or message.had_seen(id))
  }
}

// `roster` has what each station has acknowledged, and `reporting` has the hazards' messages.
fn Unheard.among(roster: Map<Name, Counters>, reporting: Index, hazards: Set<Report>) -> Unheard {
  claim every call_sign: Name, hazard: Report {
    result.lists(call_sign, hazard)
      == (hazards.has(hazard)
        and roster.get(call_sign) is some(acknowledged)
        and misses(acknowledged, reporting, hazard))
  }

  claim every call_sign: Name, id: Id {
    result.advises(call_sign, id)
      == (roster.get(call_sign) is some(acknowledged) and needs(acknowledged, reporting, id))
  }

  var unheard = Unheard { call_signs: Map(), resends: Map() }
  for call_sign, acknowledged in roster {
    invariant every done: Name, hazard: Report {
      unheard.lists(done, hazard)
        == (not _rest.has(done)
          and hazards.has(hazard)
          and roster.get(done) is some(counters)
          and misses(counters, reporting, hazard))
    }

    invariant every done: Name, id: Id {
      unheard.advises(done, id)
        == (not _rest.has(done)
          and roster.get(done) is some(counters)
          and needs(counters, reporting, id))
    }

    unheard.add(call_sign, acknowledged, reporting, hazards)
  }

  unheard
}

fn Unheard.add(
  edit self,
  call_sign: Name,
  acknowledged: Counters,
  reporting: Index,
  hazards: Set<Report>,
) {
  proved require every id: Id { not @advises(call_sign, id) }
  claim every other: Name, hazard: Report {
    @lists(other, hazard)
      == ((old self).lists(other, hazard)
        or (other == call_sign and hazards.has(hazard) and misses(acknowledged, reporting, hazard)))
  }

  claim every other: Name, id: Id {
    @advises(other, id)
      == ((old self).advises(other, id)
        or (other == call_sign and needs(acknowledged, reporting, id)))
  }

  missed = reporting.beyond(acknowledged)
  if missed.is_empty() { return }
  @list(call_sign, reported_in(missed, hazards))
  @resends[call_sign] = with_context(missed, acknowledged)
}

fn Unheard.list(edit self, call_sign: Name, hazards: [Report]) {
  claim every other: Name, hazard: Report {
    @lists(other, hazard)
      == ((old self).lists(other, hazard) or (other == call_sign and hazards.has(hazard)))
  }

  for at, hazard in hazards {
    invariant every other: Name, report: Report {
      @lists(other, report)
        == ((old self).lists(other, report) or (other == call_sign and hazards[..at].has(report)))
    }

    @call_signs.get_or_insert(hazard, []).push(call_sign)
  }
}

// Whatever others say, a station that has sent nothing is listed for every hazard on the board.
pub proof fn silence_acknowledges_nothing(
  station: Station,
  named: [Name],
  call_sign: Name,
  hazard: Report,
) {
  require named.has(call_sign), call_sign != station.call_sign, is_on_board(hazard, station.inbox)
  require every message: Message {
    if station.inbox.has(message) { message.id.team != call_sign }
  }

  require every ack in station.inbox.acks { ack.sender != call_sign }
  claim if Unheard.of(station, named) returns unheard {
    unheard.lists(call_sign, hazard) and unheard.advises(call_sign, hazard.source)
  }
}

// The same messages and acks give the same answer, however they arrived.
pub proof fn same_traffic_is_unheard_alike(a: Station, b: Station, named: [Name]) {
  require a.call_sign == b.call_sign
  require every message: Message { a.inbox.has(message) == b.inbox.has(message) }
  require every ack: Ack { a.inbox.acks.has(ack) == b.inbox.acks.has(ack) }
  claim every call_sign: Name, hazard: Report {
    is_listed(call_sign, hazard, a, named) == is_listed(call_sign, hazard, b, named)
  }

  claim every call_sign: Name, id: Id {
    should_resend(call_sign, id, a, named) == should_resend(call_sign, id, b, named)
  }

  same_messages_decode_alike(a.inbox, b.inbox)
  prove every report: Report { stands(report, a.inbox) == stands(report, b.inbox) } by {
    // Both boards have the same hazards, since the same reports stand on them.
    arrival_order_is_ignored(a.inbox, b.inbox, report)
  }
}
