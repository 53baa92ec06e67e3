// Which stations may not know of a hazard, and what to resend to each.
import ./ack { Ack }
import ./board { Board, Report, arrival_order_is_ignored, hazards_in, reports_in, says, stands }
import ./counters { Counters }
import ./inbox { Inbox, same_messages_decode_alike }
import ./message { Id, Message, Name }
import ./message_index { Index }
import ./request { Span, asks_for, gaps }
import ./roster { acknowledgements, has_acknowledged, is_station }
import ./station { Station }

// The report is of a present hazard, and it stands or is held.
spec fn is_on_board(hazard: Report, inbox: Inbox) -> Bool {
  hazard.change is :hazard(_, :present)
    and (stands(hazard, inbox) or any message in inbox.held { says(message, hazard) })
}

spec fn is_listed(station: Name, hazard: Report, log: Station, named: [Name]) -> Bool {
  is_station(log, named, station)
    and is_on_board(hazard, log.inbox)
    and not has_acknowledged(station, hazard.source, log.inbox)
}

spec fn should_resend(station: Name, id: Id, log: Station, named: [Name]) -> Bool {
  not has_acknowledged(station, id, log.inbox) and any message: Message, hazard: Report {
    log.inbox.has(message)
      and says(message, hazard)
      and is_listed(station, hazard, log, named)
      and (id == message.id or message.had_seen(id))
  }
}

fn hazards_on_board(inbox: Inbox) -> Set<Report> {
  claim every hazard: Report { result.has(hazard) == is_on_board(hazard, inbox) }

  board = Board.of(inbox)
  standing = board.standing.values().flat_map(reports => reports)
  prove every report: Report { standing.has(report) == board.shows(report) }

  present = standing.filter(report => report.change is :hazard(_, :present))
  Set.of(present + hazards_in(inbox.held))
}

// Returns these messages and all that they had seen, less what's acknowledged.
fn with_context(missed: [Message], acknowledged: Counters) -> List<Span> {
  claim every id: Id {
    asks_for(result, id)
      == (not acknowledged.covers(id)
        and any message in missed { id == message.id or message.had_seen(id) })
  }

  var wanted = Counters(), spans = List<Span>()
  for at, message in missed {
    invariant every id: Id {
      wanted.covers(id) == any done in missed[..at] { id == done.id or done.had_seen(id) }
    }

    wanted.add_seen_by(message)
    wanted.add_up_to(message.id)
  }

  for team, last in wanted.by_team {
    invariant every id: Id {
      asks_for(spans, id)
        == (not _rest.has(id.team) and wanted.covers(id) and not acknowledged.covers(id))
    }

    spans.append(gaps(team, acknowledged.count(team), last, []))
  }

  spans.sorted_by(span => span.team[..])
}

// The stations that are listed for each hazard, and what to resend to each of them. Neither map has
// an empty entry.
pub data Unheard { stations: Map<Report, List<Name>>, resends: Map<Name, List<Span>> }

pub spec fn Unheard.lists(self, station: Name, hazard: Report) -> Bool {
  @stations.get(hazard) is some(stations) and stations.has(station)
}

pub spec fn Unheard.advises(self, station: Name, id: Id) -> Bool {
  @resends.get(station) is some(spans) and asks_for(spans, id)
}

// `named` adds stations that the log may never have heard of.
pub fn Unheard.of(log: Station, named: [Name]) -> Unheard {
  claim every station: Name, hazard: Report {
    result.lists(station, hazard) == is_listed(station, hazard, log, named)
  }

  claim every station: Name, id: Id {
    result.advises(station, id) == should_resend(station, id, log, named)
  }

  hazards = hazards_on_board(log.inbox)
  reporting = messages_reporting(hazards, log.inbox)
  Unheard.among(acknowledgements(log, named), reporting, hazards)
}

fn reported_in(messages: [Message], hazards: Set<Report>) -> List<Report> {
  claim every hazard: Report {
    result.has(hazard)
      == (hazards.has(hazard) and any message in messages { says(message, hazard) })
  }

  reports = messages.flat_map(message => reports_in(message))
  Set.of(reports.filter(report => hazards.has(report))).keys()
}

fn reports_any(message: Message, hazards: Set<Report>) -> Bool {
  claim result == any hazard: Report { says(message, hazard) and hazards.has(hazard) }

  reports_in(message).any(report => hazards.has(report))
}

fn messages_reporting(hazards: Set<Report>, inbox: Inbox) -> Index {
  claim every message: Message {
    result.has(message)
      == (inbox.has(message)
        and any hazard: Report { says(message, hazard) and hazards.has(hazard) })
  }

  Index(inbox.messages().filter(message => reports_any(message, hazards)))
}

spec fn misses(acknowledged: Counters, reporting: Index, report: Report) -> Bool {
  not acknowledged.covers(report.source)
    and any message: Message { reporting.has(message) and says(message, report) }
}

spec fn needs(acknowledged: Counters, reporting: Index, id: Id) -> Bool {
  not acknowledged.covers(id) and any message: Message {
    reporting.has(message)
      and not acknowledged.covers(message.id)
      and (id == message.id or message.had_seen(id))
  }
}

// `stations` has what each has acknowledged, and `reporting` the messages that report the hazards.
fn Unheard.among(stations: Map<Name, Counters>, reporting: Index, hazards: Set<Report>) -> Unheard {
  claim every station: Name, hazard: Report {
    result.lists(station, hazard)
      == (hazards.has(hazard)
        and stations.get(station) is some(acknowledged)
        and misses(acknowledged, reporting, hazard))
  }

  claim every station: Name, id: Id {
    result.advises(station, id)
      == (stations.get(station) is some(acknowledged) and needs(acknowledged, reporting, id))
  }

  var unheard = Unheard { stations: Map(), resends: Map() }
  for station, acknowledged in stations {
    invariant every done: Name, hazard: Report {
      unheard.lists(done, hazard)
        == (not _rest.has(done)
          and hazards.has(hazard)
          and stations.get(done) is some(acknowledged)
          and misses(acknowledged, reporting, hazard))
    }

    invariant every done: Name, id: Id {
      unheard.advises(done, id)
        == (not _rest.has(done)
          and stations.get(done) is some(acknowledged)
          and needs(acknowledged, reporting, id))
    }

    unheard.add(station, acknowledged, reporting, hazards)
  }

  unheard
}

fn Unheard.add(
  edit self,
  station: Name,
  acknowledged: Counters,
  reporting: Index,
  hazards: Set<Report>,
) {
  proved require every id: Id { not @advises(station, id) }
  claim every other: Name, hazard: Report {
    @lists(other, hazard)
      == ((old self).lists(other, hazard)
        or (other == station and hazards.has(hazard) and misses(acknowledged, reporting, hazard)))
  }

  claim every other: Name, id: Id {
    @advises(other, id)
      == ((old self).advises(other, id)
        or (other == station and needs(acknowledged, reporting, id)))
  }

  missed = reporting.beyond(acknowledged)
  if missed.is_empty() { return }
  @list(station, reported_in(missed, hazards))
  @resends[station] = with_context(missed, acknowledged)
}

fn Unheard.list(edit self, station: Name, hazards: [Report]) {
  claim every other: Name, hazard: Report {
    @lists(other, hazard)
      == ((old self).lists(other, hazard) or (other == station and hazards.has(hazard)))
  }

  for at, hazard in hazards {
    invariant every other: Name, report: Report {
      @lists(other, report)
        == ((old self).lists(other, report) or (other == station and hazards[..at].has(report)))
    }

    @stations.get_or_insert(hazard, []).push(station)
  }
}

// Whatever others say, a station that has sent nothing is listed for every hazard on the board.
pub proof fn silence_acknowledges_nothing(
  log: Station,
  named: [Name],
  station: Name,
  hazard: Report,
) {
  require named.has(station), station != log.call_sign, is_on_board(hazard, log.inbox)
  require every message: Message {
    if log.inbox.has(message) { message.id.team != station }
  }

  require every ack in log.inbox.acks { ack.sender != station }
  claim if Unheard.of(log, named) returns unheard {
    unheard.lists(station, hazard) and unheard.advises(station, hazard.source)
  }
}

// The same messages and acks give the same answer, however they arrived.
pub proof fn same_traffic_is_unheard_alike(a: Station, b: Station, named: [Name]) {
  require a.call_sign == b.call_sign
  require every message: Message { a.inbox.has(message) == b.inbox.has(message) }
  require every ack: Ack { a.inbox.acks.has(ack) == b.inbox.acks.has(ack) }
  claim every station: Name, hazard: Report {
    is_listed(station, hazard, a, named) == is_listed(station, hazard, b, named)
  }

  claim every station: Name, id: Id {
    should_resend(station, id, a, named) == should_resend(station, id, b, named)
  }

  same_messages_decode_alike(a.inbox, b.inbox)
  prove every report: Report { stands(report, a.inbox) == stands(report, b.inbox) } by {
    arrival_order_is_ignored(a.inbox, b.inbox, report)
  }
}
