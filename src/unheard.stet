// Which stations may not know of a hazard, and what to resend to each.
import ./ack { Ack, is_counted_by }
import ./board { Board, Report, held_hazards, reports_in, says, stands }
import ./counters { highest_seen, raise, raise_to_seen, reaches }
import ./inbox { Inbox }
import ./message { Id, Message, Name }
import ./request { Span, asks_for, gaps }
import ./station { Station }

spec fn mentions(messages: [Message], acks: [Ack], team: Name) -> Bool {
  (any message in messages {
    message.id.team == team or any counter in message.seen { counter.team == team }
  })
    or any ack in acks {
      ack.sender == team or any counter in ack.seen { counter.team == team }
    }
}

spec fn is_station(log: Station, named: [Name], call_sign: Name) -> Bool {
  call_sign != log.call_sign
    and (named.has(call_sign)
      or mentions(log.inbox.decoded.messages + log.inbox.held, log.inbox.acks, call_sign))
}

// The report is of a present hazard, and it stands or is held.
spec fn is_on_board(hazard: Report, inbox: Inbox) -> Bool {
  hazard.change is :hazard(_, :present)
    and (stands(hazard, inbox) or any message in inbox.held { says(message, hazard) })
}

spec fn has_acknowledged(station: Name, id: Id, inbox: Inbox) -> Bool {
  by_ack = any ack in inbox.acks { ack.sender == station and is_counted_by(id, ack) }
  by_message = any message: Message {
    inbox.has(message) and message.id.team == station and message.had_seen(id)
  }

  (id.team == station or by_ack or by_message)
    and not inbox.is_shared(station)
    and not inbox.is_shared(id.team)
}

spec fn is_listed(station: Name, hazard: Report, log: Station, named: [Name]) -> Bool {
  is_station(log, named, station)
    and is_on_board(hazard, log.inbox)
    and not has_acknowledged(station, hazard.source, log.inbox)
}

spec fn should_resend(station: Name, id: Id, log: Station, named: [Name]) -> Bool {
  not has_acknowledged(station, id, log.inbox) and any message: Message, hazard: Report {
    log.inbox.has(message)
      and says(message, hazard)
      and is_listed(station, hazard, log, named)
      and (id == message.id or message.had_seen(id))
  }
}

fn call_signs_in(messages: [Message], acks: [Ack]) -> Set<Name> {
  claim every team: Name { result.has(team) == mentions(messages, acks, team) }

  var call_signs = Set<Name>()
  for message in messages {
    add_call_signs(edit call_signs, message.id.team, message.seen)
  }

  for ack in acks { add_call_signs(edit call_signs, ack.sender, ack.seen) }
  call_signs
}

fn add_call_signs(edit call_signs: Set<Name>, sender: Name, counters: [Id]) {
  claim every team: Name {
    call_signs.has(team)
      == ((old call_signs).has(team)
        or team == sender
        or any counter in counters { counter.team == team })
  }

  call_signs.add(sender)
  for counter in counters { call_signs.add(counter.team) }
}

fn hazards_on_board(inbox: Inbox) -> Set<Report> {
  claim every hazard: Report { result.has(hazard) == is_on_board(hazard, inbox) }

  standing = Board.of(inbox).standing.values().flat_map(reports => reports)
  Set.of(
    standing.filter(report => report.change is :hazard(_, :present)) + held_hazards(inbox.held)
  )
}

// Returns what a station has acknowledged, given the messages and acks that it sent.
fn acknowledged_by(
  station: Name,
  messages: [Message],
  acks: [Ack],
  shared_call_signs: Set<Name>,
) -> Map<Name, Int> {
  claim every id: Id {
    reaches(result, id)
      == (not shared_call_signs.has(station)
        and not shared_call_signs.has(id.team)
        and (id.team == station
          or (any message in messages { message.had_seen(id) })
          or any ack in acks { is_counted_by(id, ack) }))
  }

  if shared_call_signs.has(station) { return Map() }
  var highest = highest_seen(messages, acks)
  highest[station] = Int.max_value()
  highest.retain((team, _) => not shared_call_signs.has(team))
  highest
}

// Messages, kept so that those past a counter are found without looking at the others.
type Index { by_team: Map<Name, List<Message>> }
  claim every team, messages in @by_team {
    (every message in messages { message.id.team == team }) and every j in 0..messages.size {
      every i in 0..j { messages[i].id.number <= messages[j].id.number }
    }
  }

spec fn Index.has(self, message: Message) -> Bool {
  @by_team.get(message.id.team) is some(messages) and messages.has(message)
}

fn Index.new(messages: [Message]) -> Index {
  claim every message: Message { result.has(message) == messages.has(message) }

  Index {
    by_team: messages.sorted_by(message => message.id.number).group_by(message => message.id.team),
  }
}

fn Index.beyond(self, highest: Map<Name, Int>) -> List<Message> {
  claim every message: Message {
    result.has(message) == (@has(message) and not reaches(highest, message.id))
  }

  var later = List<Message>()
  for team, messages in @by_team {
    count = highest.get(team) else 0
    later.extend(messages[messages.partition_point(message => message.id.number <= count)..])
  }

  later
}

// Returns these messages and all that they had seen, less what's acknowledged.
fn with_context(missed: [Message], acknowledged: Map<Name, Int>) -> List<Span> {
  claim every id: Id {
    asks_for(result, id)
      == (not reaches(acknowledged, id)
        and any message in missed { id == message.id or message.had_seen(id) })
  }

  var highest = Map<Name, Int>(), spans = List<Span>()
  for message in missed {
    raise_to_seen(edit highest, message)
    raise(edit highest, message.id)
  }

  for team, last in highest {
    spans.append(gaps(team, acknowledged.get(team) else 0, last, []))
  }

  spans.sorted_by(span => span.team[..])
}

pub data Unheard { stations: Map<Report, List<Name>>, resends: Map<Name, List<Span>> }

pub spec fn Unheard.lists(self, station: Name, hazard: Report) -> Bool {
  @stations.get(hazard) is some(stations) and stations.has(station)
}

pub spec fn Unheard.advises(self, station: Name, id: Id) -> Bool {
  @resends.get(station) is some(spans) and asks_for(spans, id)
}

// `named` adds stations that the log may never have heard of.
pub fn Unheard.of(log: Station, named: [Name]) -> Unheard {
  claim every station: Name, hazard: Report {
    result.lists(station, hazard) == is_listed(station, hazard, log, named)
  }

  claim every station: Name, id: Id {
    result.advises(station, id) == should_resend(station, id, log, named)
  }

  messages = log.inbox.messages()
  hazards = hazards_on_board(log.inbox)
  warnings = Index(messages.filter(message => hazards.has_any(Set.of(reports_in(message)))))
  messages_by_sender = messages.group_by(message => message.id.team)
  acks_by_sender = log.inbox.acks.group_by(ack => ack.sender)
  shared_call_signs = log.inbox.shared_call_signs()

  var unheard = Unheard { stations: Map(), resends: Map() }
  for station in call_signs_in(messages, log.inbox.acks).union(Set.of(named)) {
    if station == log.call_sign { continue }
    acknowledged = acknowledged_by(
      station,
      messages_by_sender.get(station) else [],
      acks_by_sender.get(station) else [],
      shared_call_signs,
    )
    missed = warnings.beyond(acknowledged)
    if missed.is_empty() { continue }
    reports = missed.flat_map(message => reports_in(message))
    unheard.add(
      station,
      reports.filter(report => hazards.has(report)),
      with_context(missed, acknowledged),
    )
  }

  unheard
}

fn Unheard.add(edit self, station: Name, hazards: [Report], take resend: List<Span>) {
  claim every other: Name, hazard: Report {
    @lists(other, hazard)
      == ((old self).lists(other, hazard) or (other == station and hazards.has(hazard)))
  }

  claim every other: Name, id: Id {
    @advises(other, id)
      == if other == station { asks_for(old resend, id) } else { (old self).advises(other, id) }
  }

  for hazard in Set.of(hazards) { @stations.get_or_insert(hazard, []).push(station) }
  @resends[station] = resend
}
