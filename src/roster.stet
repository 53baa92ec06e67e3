// The other stations that a log knows of, and what each has acknowledged.
import ./ack { Ack, is_counted_by }
import ./counters { Counters }
import ./inbox { Inbox }
import ./message { Id, Message, Name }
import ./station { Station }

spec fn mentions(messages: [Message], acks: [Ack], team: Name) -> Bool {
  (any message in messages {
    message.id.team == team or any counter in message.seen { counter.team == team }
  })
    or any ack in acks {
      ack.sender == team or any counter in ack.seen { counter.team == team }
    }
}

pub spec fn is_station(log: Station, named: [Name], call_sign: Name) -> Bool {
  call_sign != log.call_sign
    and (named.has(call_sign)
      or mentions(log.inbox.decoded.messages + log.inbox.held, log.inbox.acks, call_sign))
}

pub spec fn has_acknowledged(station: Name, id: Id, inbox: Inbox) -> Bool {
  by_ack = any ack in inbox.acks { ack.sender == station and is_counted_by(id, ack) }
  by_message = any message: Message {
    inbox.has(message) and message.id.team == station and message.had_seen(id)
  }

  (id.team == station or by_ack or by_message)
    and not inbox.is_shared(station)
    and not inbox.is_shared(id.team)
}

fn call_signs_in(messages: [Message], acks: [Ack]) -> Set<Name> {
  claim every team: Name { result.has(team) == mentions(messages, acks, team) }

  var call_signs = Set<Name>()
  for message in messages {
    add_call_signs(edit call_signs, message.id.team, message.seen)
  }

  for ack in acks { add_call_signs(edit call_signs, ack.sender, ack.seen) }
  call_signs
}

fn add_call_signs(edit call_signs: Set<Name>, sender: Name, counters: [Id]) {
  claim every team: Name {
    call_signs.has(team)
      == ((old call_signs).has(team)
        or team == sender
        or any counter in counters { counter.team == team })
  }

  call_signs.add(sender)
  for counter in counters { call_signs.add(counter.team) }
}

// Returns what a station has acknowledged, given the messages and acks that it sent. That includes
// all of its own messages, since it wrote them.
fn acknowledged_by(
  station: Name,
  messages: [Message],
  acks: [Ack],
  shared_call_signs: Set<Name>,
) -> Counters {
  claim every id: Id {
    result.covers(id)
      == (not shared_call_signs.has(station)
        and not shared_call_signs.has(id.team)
        and (id.team == station
          or (any message in messages { message.had_seen(id) })
          or any ack in acks { is_counted_by(id, ack) }))
  }

  if shared_call_signs.has(station) { return Counters() }
  var acknowledged = Counters.seen_by(messages, acks)
  acknowledged.add_all_from(station)
  acknowledged.remove_all_from(shared_call_signs)
  acknowledged
}

// Returns each station, with what it has acknowledged.
pub fn acknowledgements(log: Station, named: [Name]) -> Map<Name, Counters> {
  claim every station: Name { result.has(station) == is_station(log, named, station) }
  claim every station, acknowledged in result {
    every id: Id {
      acknowledged.covers(id) == has_acknowledged(station, id, log.inbox)
    }
  }

  messages = log.inbox.messages()
  messages_by_sender = messages.group_by(message => message.id.team)
  acks_by_sender = log.inbox.acks.group_by(ack => ack.sender)
  shared_call_signs = log.inbox.shared_call_signs()

  call_signs = call_signs_in(messages, log.inbox.acks).union(Set.of(named))
  var by_station = Map<Name, Counters>()
  for station in call_signs {
    invariant every done: Name {
      by_station.has(done)
        == (call_signs.has(done) and not _rest.has(done) and done != log.call_sign)
    }

    invariant every done, acknowledged in by_station {
      every id: Id {
        acknowledged.covers(id) == has_acknowledged(done, id, log.inbox)
      }
    }

    if station == log.call_sign { continue }
    its_messages = messages_by_sender.get(station) else []
    its_acks = acks_by_sender.get(station) else []
    by_station[station] = acknowledged_by(station, its_messages, its_acks, shared_call_signs)

    prove every message: Message {
      its_messages.has(message) == (log.inbox.has(message) and message.id.team == station)
    }

    prove every ack: Ack {
      its_acks.has(ack) == (log.inbox.acks.has(ack) and ack.sender == station)
    }
  }

  by_station
}
