// The other stations that a log knows of, and what each has acknowledged.
import ./ack { Ack, is_counted_by }
import ./counters { Counters }
import ./inbox { Inbox }
import ./message { Id, Message, Name }
import ./station { Station }

spec fn mentions(messages: [Message], acks: [Ack], team: Name) -> Bool {
  (any message in messages {
    message.id.team == team or any counter in message.seen { counter.team == team }
  })
    or any ack in acks {
      ack.sender == team or any counter in ack.seen { counter.team == team }
    }
}

pub spec fn is_on_roster(station: Station, named: [Name], call_sign: Name) -> Bool {
  call_sign != station.call_sign
    and (named.has(call_sign)
      or mentions(
        station.inbox.decoded.messages + station.inbox.held,
        station.inbox.acks,
        call_sign,
      ))
}

pub spec fn has_acknowledged(call_sign: Name, id: Id, inbox: Inbox) -> Bool {
  by_ack = any ack in inbox.acks { ack.sender == call_sign and is_counted_by(id, ack) }
  by_message = any message: Message {
    inbox.has(message) and message.id.team == call_sign and message.had_seen(id)
  }

  (id.team == call_sign or by_ack or by_message)
    and not inbox.is_shared(call_sign)
    and not inbox.is_shared(id.team)
}

fn call_signs_in(messages: [Message], acks: [Ack]) -> Set<Name> {
  claim every team: Name { result.has(team) == mentions(messages, acks, team) }

  var call_signs = Set<Name>()
  for message in messages {
    add_call_signs(edit call_signs, message.id.team, message.seen)
  }

  for ack in acks { add_call_signs(edit call_signs, ack.sender, ack.seen) }
  call_signs
}

fn add_call_signs(edit call_signs: Set<Name>, sender: Name, counters: [Id]) {
  claim every team: Name {
    call_signs.has(team)
      == ((old call_signs).has(team)
        or team == sender
        or any counter in counters { counter.team == team })
  }

  call_signs.add(sender)
  for counter in counters { call_signs.add(counter.team) }
}

// Returns what a station has acknowledged, given the messages and acks that it sent. That includes
// all of its own messages, since it wrote them.
fn acknowledged_by(
  call_sign: Name,
  messages: [Message],
  acks: [Ack],
  shared_call_signs: Set<Name>,
) -> Counters {
  claim every id: Id {
    result.covers(id)
      == (not shared_call_signs.has(call_sign)
        and not shared_call_signs.has(id.team)
        and (id.team == call_sign
          or (any message in messages { message.had_seen(id) })
          or any ack in acks { is_counted_by(id, ack) }))
  }

  if shared_call_signs.has(call_sign) { return Counters() }
  var acknowledged = Counters.seen_by(messages, acks)
  acknowledged.add_all_from(call_sign)
  acknowledged.remove_all_from(shared_call_signs)
  acknowledged
}

// Returns each station, with what it has acknowledged.
pub fn acknowledgements(station: Station, named: [Name]) -> Map<Name, Counters> {
  claim every call_sign: Name {
    result.has(call_sign) == is_on_roster(station, named, call_sign)
  }

  claim every call_sign, acknowledged in result {
    every id: Id {
      acknowledged.covers(id) == has_acknowledged(call_sign, id, station.inbox)
    }
  }

  messages = station.inbox.messages()
  messages_by_sender = messages.group_by(message => message.id.team)
  acks_by_sender = station.inbox.acks.group_by(ack => ack.sender)
  shared_call_signs = station.inbox.shared_call_signs()

  call_signs = call_signs_in(messages, station.inbox.acks).union(Set.of(named))
  var roster = Map<Name, Counters>()
  for call_sign in call_signs {
    invariant every done: Name {
      roster.has(done)
        == (call_signs.has(done) and not _rest.has(done) and done != station.call_sign)
    }

    invariant every done, acknowledged in roster {
      every id: Id {
        acknowledged.covers(id) == has_acknowledged(done, id, station.inbox)
      }
    }

    if call_sign == station.call_sign { continue }
    its_messages = messages_by_sender.get(call_sign) else []
    its_acks = acks_by_sender.get(call_sign) else []
    roster[call_sign] = acknowledged_by(call_sign, its_messages, its_acks, shared_call_signs)

    prove every message: Message {
      its_messages.has(message) == (station.inbox.has(message) and message.id.team == call_sign)
    }

    prove every ack: Ack {
      its_acks.has(ack) == (station.inbox.acks.has(ack) and ack.sender == call_sign)
    }
  }

  roster
}
