// A set of messages as one number for each team, which stands for all of that team's up to it.
import ./ack { Ack, is_counted_by }
import ./message { Id, Message, Name }

// Returns the highest number of each team's that any of these messages had seen, or any of these
// acks counts.
pub fn highest_seen(messages: [Message], acks: [Ack]) -> Map<Name, Int> {
  claim every id: Id {
    reaches(result, id)
      == ((any message in messages { message.had_seen(id) })
        or any ack in acks { is_counted_by(id, ack) })
  }

  var highest = Map<Name, Int>()
  for message in messages { raise_to_seen(edit highest, message) }
  for ack in acks { raise_to_each(edit highest, ack.seen) }

  highest
}

pub spec fn reaches(highest: Map<Name, Int>, id: Id) -> Bool {
  highest.get(id.team) is some(number) and id.number <= number
}

pub fn raise_to_seen(edit highest: Map<Name, Int>, message: Message) {
  claim every id: Id {
    reaches(highest, id) == (reaches(old highest, id) or message.had_seen(id))
  }

  raise_to_each(edit highest, message.seen)
  if message.id.previous() is some(previous) { raise(edit highest, previous) }
}

fn raise_to_each(edit highest: Map<Name, Int>, counters: [Id]) {
  for at, counter in counters {
    invariant every id: Id {
      reaches(highest, id)
        == (reaches(old highest, id)
          or any done in counters[..at] { done.team == id.team and id.number <= done.number })
    }

    raise(edit highest, counter)
  }
}

pub fn raise(edit highest: Map<Name, Int>, counter: Id) {
  highest[counter.team] = max(highest.get(counter.team) else 0, counter.number)
}
