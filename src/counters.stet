// A set of messages as one number for each team, which stands for all of that team's up to it.
import ./ack { Ack, is_counted_by }
import ./message { Id, Message, Name, Number }

pub type Counters { pub readonly by_team: Map<Name, Number> }

pub fn Counters.new() -> Counters { Counters { by_team: Map() } }

// Covers what any of these messages had seen, and what any of these acks counts.
pub fn Counters.seen_by(messages: [Message], acks: [Ack]) -> Counters {
  claim every id: Id {
    result.covers(id)
      == ((any message in messages { message.had_seen(id) })
        or any ack in acks { is_counted_by(id, ack) })
  }

  var seen = Counters()
  for message in messages { seen.add_seen_by(message) }
  for ack in acks { seen.add_up_to_each(ack.seen) }

  seen
}

pub spec fn Counters.covers(self, id: Id) -> Bool {
  @by_team.get(id.team) is some(number) and id.number <= number
}

pub fn Counters.count(self, team: Name) -> Int { @by_team.get(team) else 0 }

pub fn Counters.add_up_to(edit self, last: Id) {
  @by_team[last.team] = max(@count(last.team), last.number)
}

fn Counters.add_up_to_each(edit self, counters: [Id]) {
  for at, counter in counters {
    invariant every id: Id {
      @covers(id)
        == ((old self).covers(id)
          or any done in counters[..at] { done.team == id.team and id.number <= done.number })
    }

    @add_up_to(counter)
  }
}

pub fn Counters.add_seen_by(edit self, message: Message) {
  claim every id: Id {
    @covers(id) == ((old self).covers(id) or message.had_seen(id))
  }

  @add_up_to_each(message.seen)
  if message.id.previous() is some(previous) { @add_up_to(previous) }
}

// The team may have sent messages that nobody here knows of. The largest number covers those too.
pub fn Counters.add_all_from(edit self, team: Name) { @by_team[team] = Int.max_value() }

pub fn Counters.remove_all_from(edit self, teams: Set<Name>) {
  @by_team.retain((team, _) => not teams.has(team))
}
