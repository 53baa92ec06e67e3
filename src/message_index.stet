// Messages, kept so that those past a counter are found without looking at the others.
import ./counters { Counters }
import ./message { Message, Name }

pub type Index { by_team: Map<Name, List<Message>> }
  claim every team, messages in @by_team {
    is_rising(messages) and every message in messages { message.id.team == team }
  }

spec fn is_rising(messages: [Message]) -> Bool {
  every j in 0..messages.size {
    every i in 0..j { messages[i].id.number <= messages[j].id.number }
  }
}

pub spec fn Index.has(self, message: Message) -> Bool {
  @by_team.get(message.id.team) is some(messages) and messages.has(message)
}

pub fn Index.new(messages: [Message]) -> Index {
  claim every message: Message { result.has(message) == messages.has(message) }

  var by_team = messages.group_by(message => message.id.team)
  for _, edit group in by_team { group.sort_by(message => message.id.number) }
  Index { by_team }
}

fn numbered_above(messages: [Message], count: Int) -> List<Message> {
  proved require is_rising(messages)
  claim every message: Message {
    result.has(message) == (messages.has(message) and message.id.number > count)
  }

  copy messages[messages.partition_point(message => message.id.number <= count)..]
}

pub fn Index.beyond(self, counters: Counters) -> List<Message> {
  claim every message: Message {
    result.has(message) == (@has(message) and not counters.covers(message.id))
  }

  var later = List<Message>()
  for team, messages in @by_team {
    invariant every message: Message {
      later.has(message)
        == (not _rest.has(message.id.team) and @has(message) and not counters.covers(message.id))
    }

    later.append(numbered_above(messages, counters.count(team)))
  }

  later
}
