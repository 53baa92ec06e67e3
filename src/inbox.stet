// Every message that a station has, each either decoded or held for the reports that it depends on.
import ./message { Id, Message, Name, Number }

// The decoded messages, each after all that its author had seen. So a team's are numbered from 1
// with no gap, and a count for each team says which they are.
pub type Decoded { pub readonly messages: List<Message> = [], counts: Map<Name, Number> = Map() }

pub fn Decoded.count(self, team: Name) -> Int { @counts.get(team) else 0 }

pub fn Decoded.has(self, id: Id) -> Bool { id.number <= @count(id.team) }

// Returns the counters for a new message by this author.
pub fn Decoded.counters(self, author: Name) -> List<Id> {
  var counters = List<Id>()
  for team, number in @counts {
    if team != author { counters.push(Id { team, number }) }
  }

  counters
}

fn Decoded.can_add(self, message: Message) -> Bool {
  message.id.number - 1 <= @count(message.id.team) and message.seen.all(counter => @has(counter))
}

fn Decoded.add(edit self, take message: Message) {
  @counts[message.id.team] = max(@count(message.id.team), message.id.number)
  @messages.push(message)
}

// Goes through the messages once, adds each that it can, and returns the others.
fn Decoded.add_ready(edit self, take waiting: List<Message>) -> List<Message> {
  var held = List<Message>()
  for message in take waiting {
    if @can_add(message) { @add(message) } else { held.push(message) }
  }

  held
}

// How many messages the author had seen, with this one. Whoever saw this message has seen more.
fn depth(message: Message) -> i128 {
  i128(message.id.number) + message.seen.sum(counter => i128(counter.number))
}

pub type Inbox { pub readonly decoded: Decoded, pub readonly held: List<Message> }

pub fn Inbox.new() -> Inbox { Inbox { decoded: Decoded {}, held: [] } }

pub fn Inbox.messages(self) -> List<Message> { @decoded.messages + @held }

// Returns each id that different messages share, as they do if two logs use one call sign.
pub fn Inbox.clashes(self) -> Set<Id> {
  var ids = Set<Id>(), clashes = Set<Id>()
  for message in @messages() {
    if ids.has(message.id) { clashes.add(message.id) }
    ids.add(message.id)
  }

  clashes
}

pub fn Inbox.shared_call_signs(self) -> Set<Name> { Set.of(@clashes().map(id => id.team)) }

// `fresh` has the arrivals that weren't repeats. `decoded_before` is how many were already decoded.
pub data Receipt { fresh: List<Message>, decoded_before: Size }

// Adds the messages and decodes all that it can.
pub fn Inbox.receive(edit self, arrivals: [Message]) -> Receipt {
  decoded_before = @decoded.messages.size
  fresh = Set.of(arrivals).difference(Set.of(@messages())).keys()

  // The order is only for speed. By depth, one pass is enough unless counters were made by hand.
  var waiting = (@held + fresh).sorted_by(message => depth(message))
  loop {
    size_before = waiting.size
    waiting = @decoded.add_ready(waiting)
    if waiting.size == size_before { break }
  }

  @held = waiting
  Receipt { fresh, decoded_before }
}
