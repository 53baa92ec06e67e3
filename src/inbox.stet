// Every message that a station has, each either decoded or held for the reports that it depends on,
// and every ack.
import ./ack { Ack }
import ./counters { Counters }
import ./message { Id, Message, Name, counts_others_once }
import ./traffic { Traffic }

pub spec fn is_among(id: Id, messages: [Message]) -> Bool {
  any message in messages { message.id == id }
}

// All that the message's author had seen is among these.
pub spec fn has_context(message: Message, messages: [Message]) -> Bool {
  every id: Id {
    if message.had_seen(id) { is_among(id, messages) }
  }
}

// The decoded messages, each after all that its author had seen. So a team's are numbered from 1
// with no gap, and a count for each team says which they are.
pub type Decoded { pub readonly messages: List<Message> = [], counts: Counters = Counters() }
  claim every id: Id { is_among(id, @messages) == @counts.covers(id) }
  claim every at, message in @messages { has_context(message, @messages[..at]) }

pub fn Decoded.count(self, team: Name) -> Int { @counts.count(team) }

pub fn Decoded.has(self, id: Id) -> Bool { id.number <= @count(id.team) }

// Returns the counters for a new message by this author.
pub fn Decoded.counters(self, author: Name) -> List<Id> {
  claim every id: Id {
    (any counter in result { counter.team == id.team and id.number <= counter.number })
      == (id.team != author and is_among(id, @messages))
  }

  claim counts_others_once(result, author)

  var counters = List<Id>()
  for team, number in @counts.by_team {
    invariant counts_others_once(counters, author)
    invariant every counter in counters { not _rest.has(counter.team) }

    if team != author { counters.push(Id { team, number }) }
  }

  prove every id: Id {
    if id.team != author and @counts.by_team.get(id.team) is some(number) {
      counters.has(Id { team: id.team, number })
    }
  }

  counters
}

fn Decoded.can_add(self, message: Message) -> Bool {
  claim result == has_context(message, @messages)

  if message.id.previous() is some(previous) and not @has(previous) { return false }
  message.seen.all(counter => @has(counter))
}

// Returns the last message of each team's that this one still needs.
pub fn Decoded.awaited_by(self, message: Message) -> List<Id> {
  var needed = copy message.seen
  if message.id.previous() is some(previous) { needed.push(previous) }
  needed.retain(id => not @has(id))
  needed
}

fn Decoded.add(edit self, take message: Message) {
  proved require has_context(message, @messages)
  claim @messages == old @messages + [old message]

  @counts.add_up_to(message.id)
  @messages.push(message)
}

// Goes through the messages once, adds each that it can, and returns the others.
fn Decoded.add_ready(edit self, take waiting: List<Message>) -> List<Message> {
  claim every message: Message {
    @messages.count_of(message) + result.count_of(message)
      == (old @messages).count_of(message) + (old waiting).count_of(message)
  }

  claim every message: Message {
    (@messages.has(message) or result.has(message))
      == ((old @messages).has(message) or (old waiting).has(message))
  }

  claim (old @messages).is_prefix_of(@messages)

  var held = List<Message>()
  for message in take waiting {
    if @can_add(message) { @add(message) } else { held.push(message) }
  }

  held
}

// Ranks the ids that these messages could add, each after all that it waits for.
fn Decoded.release_order(self, waiting: [Message]) -> Map<Id, Int> {
  var dependents = Map<Id, List<Int>>(), unmet = List<Int>(), ready = List<Int>()
  for at, message in waiting {
    awaited = @awaited_by(message)
    for id in awaited { dependents.get_or_insert(id, []).push(at) }
    unmet.push(awaited.size)
    if awaited.is_empty() { ready.push(at) }
  }

  var ranks = Map<Id, Int>()
  while ready.pop() is some(at) {
    id = waiting[at].id
    if ranks.has(id) { continue }
    ranks[id] = ranks.size
    for dependent in dependents.swap_remove(id) else [] {
      unmet[dependent] -= 1
      if unmet[dependent] == 0 { ready.push(dependent) }
    }
  }

  ranks
}

// How many messages the author had seen, with this one. Whoever saw this message has seen more.
fn depth(message: Message) -> i128 {
  i128(message.id.number) + message.seen.sum(counter => i128(counter.number))
}

pub type Inbox {
  pub readonly decoded: Decoded,
  pub readonly held: List<Message>,
  pub readonly acks: List<Ack>,
}
  // Nothing is held longer than it has to be.
  claim every message in @held { not has_context(message, @decoded.messages) }
  claim every message: Message {
    @decoded.messages.count_of(message) + @held.count_of(message) <= 1
  }

pub spec fn Inbox.has(self, message: Message) -> Bool {
  @decoded.messages.has(message) or @held.has(message)
}

pub fn Inbox.new() -> Inbox { Inbox { decoded: Decoded {}, held: [], acks: [] } }

pub fn Inbox.messages(self) -> List<Message> { @decoded.messages + @held }

pub spec fn Inbox.is_clash(self, id: Id) -> Bool {
  any one: Message, other: Message {
    @has(one) and @has(other) and one != other and one.id == id and other.id == id
  }
}

// Returns each id that different messages share, as they do if two logs use one call sign.
pub fn Inbox.clashes(self) -> Set<Id> {
  claim every id: Id { result.has(id) == @is_clash(id) }

  var ids = Set<Id>(), clashes = Set<Id>()
  messages = @messages()
  prove every i in 0..messages.size {
    every j in 0..i { messages[i] != messages[j] }
  }

  for at, message in messages {
    invariant every id: Id { ids.has(id) == is_among(id, messages[..at]) }
    invariant every id: Id {
      clashes.has(id) == any i in 0..at { messages[i].id == id and is_among(id, messages[..i]) }
    }

    if ids.has(message.id) { clashes.add(message.id) }
    ids.add(message.id)
  }

  clashes
}

pub spec fn Inbox.is_shared(self, call_sign: Name) -> Bool {
  any id: Id { id.team == call_sign and @is_clash(id) }
}

pub fn Inbox.shared_call_signs(self) -> Set<Name> {
  claim every call_sign: Name { result.has(call_sign) == @is_shared(call_sign) }

  Set.of(@clashes().keys().map(id => id.team))
}

fn without_repeats<T: Key + Copy>(arrivals: [T], known: [T]) -> List<T> {
  claim every item: T {
    result.has(item) == (arrivals.has(item) and not known.has(item))
  }

  claim every item: T { result.count_of(item) <= 1 }

  Set.of(arrivals).difference(Set.of(known)).keys()
}

// `fresh` has the arrivals that weren't repeats. `decoded_before` is how many messages were already
// decoded.
pub data Receipt { fresh: Traffic, decoded_before: Size }

// Adds the messages and acks, and decodes all that it can.
pub fn Inbox.receive(edit self, arrivals: Traffic) -> Receipt {
  // No message is lost or made up.
  claim every message: Message {
    @has(message) == ((old self).has(message) or arrivals.messages.has(message))
  }

  // The receipt has each message that the inbox gained, once. Those are what the log saves.
  claim every message: Message {
    result.fresh.messages.has(message)
      == (arrivals.messages.has(message) and not (old self).has(message))
  }

  claim every message: Message { result.fresh.messages.count_of(message) <= 1 }

  // The same goes for acks.
  claim every ack: Ack {
    @acks.has(ack) == ((old @acks).has(ack) or arrivals.acks.has(ack))
  }

  claim every ack: Ack {
    result.fresh.acks.has(ack) == (arrivals.acks.has(ack) and not (old @acks).has(ack))
  }

  claim every ack: Ack { result.fresh.acks.count_of(ack) <= 1 }

  // What was decoded keeps its place, and the receipt says where the newly decoded messages begin.
  claim (old @decoded.messages).is_prefix_of(@decoded.messages)
  claim result.decoded_before == old @decoded.messages.size

  decoded_before = @decoded.messages.size
  fresh = Traffic {
    messages: without_repeats(arrivals.messages, @messages()),
    acks: without_repeats(arrivals.acks, @acks),
  }

  // The order is only for speed. By depth, one pass is enough unless counters were made by hand or
  // a call sign is shared. Then the rest are ranked, or each of them could take a pass.
  var waiting = (@held + fresh.messages).sorted_by(message => depth(message))

  loop {
    invariant every message: Message {
      @decoded.messages.count_of(message) + waiting.count_of(message) <= 1
    }

    invariant every message: Message {
      (@decoded.messages.has(message) or waiting.has(message))
        == ((old self).has(message) or arrivals.messages.has(message))
    }

    waiting = @decoded.add_ready(waiting)
    if not waiting.any(message => @decoded.can_add(message)) { break }
    ranks = @decoded.release_order(waiting)
    waiting.sort_by(message => ranks.get(message.id) else ranks.size)
  }

  @held = waiting
  @acks.extend(fresh.acks)
  Receipt { fresh, decoded_before }
}

// Which messages are decoded and which are held depends only on which have arrived, and not on
// acks.
pub proof fn same_messages_decode_alike(a: Inbox, b: Inbox) {
  require every message: Message { a.has(message) == b.has(message) }
  claim every message: Message {
    a.decoded.messages.has(message) == b.decoded.messages.has(message)
  }

  claim every message: Message { a.held.has(message) == b.held.has(message) }

  decodes_as_much(a, b, a.decoded.messages.size)
  decodes_as_much(b, a, b.decoded.messages.size)
}

proof fn decodes_as_much(a: Inbox, b: Inbox, count: Int) {
  require 0 <= count <= a.decoded.messages.size
  require every message: Message { a.has(message) == b.has(message) }
  claim every message in a.decoded.messages[..count] { b.decoded.messages.has(message) }
  decreases count

  if count > 0 {
    decodes_as_much(a, b, count - 1)
    last = a.decoded.messages[count - 1]
    prove has_context(last, b.decoded.messages)
  }
}
