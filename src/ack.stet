// An acknowledgement: a station's word on which messages it has decoded.
import ./message { Id, Name, counts_each_team_once }

// Unlike a message's, the counters include the sender's own. They're kept sorted, so that a repeat
// equals its original.
pub data Ack { sender: Name, seen: List<Id> }

// Only such an ack can be spelled. Any other would make the log that saved it unreadable.
pub spec fn Ack.is_well_formed(self) -> Bool { counts_each_team_once(@seen) }

pub fn Ack.new(sender: Name, seen: [Id]) -> Ack {
  claim result.sender == sender
  claim every counter: Id { result.seen.has(counter) == seen.has(counter) }
  claim if counts_each_team_once(seen) { result.is_well_formed() }

  Ack { sender, seen: seen.sorted() }
}

// What "an ack counts it" means in claims.
pub spec fn is_counted_by(id: Id, ack: Ack) -> Bool {
  any counter in ack.seen { id.team == counter.team and 1 <= id.number <= counter.number }
}

pub fn Ack.counts(self, id: Id) -> Bool {
  claim result == is_counted_by(id, self)

  @seen.any(counter => counter.team == id.team and id.number <= counter.number)
}
