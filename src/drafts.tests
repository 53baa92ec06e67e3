// Names, messages and acks of every shape, for tests to generate. Random text is seldom a name.
import ./ack { Ack }
import ./message { Access, Change, Id, Message, Name, Number, Presence, Search }

const alphabet = "ABCDEFGHIJKLMNOPQRSTUVWXYZ0123456789-"
type Character = Int where 0 <= it < 37
type FirstCharacter = Int where 0 <= it < 36

// Each of these looks like some other part of a message, an ack or a request.
const lookalikes: List<Name> = ["SEEN", "NEED", "ACK", "A", "S", "OPEN", "0", "1-2", "A-"]
type Lookalike = Int where 0 <= it < 9

pub type NameDraft = lookalike(Lookalike) | spelled(FirstCharacter, List<Character>)

pub fn NameDraft.to_name(self) -> Name {
  match self {
    :lookalike(at) => lookalikes[at]
    :spelled(first, rest) =>
      alphabet[first..first + 1] + rest.map(at => alphabet[at..at + 1]).join("")
  }
}

pub data MessageDraft {
  team: NameDraft,
  number: Number,
  site: NameDraft,
  access: Access?,
  hazards: List<(NameDraft, Presence)>,
  search: Search?,
  counters: List<(NameDraft, Number)>,
} where access is not none or search is not none or not hazards.is_empty()

// This can return any well-formed message.
pub fn MessageDraft.to_message(self) -> Message {
  id = Id { team: @team.to_name(), number: @number }
  hazards = Map.of(@hazards, ((name, presence)) => (name.to_name(), presence))
  counters = Map.of(@counters, ((team, number)) => (team.to_name(), number))

  var changes = hazards.map((name, presence) => Change.hazard(name, presence))
  if @access is some(access) { changes.push(:access(access)) }
  if @search is some(search) { changes.push(:search(search)) }
  seen = counters.map((team, number) => Id { team, number })
  Message(id, @site.to_name(), changes, seen.filter(counter => counter.team != id.team))
}

pub data AckDraft { sender: NameDraft, counters: List<(NameDraft, Number)> }

// This can return any well-formed ack.
pub fn AckDraft.to_ack(self) -> Ack {
  counters = Map.of(@counters, ((team, number)) => (team.to_name(), number))
  Ack(@sender.to_name(), counters.map((team, number) => Id { team, number }))
}
