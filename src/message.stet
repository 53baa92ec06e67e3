// What a radio message says, apart from how it's spelled on the air.

// A call sign, a site or a hazard. Radio has no lower case, so there's one spelling of each.
pub type Name = Text where is_name(it)

fn is_name(text: Str) -> Bool {
  not text.is_empty()
    and not text.starts_with("-")
    and text.bytes.all(byte => byte is 'A'..='Z' | '0'..='9' | '-')
}

pub fn parse_name(text: Str) -> Name? { Name.of(text.upper_ascii()) }

// Each team numbers its own messages from 1.
pub type Number = Int where it >= 1

pub data Id { team: Name, number: Number }

pub Id is Ordered

pub Id is Shown {
  fn text(self) -> Text { "{@team}:{@number}" }
}

pub fn Id.previous(self) -> Id? { Id { team: @team, number: try Number.of(@number - 1) } }

pub type Access = open | limited | blocked
pub type Search = pending | underway | suspended | complete
pub type Presence = present | cleared

// Each hazard is a field of its own, so that reporting a fire can't replace a gas leak.
pub type Field = access | hazard(Name) | search

pub fn Field.label(self) -> Text {
  match self {
    :access => "access"
    :hazard(name) => "hazard {name}"
    :search => "search"
  }
}

// A field, with its new value.
pub type Change = access(Access) | hazard(Name, Presence) | search(Search)

pub fn Change.field(self) -> Field {
  match self {
    :access(_) => :access
    :hazard(name, _) => :hazard(name)
    :search(_) => :search
  }
}

// What "the same field" means in claims. It doesn't use `field`, so that it can check that.
pub spec fn same_field(one: Change, other: Change) -> Bool {
  match one {
    :access(_) => other is :access(_)
    :hazard(name, _) => other is :hazard(other_name, _) and other_name == name
    :search(_) => other is :search(_)
  }
}

pub fn Change.value(self) -> Text {
  match self {
    :access(access) => access.name
    :hazard(_, presence) => presence.name
    :search(search) => search.name
  }
}

pub spec fn sets_each_field_once(changes: [Change]) -> Bool {
  every at, change in changes {
    every earlier in changes[..at] { not same_field(earlier, change) }
  }
}

// Returns a field that more than one of the changes sets.
pub fn repeated_field(changes: [Change]) -> Field? {
  claim (result is none) == sets_each_field_once(changes)

  var fields = Set<Field>()
  for at, change in changes {
    invariant every field: Field {
      fields.has(field) == any earlier in changes[..at] { earlier.field() == field }
    }

    if fields.has(change.field()) { return change.field() }
    fields.add(change.field())
  }

  none
}

// `seen` has a counter for each other team that the author had heard from. ALPHA:3 there means
// ALPHA's messages 1 to 3. Both lists are kept sorted, so that a repeat equals its original.
pub data Message { id: Id, site: Name, changes: List<Change>, seen: List<Id> }

// Only such a message can be spelled. Any other would make the log that saved it unreadable.
pub spec fn Message.is_well_formed(self) -> Bool {
  @changes.size > 0 and sets_each_field_once(@changes) and counts_others_once(@seen, @id.team)
}

pub spec fn counts_each_team_once(counters: [Id]) -> Bool {
  every at, counter in counters {
    every earlier in counters[..at] { earlier.team != counter.team }
  }
}

pub spec fn counts_others_once(counters: [Id], author: Name) -> Bool {
  counts_each_team_once(counters) and every counter in counters { counter.team != author }
}

pub fn Message.new(id: Id, site: Name, changes: [Change], seen: [Id]) -> Message {
  claim result.id == id and result.site == site
  claim every change: Change { result.changes.has(change) == changes.has(change) }
  claim every counter: Id { result.seen.has(counter) == seen.has(counter) }
  claim if changes.size > 0
      and sets_each_field_once(changes)
      and counts_others_once(seen, id.team) {
    result.is_well_formed()
  }

  Message {
    id,
    site,
    changes: changes.sorted_by(change => change.field().label()),
    seen: seen.sorted(),
  }
}

// What "had seen" means: an author has seen its own earlier messages, and each team's
// from 1 up to its counter for that team.
spec fn was_seen_by(id: Id, message: Message) -> Bool {
  (id.team == message.id.team and 1 <= id.number <= message.id.number - 1)
    or any counter in message.seen { id.team == counter.team and 1 <= id.number <= counter.number }
}

pub fn Message.had_seen(self, other: Id) -> Bool {
  claim result == was_seen_by(other, self)

  (other.team == @id.team and other.number < @id.number)
    or @seen.any(counter => counter.team == other.team and other.number <= counter.number)
}
