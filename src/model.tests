// A model of a station that has no counters, and uses none of the program's code. It remembers the
// very messages that each author had seen, and applies the spec's words to those.
import random

// These are in the order that a message has them.
pub table Finding | field: Str    | value: Str  | word: Str {
  open            | "access"      | "open"      | "A=OPEN"
  limited         | "access"      | "limited"   | "A=LIMITED"
  blocked         | "access"      | "blocked"   | "A=BLOCKED"
  fire            | "hazard FIRE" | "present"   | "+FIRE"
  no_fire         | "hazard FIRE" | "cleared"   | "-FIRE"
  gas             | "hazard GAS"  | "present"   | "+GAS"
  no_gas          | "hazard GAS"  | "cleared"   | "-GAS"
  pending         | "search"      | "pending"   | "S=PENDING"
  underway        | "search"      | "underway"  | "S=UNDERWAY"
  suspended       | "search"      | "suspended" | "S=SUSPENDED"
  complete        | "search"      | "complete"  | "S=COMPLETE"
}

pub table Site | word: Str {
  barn         | "BARN"
  mill         | "MILL"
}

// Keeps the first finding for each field.
pub fn one_for_each_field(findings: [Finding]) -> List<Finding> {
  Finding.all.filter(kept => findings.first_where(finding => finding.field == kept.field) == kept)
}

pub fn random_findings(edit rng: random.Rng) -> List<Finding> {
  count = 1 + rng.below(5)
  one_for_each_field(List.filled_by(count, _ => Finding.all[rng.below(Finding.all.size)]))
}

// The model names a message by its position in the list of those sent.
pub data Sent { team: Text, number: Int, site: Site, findings: List<Finding>, seen: Set<Int> }

pub fn Sent.id(self) -> Text { "{@team}:{@number}" }

// `decoded` has the very messages that the team had decoded.
pub data SentAck { team: Text, decoded: Set<Int> }

// One finding of the message at this position.
pub data Entry { at: Int, site: Site, finding: Finding }

// What one station has, of all that has been sent.
pub data View { sent: [Sent], decoded: Set<Int>, held: Set<Int>, acks: List<SentAck> = [] }

pub fn View.new(sent: [Sent], arrived: Set<Int>) -> View {
  var decoded = Set<Int>()
  for at, message in sent {
    if arrived.has(at) and decoded.has_all(message.seen) { decoded.add(at) }
  }

  View { sent, decoded, held: arrived.difference(decoded) }
}

pub fn View.entries(self, positions: [Int]) -> List<Entry> {
  positions.flat_map(at => @sent[at].findings.map(finding => Entry {
    at,
    site: @sent[at].site,
    finding,
  }))
}

pub fn on_field(entries: [Entry], site: Site, field: Str) -> List<Entry> {
  entries.filter(entry => entry.site == site and entry.finding.field == field)
}

pub fn View.standing(self) -> List<Entry> {
  entries = @entries(@decoded.keys())
  entries.filter(entry => {
    not on_field(entries, entry.site, entry.finding.field)
      .any(later => @sent[later.at].seen.has(entry.at))
  })
}

pub fn View.held_hazards(self) -> List<Entry> {
  @entries(@held.keys()).filter(entry => entry.finding.value == "present")
}

pub fn View.needs(self, at: Int) -> Bool {
  if @decoded.has(at) or @held.has(at) { return false }
  @held.any(waiting => @sent[waiting].seen.has(at)) or @acks.any(ack => ack.decoded.has(at))
}

// Returns each team that sent something that has arrived, or something that its sender had seen.
pub fn View.teams(self) -> Set<Text> {
  var known = @decoded.union(@held)
  for at in @held { known.add_all(@sent[at].seen) }
  for ack in @acks { known.add_all(ack.decoded) }
  Set.of(known.map(at => @sent[at].team) + @acks.map(ack => ack.team))
}

pub fn View.is_acknowledged(self, at: Int, team: Str) -> Bool {
  @sent[at].team == team
    or @acks.any(ack => ack.team == team and ack.decoded.has(at))
    or @decoded.union(@held).any(other => @sent[other].team == team and @sent[other].seen.has(at))
}

fn View.is_change(self, site: Site, finding: Finding) -> Bool {
  if finding.value is "present" | "blocked" | "limited" { return true }
  standing = on_field(@standing(), site, finding.field)
  held = on_field(@entries(@held.keys()), site, finding.field)
  standing.is_empty() or (standing + held).any(entry => entry.finding != finding)
}

pub fn View.write(self, team: Str, site: Site, findings: [Finding]) -> Sent? {
  changes = findings.filter(finding => @is_change(site, finding))
  if changes.is_empty() { return none }
  number = 1 + @sent.count(message => message.team == team)
  Sent { team, number, site, findings: changes, seen: @decoded }
}
