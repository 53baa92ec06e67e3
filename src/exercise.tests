// Whole exercises, checked against a model that has no counters. It remembers the very messages
// that each author had seen, and applies the spec's words to those.
import random
import ./board { Board, held_hazards }
import ./display
import ./inbox { Inbox }
import ./message { Change, Id, Message, Name }
import ./request
import ./samples
import ./station { Station }
import ./wire

type Team = Int where 0 <= it < 3
const call_signs: List<Name> = ["A", "B", "C"]

// `topic` is the model's own name for the site and field.
table Finding  | site: Str | topic: Str  | fields: Str {
  mill_open    | "MILL"    | "mill door" | "A=OPEN"
  mill_blocked | "MILL"    | "mill door" | "A=BLOCKED"
  mill_gas     | "MILL"    | "mill gas"  | "+GAS"
  mill_no_gas  | "MILL"    | "mill gas"  | "-GAS"
  mill_fire    | "MILL"    | "mill fire" | "+FIRE"
  barn_gas     | "BARN"    | "barn gas"  | "+GAS"
}

fn Finding.change(self) -> Change { samples.sample("A:1 X {@fields}").changes[0] }

// The model names a message by its position in the list of those sent.
data Sent { id: Id, line: Text, finding: Finding, seen: Set<Int> }

fn model_decoded(sent: [Sent], arrived: Set<Int>) -> Set<Int> {
  var decoded = Set<Int>()
  for at, message in sent {
    if arrived.has(at) and decoded.has_all(message.seen) { decoded.add(at) }
  }

  decoded
}

fn expect_model(inbox: Inbox, sent: [Sent], arrived: Set<Int>) {
  decoded = model_decoded(sent, arrived)
  held = arrived.difference(decoded)
  expect Set.of(inbox.held.map(message => message.id)) == Set.of(held.map(at => sent[at].id))

  standing = decoded.filter(at => not decoded.any(later => {
    sent[later].finding.topic == sent[at].finding.topic and sent[later].seen.has(at)
  }))

  shown = Board.of(inbox).standing.values().flat_map(reports => reports)
  expect shown.size == standing.size
  expect Set.of(shown.map(report => (report.source, report.change)))
    == Set.of(standing.map(at => (sent[at].id, sent[at].finding.change())))

  hazards = held.filter(at => sent[at].finding.fields.starts_with("+"))
  expect Set.of(held_hazards(inbox.held).map(report => report.source))
    == Set.of(hazards.map(at => sent[at].id))
  expect display.overview(inbox).contains("AWAITING CONTEXT") == not hazards.is_empty()

  spans = request.missing(inbox)
  for at, message in sent {
    is_needed = not arrived.has(at) and held.any(waiting => sent[waiting].seen.has(at))
    expect spans.any(span => span.has(message.id)) == is_needed
  }
}

// Returns the board after the messages arrive one at a time, in some order and each twice.
fn overview_after_shuffle(messages: [Message], seed: u64) -> Text {
  var arrivals = messages + messages, inbox = Inbox(), rng = random.new(seed)
  rng.shuffle(edit arrivals)
  for message in arrivals { _ = inbox.receive([message]) }
  display.overview(inbox)
}

test "every station agrees with the model, throughout an exercise" (seed: u64) {
  var rng = random.new(seed), sent = List<Sent>()
  var stations = call_signs.map(call_sign => Station { call_sign, inbox: Inbox() })
  var arrived = List.filled(stations.size, Set<Int>())
  for _ in 0..50 {
    team = rng.below(stations.size)
    if sent.is_empty() or rng.below(3) == 0 {
      finding = Finding.all[rng.below(Finding.all.size)]
      message = stations[team].compose(finding.site, [finding.change()]) else continue
      seen = model_decoded(sent, arrived[team])
      expect sent.all(earlier => earlier.id != message.id)
      sent.push(Sent { id: message.id, line: wire.encode(message), finding, seen })
      arrived[team].add(sent.size - 1)
      _ = stations[team].inbox.receive([message])
    } else {
      at = rng.below(sent.size)
      arrived[team].add(at)
      _ = stations[team].inbox.receive([wire.parse(sent[at].line)])
    }

    expect_model(stations[team].inbox, sent, arrived[team])
  }

  // One request is enough to release everything that's held.
  all_sent = sent.map(message => wire.parse(message.line))
  for edit station in stations {
    expect overview_after_shuffle(station.inbox.messages(), seed) == display.overview(station.inbox)
    spans = request.missing(station.inbox)
    _ = station.inbox.receive(all_sent.filter(message => spans.any(span => span.has(message.id))))
    expect station.inbox.held.is_empty()
  }
}

// Any message at all, so numbers clash, and counters may go backward or cite each other.
type Count = Int where 0 <= it <= 2
data Forgery { team: Team, previous: Count, counters: [Count; 3], finding: Finding }

fn Forgery.message(self) -> Message {
  var seen = List<Id>()
  for other, number in @counters {
    if other != @team and number > 0 { seen.push(Id { team: call_signs[other], number }) }
  }

  id = Id { team: call_signs[@team], number: @previous + 1 }
  Message(id, @finding.site, [@finding.change()], seen)
}

test "arrival order doesn't change the board, whatever the messages say" (
  forgeries: List<Forgery>,
  seed: u64,
) {
  messages = forgeries.map(forgery => forgery.message())
  var inbox = Inbox()
  _ = inbox.receive(messages)
  expect overview_after_shuffle(messages, seed) == display.overview(inbox)
}
