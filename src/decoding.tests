// Decoding, without commands or logs: against the model, and on messages that may say anything.
import random
import ./ack { Ack }
import ./board { Board, Report, hazards_in }
import ./display
import ./inbox { Inbox }
import ./message { Change, Id, Message, Name }
import ./model { Entry, Finding, Sent, Site, View, one_for_each_field, random_findings }
import ./model_text { board_text, expect_news, message_body, site_board_text }
import ./request
import ./samples
import ./station { Station }
import ./traffic { Traffic, Transmission }
import ./unheard { Unheard }
import ./wire

type Team = Int where 0 <= it < 3
const call_signs: List<Name> = ["A", "B", "C"]

fn changes_of(findings: [Finding]) -> List<Change> {
  findings.map(finding => samples.sample("A:1 X {finding.word}").changes[0])
}

fn heard(line: Str) -> Message {
  :message(message) = wire.parse(line) else panic("not a message")
  message
}

fn expect_reports(reports: [Report], entries: [Entry], sent: [Sent]) {
  expect reports.size == entries.size
  expect Set.of(reports.map(report => ("{report.source} {report.site}", report.change)))
    == Set.of(entries.map(entry => {
      ("{sent[entry.at].id()} {entry.site.word}", changes_of([entry.finding])[0])
    }))
}

fn expect_model(inbox: Inbox, view: View) {
  expect inbox.held.map(message => "{message.id}").sorted()
    == view.held.map(at => view.sent[at].id()).sorted()

  shown = Board.of(inbox).standing.values().flat_map(reports => reports)
  expect_reports(shown, view.standing(), view.sent)
  expect_reports(hazards_in(inbox.held), view.held_hazards(), view.sent)
  expect display.overview(inbox) == board_text(view)
  for site in Site.all {
    expect display.site_overview(inbox, site.word) == site_board_text(view, site)
  }

  spans = request.missing(inbox)
  for at, message in view.sent {
    id = Id { team: message.team, number: message.number }
    expect spans.any(span => span.has(id)) == view.needs(at)
  }
}

// Returns the board after the messages arrive one at a time, in some order and each twice.
fn overview_after_shuffle(messages: [Message], seed: u64) -> Text {
  var arrivals = messages + messages, inbox = Inbox(), rng = random.new(seed)
  rng.shuffle(edit arrivals)
  for message in arrivals { _ = inbox.receive(Traffic { messages: [message] }) }
  display.overview(inbox)
}

test "every station agrees with the model, throughout an exercise" (seed: u64) {
  var rng = random.new(seed), sent = List<Sent>(), on_air = List<Text>()
  var stations = call_signs.map(call_sign => Station { call_sign, inbox: Inbox() })
  var arrived = List.filled(stations.size, Set<Int>())
  for _ in 0..50 {
    team = rng.below(stations.size)
    edit station = stations[team]
    if sent.is_empty() or rng.below(3) == 0 {
      (site, findings) = (Site.all[rng.below(Site.all.size)], random_findings(edit rng))
      expected = View(sent, arrived[team]).write(station.call_sign, site, findings)
      written = station.compose(site.word, changes_of(findings))
      expect written.map(message => ("{message.id}", message.changes))
        == expected.map(message => (message.id(), changes_of(message.findings)))
      (some(message), some(modeled)) = (written, expected) else continue
      arrived[team].add(sent.size)
      sent.push(modeled)
      on_air.push(wire.encode(message))
      _ = station.inbox.receive(Traffic { messages: [message] })
    } else {
      batch = List.filled_by(1 + rng.below(3), _ => rng.below(sent.size))
      earlier = copy arrived[team]
      arrived[team].extend(batch)
      receipt = station.inbox.receive(Traffic { messages: batch.map(at => heard(on_air[at])) })
      news = display.news(station.inbox, receipt)
      expect_news(news, View(sent, earlier), View(sent, arrived[team]), batch)
    }

    expect_model(station.inbox, View(sent, arrived[team]))
  }

  // One request is enough to release everything that's held.
  all_sent = on_air.map(line => heard(line))
  for edit station in stations {
    expect overview_after_shuffle(station.inbox.messages(), seed) == display.overview(station.inbox)
    spans = request.missing(station.inbox)
    answer = all_sent.filter(message => spans.any(span => span.has(message.id)))
    _ = station.inbox.receive(Traffic { messages: answer })
    expect station.inbox.held.is_empty()
  }
}

test "the board is laid out as the model's is, with lists of messages of any length" (seed: u64) {
  var rng = random.new(seed), sent = List<Sent>(), arrived = Set<Int>()
  for letter in "ABCDEF"[..1 + rng.below(6)].chars {
    team = "{letter}".repeat(1 + rng.below(32))
    var seen = Set<Int>()
    for number in 1..=1 + rng.below(4) {
      (site, findings) = (Site.all[rng.below(Site.all.size)], random_findings(edit rng))
      at = sent.size
      sent.push(Sent { team, number, site, findings, seen })
      seen.add(at)
      if rng.below(4) > 0 { arrived.add(at) }
    }
  }

  view = View(sent, arrived)
  expect_model(samples.inbox_of(arrived.map(at => message_body(view, at))), view)
}

// Any message at all, so numbers clash, and counters may go backward or cite each other.
type Count = Int where 0 <= it <= 2

data Forgery {
  team: Team,
  previous: Count,
  counters: [Count; 3],
  site: Site,
  finding: Finding,
  more: List<Finding>,
}

fn Forgery.message(self) -> Message {
  var seen = List<Id>()
  for other, number in @counters {
    if other != @team and number > 0 { seen.push(Id { team: call_signs[other], number }) }
  }

  id = Id { team: call_signs[@team], number: @previous + 1 }
  Message(id, @site.word, changes_of(one_for_each_field([@finding] + @more)), seen)
}

test "arrival order doesn't change the board, whatever the messages say" (
  forgeries: List<Forgery>,
  seed: u64,
) {
  messages = forgeries.map(forgery => forgery.message())
  var inbox = Inbox()
  _ = inbox.receive(Traffic { messages })
  expect overview_after_shuffle(messages, seed) == display.overview(inbox)
}

// Returns the words of each line, apart from those that say "none".
fn unpadded(board: Str) -> List<List<Text>> {
  board.lines().map(line => line.words().map(word => Text(word))).filter(words => words != ["none"])
}

test "a site's board is the whole one less the other site's lines, whatever the messages say" (
  forgeries: List<Forgery>,
) {
  var inbox = Inbox()
  _ = inbox.receive(Traffic { messages: forgeries.map(forgery => forgery.message()) })
  mill = display.site_overview(inbox, "MILL")
  expect (mill is not none) == forgeries.any(forgery => forgery.site == :mill)
  if mill is some(board) {
    expect unpadded(board)
      == unpadded(display.overview(inbox)).filter(words => not words.has("BARN"))
  }
}

data ForgedAck { team: Team, counters: [Count; 3] }

fn ForgedAck.ack(self) -> Ack {
  var seen = List<Id>()
  for team, number in @counters {
    if number > 0 { seen.push(Id { team: call_signs[team], number }) }
  }

  Ack(call_signs[@team], seen)
}

fn unheard_lines(inbox: Inbox) -> List<Text> {
  display.unheard_lines(Unheard.of(Station { call_sign: "HQ", inbox }, []))
}

fn board_without_request(inbox: Inbox) -> List<Text> {
  board = display.overview(inbox)
  board.split_text("\n\n")
    .map(section => Text(section))
    .filter(section => not section.starts_with("REQUEST"))
}

test "whatever acks say, they change only the board's request, and their order changes nothing" (
  forgeries: List<Forgery>,
  forged_acks: List<ForgedAck>,
  seed: u64,
) {
  messages = forgeries.map(forgery => forgery.message())
  acks = forged_acks.map(forgery => forgery.ack())
  var inbox = Inbox()
  _ = inbox.receive(Traffic { messages })
  without_acks = board_without_request(inbox)
  _ = inbox.receive(Traffic { acks })
  expect board_without_request(inbox) == without_acks

  sent =
    messages.map(message => Transmission.message(message)) + acks.map(ack => Transmission.ack(ack))
  var arrivals = sent + sent, shuffled = Inbox(), rng = random.new(seed)
  rng.shuffle(edit arrivals)
  for arrival in arrivals {
    var batch = Traffic {}
    batch.add(arrival)
    _ = shuffled.receive(batch)
  }

  expect display.overview(shuffled) == display.overview(inbox)
  expect unheard_lines(shuffled) == unheard_lines(inbox)
}
