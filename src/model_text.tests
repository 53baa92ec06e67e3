// What the model expects a station to print.
import ./model { Entry, Finding, SentAck, Site, View, on_field }

fn in_order(view: View, positions: [Int]) -> List<Int> {
  positions.sorted_by(at => (view.sent[at].team[..], view.sent[at].number))
}

fn ids(view: View, positions: [Int]) -> Text {
  in_order(view, positions).map(at => view.sent[at].id()).join(", ")
}

// Returns each value that these give, with the messages that give it.
fn sides(view: View, entries: [Entry]) -> List<(Text, Text)> {
  entries
    .group_by(entry => Text(entry.finding.value))
    .map((value, agreeing) => (value, ids(view, agreeing.map(entry => entry.at))))
    .sorted()
}

fn cite(view: View, entries: [Entry], separator: Str) -> Text {
  sides(view, entries).map(((value, sources)) => "{value} ({sources})").join(separator)
}

// Returns the last message of each team's among these.
fn latest(view: View, seen: Set<Int>) -> List<Int> {
  in_order(view, seen.keys().filter(one => {
    not seen.any(other => other > one and view.sent[other].team == view.sent[one].team)
  }))
}

fn latest_seen(view: View, at: Int) -> List<Int> { latest(view, view.sent[at].seen) }

fn waits_for(view: View, at: Int) -> Text {
  "waits for {ids(view, latest_seen(view, at).filter(seen => not view.decoded.has(seen)))}"
}

fn heading(view: View, at: Int) -> Text { "{view.sent[at].id()} {view.sent[at].site.word}" }

// Returns a message's words, without its check.
pub fn message_body(view: View, at: Int) -> Text {
  message = view.sent[at]
  fields = message.findings.map(finding => finding.word).join(" ")
  others = latest_seen(view, at).filter(seen => view.sent[seen].team != message.team)
  if others.is_empty() { return "{heading(view, at)} {fields}" }
  "{heading(view, at)} {fields} SEEN {others.map(seen => view.sent[seen].id()).join(" ")}"
}

pub fn ack_body(view: View, ack: SentAck) -> Text {
  if ack.decoded.is_empty() { return "ACK {ack.team}" }
  "ACK {ack.team} SEEN {latest(view, ack.decoded).map(at => view.sent[at].id()).join(" ")}"
}

pub fn nothing_to_send(view: View, site: Site, findings: [Finding]) -> Text {
  given = view.standing().filter(entry => entry.site == site and findings.has(entry.finding))
  sources = in_order(view, Set.of(given.map(entry => entry.at)).keys())
  "sitrep: nothing to send, since the board already shows that for {site.word}. "
    + "If it wasn't heard, resend {sources.map(at => view.sent[at].id()).join(" ")}\n"
}

// Each team's runs of numbers come after a space.
fn runs(view: View, needed: [Int]) -> Text {
  var line = ""
  for team, positions in in_order(view, needed).group_by(at => view.sent[at].team) {
    numbers = positions.map(at => view.sent[at].number)
    line.add(" {team}:{numbers[0]}")
    for number in numbers[1..] {
      if not numbers.has(number - 1) {
        line.add(",{number}")
      } else if not numbers.has(number + 1) {
        line.add("-{number}")
      }
    }
  }

  line
}

// This has one line, or none.
pub fn request_lines(view: View) -> List<Text> {
  needed = List.filled_by(view.sent.size, at => Int(at)).filter(at => view.needs(at))
  if needed.is_empty() { [] } else { ["NEED{runs(view, needed)}"] }
}

pub fn unheard_text(view: View, own: Str, named: [Text]) -> Text {
  teams = view.teams().union(Set.of(named)).keys().filter(team => team != own).sorted()
  standing = view.standing().filter(entry => entry.finding.value == "present")
  hazards = (standing + view.held_hazards()).sorted_by(
    entry => (entry.site.word, entry.finding.field, view.sent[entry.at].team[..], entry.at)
  )

  var text = ""
  for Entry { at, site, finding } in hazards {
    listed = teams.filter(team => not view.is_acknowledged(at, team)).join(", ")
    if listed.is_empty() { continue }
    text.add("{site.word} {finding.field} ({view.sent[at].id()}): not acknowledged by {listed}\n")
  }

  for team in teams {
    missed = hazards.map(hazard => hazard.at).filter(at => not view.is_acknowledged(at, team))
    context = missed.flat_map(at => view.sent[at].seen.keys())
    resend = Set.of(missed + context).keys().filter(at => not view.is_acknowledged(at, team))
    if not missed.is_empty() { text.add("for {team}, resend{runs(view, resend)}\n") }
  }

  text
}

fn by_topic(entries: [Entry]) -> Map<(Text, Text), List<Entry>> {
  entries.group_by(entry => (Text(entry.site.word), Text(entry.finding.field)))
}

fn aligned(rows: [List<Text>]) -> List<Text> {
  rows.map(row => {
    var line = ""
    for column, cell in row {
      lists_messages = column == 3
      var width = cell.size
      for other in rows {
        if lists_messages and other[column].size > 30 { continue }
        width = max(width, other[column].size)
      }

      line.add(cell.pad_end(width + 2))
    }

    Text(line.trim_end())
  })
}

fn section(title: Str, lines: [Text]) -> Text {
  "{title}\n  {if lines.is_empty() { "none" } else { lines.join("\n  ") }}\n"
}

pub fn board_text(view: View, sites: [Site] = Site.all) -> Text {
  var rows = List<List<Text>>(), disputes = List<Text>()
  for (site, field), entries in by_topic(view.standing().filter(entry => sites.has(entry.site))) {
    is_disputed = sides(view, entries).size > 1
    if is_disputed {
      disputes.push("{site} {field}: {cite(view, entries, " or ")}")
    }

    for (value, sources) in sides(view, entries) {
      rows.push([site, field, value, sources, if is_disputed { "DISPUTED" } else { "" }])
    }
  }

  held_hazards = view.held_hazards().filter(entry => sites.has(entry.site))
  for (site, field), entries in by_topic(held_hazards) {
    rows.push([
      site,
      field,
      "present",
      ids(view, entries.map(entry => entry.at)),
      "AWAITING CONTEXT",
    ])
  }

  held = in_order(view, view.held.keys().filter(at => sites.has(view.sent[at].site)))
    .map(at => "{heading(view, at)} {waits_for(view, at)}")
  [
    section("SITES", aligned(rows.sorted())),
    section("DISAGREEMENTS", disputes.sorted()),
    section("HELD", held),
    section("REQUEST", request_lines(view)),
  ].join("\n")
}

// Returns none if no message about the site has arrived.
pub fn site_board_text(view: View, site: Site) -> Text? {
  is_reported = view.decoded.union(view.held).any(at => view.sent[at].site == site)
  if is_reported { board_text(view, [site]) } else { none }
}

fn describe(view: View, entry: Entry) -> Text {
  "{heading(view, entry.at)} {entry.finding.field} {entry.finding.value}"
}

// Returns receive's standard error, when it has saved these messages and finds its output closed.
pub fn lost_news(view: View, saved: [Int]) -> Text {
  var text = ""
  for hazard in view.entries(saved).filter(entry => entry.finding.value == "present") {
    text.add("sitrep: {describe(view, hazard)}: SAVED BUT NOT SHOWN\n")
  }

  if not saved.is_empty() {
    text.add("sitrep: the messages are saved, and board shows them\n")
  }

  text + "sitrep: output was lost, but the log is intact: standard output: it's closed\n"
}

// The view is from just before the entry's message is decoded.
fn verdict(view: View, entry: Entry) -> Text {
  standing = on_field(view.standing(), entry.site, entry.finding.field)
  if standing.is_empty() { return "new" }
  groups = standing.group_by(earlier => {
    is_same = earlier.finding == entry.finding
    if view.sent[entry.at].seen.has(earlier.at) {
      Text(if is_same { "confirms" } else { "corrects" })
    } else {
      Text(if is_same { "agrees with" } else { "DISAGREES with" })
    }
  })

  groups.map((words, entries) => "{words} {cite(view, entries, " and ")}").sorted().join("; ")
}

// The spec leaves open the order of messages that hadn't seen each other, so that alone is taken
// from what was printed.
pub fn expect_news(printed: [Text], before: View, after: View, batch: [Int]) {
  released = after.decoded.difference(before.decoded).keys().sorted_by(at => {
    printed.find_where(line => line.starts_with(heading(after, at))) else printed.size
  })

  var lines = List<Text>(), view = copy before
  for at in released {
    expect view.decoded.has_all(view.sent[at].seen)
    for entry in view.entries([at]) {
      lines.push("{describe(view, entry)}: {verdict(view, entry)}")
    }

    view.decoded.add(at)
  }

  for at in Set.of(batch).filter(at => after.held.has(at) and not before.held.has(at)) {
    lines.push("{heading(after, at)} held: {waits_for(after, at)}")
    for hazard in after.held_hazards().filter(hazard => hazard.at == at) {
      lines.push("{describe(after, hazard)}: AWAITING CONTEXT")
    }
  }

  for ack in after.acks[before.acks.size..] {
    counted = ids(after, latest(after, ack.decoded))
    lines.push("{ack.team} acknowledges {if counted.is_empty() { "nothing" } else { counted }}")
  }

  expect printed == lines + request_lines(after)
}
