// What coordinators read. Everything on the board is sorted, so arrival order can't show through.
import unicode
import ./board { Board, Report, held_hazards, is_disputed }
import ./inbox { Inbox, Receipt }
import ./message { Id, Message }
import ./request
import ./verdict { Verdict, verdicts_since }

// The reports that give one value for one topic, such as `blocked (ALPHA:1, BRAVO:2)`.
data Side { value: Text, sources: Text }

fn list_ids(ids: [Id]) -> Text { Set.of(ids.sorted()).map(id => "{id}").join(", ") }

fn sides_of(reports: [Report]) -> List<Side> {
  var sides = List<Side>()
  for value, agreeing in reports.group_by(report => report.change.value()) {
    sides.push(Side { value, sources: list_ids(agreeing.map(report => report.source)) })
  }

  sides.sorted_by(side => side.value[..])
}

fn list_sides(reports: [Report], separator: Str) -> Text {
  sides_of(reports).map(side => "{side.value} ({side.sources})").join(separator)
}

fn site_rows(board: Board, held: [Message]) -> List<List<Text>> {
  var rows = List<List<Text>>()
  for topic, reports in board.standing {
    mark = if is_disputed(reports) { "DISPUTED" } else { "" }
    for side in sides_of(reports) {
      rows.push([topic.site, topic.field.label(), side.value, side.sources, mark])
    }
  }

  for topic, reports in held_hazards(held).group_by(report => report.topic()) {
    for side in sides_of(reports) {
      rows.push([topic.site, topic.field.label(), side.value, side.sources, "AWAITING CONTEXT"])
    }
  }

  rows.sorted()
}

fn disagreements(board: Board) -> List<Text> {
  var lines = List<Text>()
  for topic, reports in board.standing {
    if is_disputed(reports) {
      lines.push("{topic.site} {topic.field.label()}: {list_sides(reports, " or ")}")
    }
  }

  lines.sorted()
}

// Names the last message of each team's that this one still needs.
fn waits_for(inbox: Inbox, message: Message) -> Text {
  var needed = copy message.seen
  if message.id.previous() is some(previous) { needed.push(previous) }

  "waits for {list_ids(needed.filter(id => not inbox.decoded.has(id)))}"
}

fn held_lines(inbox: Inbox) -> List<Text> {
  inbox.held
    .map(message => (message.id, "{message.id} {message.site} {waits_for(inbox, message)}"))
    .sorted()
    .map(((_, line)) => line)
}

fn clash_warnings(inbox: Inbox) -> List<Text> {
  var lines = List<Text>()
  for team, ids in inbox.clashes().keys().group_by(id => id.team) {
    lines.push(
      "Two logs may share the call sign {team}, so none of its reports is replaced. "
        + "Different messages are numbered {list_ids(ids)}."
    )
  }

  lines.sorted()
}

fn section(title: Str, lines: [Text]) -> Text {
  if lines.is_empty() { return "{title}\n  none\n" }
  "{title}\n{lines.map(line => "  {line}\n").join("")}"
}

pub fn overview(inbox: Inbox) -> Text {
  board = Board.of(inbox)
  sites = unicode.format_table(site_rows(board, inbox.held), [])
  need: List<Text> = if request.encode(request.missing(inbox)) is some(line) { [line] } else { [] }
  var sections: List<Text> = [
    section("SITES", sites.lines().map(line => Text(line.trim_end()))),
    section("DISAGREEMENTS", disagreements(board)),
    section("HELD", held_lines(inbox)),
    section("REQUEST", need),
  ]
  warnings = clash_warnings(inbox)
  if not warnings.is_empty() { sections.push(section("WARNINGS", warnings)) }
  sections.join("\n")
}

fn describe(report: Report) -> Text {
  "{report.source} {report.site} {report.change.field().label()} {report.change.value()}"
}

fn verdict_line(verdict: Verdict) -> Text {
  phrases = verdict.comparisons
    .group_by(comparison => comparison.relation)
    .map(
      (
        relation,
        group,
      ) => "{relation.words} {list_sides(group.map(comparison => comparison.earlier), " and ")}"
    )
  "{describe(verdict.report)}: {if phrases.is_empty() { "new" } else { phrases.sorted().join("; ") }}"
}

// Returns a line for each report that has just been decoded, for each message that has just been
// held and its hazards, and for what's still missing.
pub fn news(inbox: Inbox, receipt: Receipt) -> List<Text> {
  var lines = verdicts_since(inbox, receipt.decoded_before).map(verdict => verdict_line(verdict))
  held = Set.of(inbox.held)
  for message in receipt.fresh.filter(message => held.has(message)) {
    lines.push("{message.id} {message.site} held: {waits_for(inbox, message)}")
    for hazard in held_hazards([message]) { lines.push("{describe(hazard)}: AWAITING CONTEXT") }
  }

  lines.append(clash_warnings(inbox))
  if request.encode(request.missing(inbox)) is some(line) { lines.push(line) }
  lines
}
