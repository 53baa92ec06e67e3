// What coordinators read. Everything on the board is sorted, so arrival order can't show through.
import unicode
import ./ack { Ack }
import ./board { Board, Report, Topic, hazards_in, no_site_is_lost, says }
import ./inbox { Inbox, Receipt }
import ./listing { Row, Side, disputes, held_at, rows_at, sides_of, all_rows }
import ./message { Change, Id, Message, Name }
import ./request
import ./unheard { Unheard }
import ./verdict { Verdict, verdicts_since }

fn list_ids(ids: [Id], separator: Str = ", ") -> Text {
  Set.of(ids.sorted()).map(id => "{id}").join(separator)
}

fn list_sides(sides: [Side], separator: Str) -> Text {
  sides.map(side => "{side.change.value()} ({list_ids(side.sources)})").sorted().join(separator)
}

// A longer list of messages is printed whole, but doesn't widen the other rows.
const max_sources_width = 30

// The messages and the mark share the last cell, which a table doesn't pad.
fn cells(row: Row, sources_width: Size) -> List<Text> {
  Side { site, change, sources } = row.side
  marked_sources = "{list_ids(sources).pad_end(sources_width)}  {row.mark.words}"
  [site, change.field().label(), change.value(), marked_sources]
}

fn row_lines(rows: [Row]) -> List<Text> {
  widths = rows.map(row => list_ids(row.side.sources).size)
  sources_width = widths.filter(width => width <= max_sources_width).max() else 0
  aligned = unicode.format_table(rows.map(row => cells(row, sources_width)).sorted(), [])
  aligned.lines().map(line => Text(line.trim_end()))
}

fn disagreements(rows: [Row]) -> List<Text> {
  disputes(rows)
    .map((topic, sides) => "{topic.site} {topic.field.label()}: {list_sides(sides, " or ")}")
    .sorted()
}

// Names the last message of each team's that this one still needs.
fn waits_for(inbox: Inbox, message: Message) -> Text {
  "waits for {list_ids(inbox.decoded.awaited_by(message))}"
}

fn held_lines(inbox: Inbox, held: [Message]) -> List<Text> {
  held
    .map(message => (message.id, "{message.id} {message.site} {waits_for(inbox, message)}"))
    .sorted()
    .map(((_, line)) => line)
}

fn shared_call_sign_warnings(inbox: Inbox) -> List<Text> {
  var lines = List<Text>()
  for team, ids in inbox.clashes().keys().group_by(id => id.team) {
    lines.push(
      "Two logs may share the call sign {team}, so none of its reports is replaced. "
        + "Different messages are numbered {list_ids(ids)}."
    )
  }

  lines.sorted()
}

fn section(title: Str, lines: [Text]) -> Text {
  if lines.is_empty() { return "{title}\n  none\n" }
  "{title}\n{lines.map(line => "  {line}\n").join("")}"
}

// The request and the warnings are always whole. A missing message could be about any site.
fn lay_out(inbox: Inbox, rows: [Row], held: [Message]) -> Text {
  need: List<Text> = if request.encode(request.missing(inbox)) is some(line) { [line] } else { [] }
  var sections: List<Text> = [
    section("SITES", row_lines(rows)),
    section("DISAGREEMENTS", disagreements(rows)),
    section("HELD", held_lines(inbox, held)),
    section("REQUEST", need),
  ]
  warnings = shared_call_sign_warnings(inbox)
  if not warnings.is_empty() { sections.push(section("WARNINGS", warnings)) }
  sections.join("\n")
}

pub fn overview(inbox: Inbox) -> Text { lay_out(inbox, all_rows(inbox), inbox.held) }

// Returns none if there are no reports of the site, since an empty board would look safe.
pub fn site_overview(inbox: Inbox, site: Name) -> Text? {
  claim if result is some(board) {
    board == lay_out(inbox, rows_at(inbox, site), held_at(inbox, site))
  }

  // A name that no message gives as its site gets no board, and a site with any report gets one.
  claim if result is not none {
    any message: Message { inbox.has(message) and message.site == site }
  }

  claim every message: Message, report: Report {
    if inbox.has(message) and says(message, report) and report.site == site { result is not none }
  } by {
    no_site_is_lost(inbox, report)
  }

  (rows, held) = (rows_at(inbox, site), held_at(inbox, site))
  prove if rows.first() is some(Row { side, .. }) {
    side.lists(Report { source: side.sources[0], site, change: side.change })
  }

  if rows.is_empty() and held.is_empty() { none } else { lay_out(inbox, rows, held) }
}

fn describe(report: Report) -> Text {
  "{report.source} {report.site} {report.change.field().label()} {report.change.value()}"
}

fn verdict_line(verdict: Verdict) -> Text {
  if verdict.comparisons.is_empty() { return "{describe(verdict.report)}: new" }
  var phrases = List<Text>()
  for relation, group in verdict.comparisons.group_by(comparison => comparison.relation) {
    sides = sides_of(group.map(comparison => comparison.earlier))
    phrases.push("{relation.words} {list_sides(sides, " and ")}")
  }

  "{describe(verdict.report)}: {phrases.sorted().join("; ")}"
}

fn verdict_lines(inbox: Inbox, start: Size) -> List<Text> {
  claim every position: Size, report: Report {
    if start <= position < inbox.decoded.messages.size
        and says(inbox.decoded.messages[position], report) {
      any verdict: Verdict {
        verdict.position == position
          and verdict.report == report
          and verdict.is_exact(inbox)
          and result.has(verdict_line(verdict))
      }
    }
  }

  verdicts_since(inbox, start, verdict_line).lines
}

spec fn reports_hazard(message: Message, hazard: Report) -> Bool {
  says(message, hazard) and hazard.change is :hazard(_, :present)
}

// Why a hazard is shown by itself, without the rest of its message's news.
pub table Caveat | words: Str {
  held           | "AWAITING CONTEXT"
  unsaved        | "MAY NOT BE SAVED"
  unshown        | "SAVED BUT NOT SHOWN"
}

fn hazard_line(hazard: Report, caveat: Caveat) -> Text { "{describe(hazard)}: {caveat.words}" }

pub fn hazard_lines(messages: [Message], caveat: Caveat) -> List<Text> {
  claim every message: Message, hazard: Report {
    if messages.has(message) and reports_hazard(message, hazard) {
      result.has(hazard_line(hazard, caveat))
    }
  }

  hazards_in(messages).map(hazard => hazard_line(hazard, caveat))
}

fn held_notice(inbox: Inbox, message: Message) -> List<Text> {
  ["{message.id} {message.site} held: {waits_for(inbox, message)}"] + hazard_lines([message], :held)
}

fn held_notices(inbox: Inbox, fresh: [Message]) -> List<Text> {
  claim every message: Message, hazard: Report {
    if fresh.has(message) and inbox.held.has(message) and reports_hazard(message, hazard) {
      result.has(hazard_line(hazard, :held))
    }
  }

  held = Set.of(inbox.held)
  fresh.filter(message => held.has(message)).flat_map(message => held_notice(inbox, message))
}

fn ack_line(ack: Ack) -> Text {
  "{ack.sender} acknowledges {if ack.seen.is_empty() { "nothing" } else { list_ids(ack.seen) }}"
}

// Returns a line for each report that has just been decoded, for each message that has just been
// held and its hazards, for each new ack, and for what's still missing.
pub fn news(inbox: Inbox, receipt: Receipt) -> List<Text> {
  claim verdict_lines(inbox, receipt.decoded_before).is_prefix_of(result)
  claim every line in held_notices(inbox, receipt.fresh.messages) { result.has(line) }
  claim every ack in receipt.fresh.acks { result.has(ack_line(ack)) }

  var lines = verdict_lines(inbox, receipt.decoded_before)
  lines.append(held_notices(inbox, receipt.fresh.messages))
  lines.append(receipt.fresh.acks.map(ack => ack_line(ack)))
  lines.append(shared_call_sign_warnings(inbox))
  if request.encode(request.missing(inbox)) is some(line) { lines.push(line) }
  lines
}

// These messages have just been added to the log, but their news couldn't be printed.
pub fn lost_news(saved: [Message]) -> List<Text> {
  claim hazard_lines(saved, :unshown).is_prefix_of(result)

  var lines = hazard_lines(saved, :unshown)
  if not saved.is_empty() { lines.push("the messages are saved, and board shows them") }
  lines
}

// Ends with a request for the messages that already gave these findings.
pub fn nothing_to_send(inbox: Inbox, site: Name, findings: [Change]) -> Text {
  board = Board.of(inbox)
  reports = findings.flat_map(change => board.reports_on(Topic { site, field: change.field() }))
  "nothing to send, since the board already shows that for {site}. "
    + "If it wasn't heard, resend {list_ids(reports.map(report => report.source), " ")}"
}

fn unheard_line(hazard: Report, call_signs: [Name]) -> Text {
  "{hazard.site} {hazard.change.field().label()} ({hazard.source}): "
    + "not acknowledged by {call_signs.sorted().join(", ")}"
}

fn resend_line(call_sign: Name, spans: [request.Span]) -> Text {
  request.spell("for {call_sign}, resend", spans)
}

pub fn unheard_lines(unheard: Unheard) -> List<Text> {
  claim every hazard, listed in unheard.call_signs { result.has(unheard_line(hazard, listed)) }
  claim every call_sign, spans in unheard.resends { result.has(resend_line(call_sign, spans)) }

  hazards = unheard.call_signs.keys()
    .sorted_by(hazard => (hazard.site[..], hazard.change.field().label(), hazard.source))
  call_signs = unheard.resends.keys().sorted()
  hazards.map(hazard => unheard_line(hazard, unheard.call_signs[hazard]))
    + call_signs.map(call_sign => resend_line(call_sign, unheard.resends[call_sign]))
}
