// Whether a newly decoded report is a correction or a disagreement.
import ./board {
  Board, Report, replay_matches_rule, reports_in, says, stands, stood_after, survives,
}
import ./inbox { Inbox }
import ./message { Message, Name, same_field }

pub table Relation | words: Str {
  corrects         | "corrects"
  confirms         | "confirms"
  disagrees        | "DISAGREES with"
  agrees           | "agrees with"
}

table relation(is_replaced: Bool, is_same_value: Bool) -> Relation {
  true  | false => :corrects
  true  | true  => :confirms
  false | false => :disagrees
  false | true  => :agrees
}

pub data Comparison { relation: Relation, earlier: Report }

// How a report compares with each that stood on its topic. If none did, the report is new.
// `position` is its message's, among those that are decoded.
pub data Verdict { position: Size, report: Report, comparisons: List<Comparison> }

// The earlier report stood until this message came, it's on the same field of the same site, and
// the word is the right one for the two.
spec fn is_right(comparison: Comparison, report: Report, inbox: Inbox, position: Int) -> Bool {
  message = inbox.decoded.messages.get(position) else return false
  earlier = comparison.earlier
  was_seen = message.had_seen(earlier.source) and not inbox.is_shared(earlier.source.team)
  is_right_word = match comparison.relation {
    :corrects => was_seen and earlier.change != report.change
    :confirms => was_seen and earlier.change == report.change
    :disagrees => not was_seen and earlier.change != report.change
    :agrees => not was_seen and earlier.change == report.change
  }

  stood_after(earlier, inbox, position)
    and earlier.site == report.site
    and same_field(earlier.change, report.change)
    and is_right_word
}

pub spec fn Verdict.is_exact(self, inbox: Inbox) -> Bool {
  message = inbox.decoded.messages.get(@position) else return false
  says(message, @report) and every comparison: Comparison {
    @comparisons.has(comparison) == is_right(comparison, @report, inbox, @position)
  }
}

spec fn has_verdict(verdicts: [Verdict], position: Int, report: Report) -> Bool {
  any verdict in verdicts { verdict.position == position and verdict.report == report }
}

spec fn is_board_after(board: Board, inbox: Inbox, count: Int) -> Bool {
  (every report: Report { board.shows(report) == stood_after(report, inbox, count) })
    and every team: Name { board.shared_call_signs.has(team) == inbox.is_shared(team) }
}

fn compare(board: Board, message: Message, report: Report) -> List<Comparison> {
  board.reports_on(report.topic()).map(earlier => Comparison {
    relation: relation(board.would_replace(message, earlier), earlier.change == report.change),
    earlier,
  })
}

fn verdicts_at(inbox: Inbox, position: Size, board: Board) -> List<Verdict> {
  require position < inbox.decoded.messages.size
  proved require is_board_after(board, inbox, position)
  claim every verdict in result { verdict.is_exact(inbox) }
  claim every at: Int, report: Report {
    has_verdict(result, at, report)
      == (at == position and says(inbox.decoded.messages[position], report))
  }

  message = inbox.decoded.messages[position]
  reports_in(message)
    .map(report => Verdict { position, report, comparisons: compare(board, message, report) })
}

// Only proofs keep the verdicts. Where many reports stand, they'd take far more memory than lines.
pub data Worded { lines: List<Text>, verdicts: ProofOnly<List<Verdict>> }

// Returns a verdict on each report that was decoded after the first `start` messages.
pub fn verdicts_since(inbox: Inbox, start: Size, word: readonly fn(Verdict) -> Text) -> Worded {
  require start <= inbox.decoded.messages.size
  claim result.lines.size == result.verdicts.size
  claim every at, verdict in result.verdicts { result.lines.get(at) == word(verdict) }
  claim every verdict in result.verdicts { verdict.is_exact(inbox) }
  claim every position: Int, report: Report {
    has_verdict(result.verdicts, position, report)
      == (start <= position < inbox.decoded.messages.size
        and says(inbox.decoded.messages[position], report))
  }

  decoded = inbox.decoded.messages
  spec var verdicts = List<Verdict>()
  var lines = List<Text>(), board = Board(decoded[..start], inbox.shared_call_signs())
  for position in start..decoded.size {
    invariant every report: Report {
      board.shows(report)
        == survives(report, decoded[..position], inbox.is_shared(report.source.team))
    }

    prove every report: Report { board.shows(report) == stood_after(report, inbox, position) } by {
      replay_matches_rule(report, inbox, position)
    }

    latest = verdicts_at(inbox, position, board)
    lines.append(latest.map(verdict => word(verdict)))
    spec verdicts += latest
    board.apply(decoded[position])
  }

  Worded { lines, verdicts: proof_only(verdicts) }
}

// A coordinator is never told that a value was corrected, and then finds it still on the board.
pub proof fn corrected_reports_are_gone(inbox: Inbox, verdict: Verdict, earlier: Report) {
  require verdict.is_exact(inbox)
  require verdict.comparisons.has(Comparison { relation: :corrects, earlier })
  claim not stands(earlier, inbox)
}

// If an earlier value still stands beside a different one, the verdict called that a disagreement.
pub proof fn no_dispute_is_unannounced(inbox: Inbox, verdict: Verdict, earlier: Report) {
  spec report = verdict.report

  require verdict.is_exact(inbox)
  require any at, message in inbox.decoded.messages {
    at < verdict.position and says(message, earlier)
  }

  require stands(earlier, inbox), earlier.topic() == report.topic(), earlier.change != report.change

  claim verdict.comparisons.has(Comparison { relation: :disagrees, earlier })
}
