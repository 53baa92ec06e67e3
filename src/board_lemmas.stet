// Why applying the decoded messages in order leaves just the reports that should stand.
part of board

// A report's message can't come after one that follows it up, unless two messages share its id.
pub proof fn replay_matches_rule(report: Report, inbox: Inbox, count: Int) {
  require 0 <= count <= inbox.decoded.messages.size

  spec done = inbox.decoded.messages[..count]
  spec is_shared = inbox.is_shared(report.source.team)
  claim survives(report, done, is_shared) == stood_after(report, inbox, count)

  decreases count

  if count > 0 {
    replay_matches_rule(report, inbox, count - 1)
    if not is_shared and says(done[count - 1], report) {
      prove every at in 0..count { not done[at].had_seen(report.source) } by {
        seen_comes_first(inbox, count - 1, at)
      }
    }
  }
}

proof fn seen_comes_first(inbox: Inbox, seen: Int, later: Int) {
  spec messages = inbox.decoded.messages

  require 0 <= later <= seen < messages.size
  require not inbox.is_shared(messages[seen].id.team)

  claim not messages[later].had_seen(messages[seen].id)

  prove has_context(messages[later], messages[..later])
}

// Only a report of the same site replaces another, so one of them is always left.
proof fn a_report_survives(report: Report, inbox: Inbox, count: Int) {
  require 0 <= count <= inbox.decoded.messages.size

  spec done = inbox.decoded.messages[..count]
  claim if any message in done { says(message, report) } {
    any left: Report {
      left.site == report.site and survives(left, done, inbox.is_shared(left.source.team))
    }
  }

  decreases count

  if count > 0 {
    a_report_survives(report, inbox, count - 1)
    last = done[count - 1]
    if last.changes.first() is some(change) {
      prove survives(
        Report { source: last.id, site: last.site, change },
        done,
        inbox.is_shared(last.id.team),
      )
    }
  }
}
