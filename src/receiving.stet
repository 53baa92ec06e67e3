// The `receive` command: it saves each batch that a feed brings, and prints its news.
import io
import ./display
import ./feed { Feed }
import ./inbox { Inbox, Receipt }
import ./line_reader { LineReader }
import ./log_file
import ./message { Message }
import ./output { print_lines, warn }
import ./traffic { Traffic }

fn show_unsaved_hazards(messages: [Message]) { warn(display.unsaved_hazards(messages)) }

fn print_news(inbox: Inbox, receipt: Receipt, repeats: Int) {
  if repeats > 0 {
    print_lines(["ignored {repeats.with_noun("repeat", "repeats")}"])
  }

  print_lines(display.news(inbox, receipt))
}

// While the log is busy, `receive` waits this long for it and for the feed in turn.
const short_wait = 100ms

// Saves what was heard once the log is free, along with all that arrives meanwhile, whose hazards
// it shows at once.
fn save_when_free(log: Path, edit feed: Feed, edit heard: Traffic) -> (Inbox, Receipt) {
  var notice_due: MonotonicTime? = Clock.monotonic() + 10s
  while feed.read_traffic(short_wait) is some(later) {
    show_unsaved_hazards(later.messages)
    heard.extend(later)

    // io.update says this itself, but only in a wait that has no limit.
    if notice_due is some(due) and Clock.monotonic() >= due {
      Log.line("waiting for the lock on {log}: end the run that has it")
      notice_due = none
    }

    return log_file.add(log, short_wait, _ => heard) catch log_file.InUse(_) { continue }
  }

  log_file.add(log, forever, _ => heard)
}

// `time_away` is how long the last batch took to save. This one may have lain unread all that time,
// so its hazards wait that much less for the log.
fn receive_traffic(log: Path, edit feed: Feed, take heard: Traffic, time_away: Duration) {
  // It prints the news of what the log has just gained.
  claim if succeeds {
    any log_file.add(_, _, _) returned (inbox, receipt) {
      any display.news(shown, added) returned lines {
        identical(shown, inbox) and added == receipt and print_lines(lines) returned _
      }
    }
  }

  // If it fails once the log has gained messages, it warns of just those.
  claim after log_file.add(_, _, _) returned (_, receipt) {
    succeeds or warn(display.lost_news(receipt.fresh.messages)) returned _
  }

  // It never waits long for another command while it has hazards that it hasn't shown.
  claim before io.update(wait: wait) {
    wait <= 1s
      or (show_unsaved_hazards((old heard).messages) returned _
        and every Feed.read_traffic(_, _) returned batch {
          if batch is some(later) { show_unsaved_hazards(later.messages) returned _ }
        })
  }

  patience = (1s - time_away).clamp(short_wait, 1s)
  (inbox, receipt) = log_file.add(log, patience, _ => heard) catch e {
    // A live feed can't be read again, so this may be the only chance to show its hazards.
    show_unsaved_hazards(heard.messages)
    if e is not log_file.InUse(_) { fail e }
    save_when_free(log, edit feed, edit heard)
  }

  print_news(inbox, receipt, heard.count() - receipt.fresh.count()) catch e {
    // A retry would call these messages repeats, and show none of their hazards.
    warn(display.lost_news(receipt.fresh.messages))
    fail e
  }
}

pub fn receive(log: Path, file: Path?) -> u8 {
  // It never waits long for another command while more lines could arrive.
  claim before io.update(wait: wait) { wait <= 1s or LineReader.read_batch returned none }

  _ = log_file.load(log)  // Find a mistyped log now, and not when the first message comes.
  var feed = Feed.open(file)
  var time_away = 0s
  while feed.read_traffic(forever) is some(heard) {
    started = Clock.monotonic()
    if heard.count() > 0 { receive_traffic(log, edit feed, heard, time_away) }
    time_away = Clock.monotonic() - started
  }

  if feed.failure() is some(error) { fail error }
  if feed.has_left_out_a_line { 1 } else { 0 }
}
