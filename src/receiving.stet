// The `receive` command: it saves each batch that a feed brings, and prints its news.
import io
import ./display
import ./feed { Feed }
import ./inbox { Inbox, Receipt }
import ./line_reader { LineReader }
import ./log_file
import ./message { Message }
import ./output { print_lines, print_error_lines }
import ./traffic { Traffic }

// How long a busy log may keep a hazard off the screen.
const max_hazard_delay = 1s

// After that, `receive` waits this long for the feed and for the log in turn.
const turn = 100ms

// After this much more, it says what it's waiting for.
const notice_delay = 10s

// A try at saving a batch. It's retried while the log is busy, until the feed ends. Then nothing
// more can arrive, so the last try can wait as long as it takes.
type Attempt = first | retry | last

// `previous_save` is how long the batch before took to save. This one may have lain unread all that
// time, so its hazards wait that much less.
fn wait_for_log(attempt: Attempt, previous_save: Duration) -> Duration {
  match attempt {
    :first => (max_hazard_delay - previous_save).clamp(turn, max_hazard_delay)
    :retry => turn
    :last => forever
  }
}

// What a short wait means in claims. It doesn't use the constants, so that it can check them.
spec fn is_short(wait: Duration) -> Bool { wait <= 1s }

fn show_unsaved_hazards(messages: [Message]) {
  print_error_lines(display.hazard_lines(messages, :unsaved))
}

// Saves what was heard. While the log is busy, it adds all that arrives to `heard`, and shows the
// hazards at once.
fn save(
  log: Path,
  edit feed: Feed,
  edit heard: Traffic,
  previous_save: Duration,
) -> (Inbox, Receipt) {
  var attempt = Attempt.first, notice_due: MonotonicTime? = none
  loop {
    invariant if attempt is :first {
      heard == old heard
    } else {
      show_unsaved_hazards((old heard).messages) returned _
    }

    invariant every Feed.read_traffic(_, _) returned batch {
      if batch is some(arrived) { show_unsaved_hazards(arrived.messages) returned _ }
    }

    {
      return log_file.add(log, wait_for_log(attempt, previous_save), _ => heard)
    } catch e {
      // A live feed can't be read again, so this may be the only chance to show its hazards.
      if attempt is :first { show_unsaved_hazards(heard.messages) }
      if attempt is :last or e is not log_file.InUse(_) { fail e }
    }

    if attempt is :first { notice_due = Clock.monotonic() + notice_delay }
    later = feed.read_traffic(turn) else {
      attempt = :last
      continue
    }

    attempt = :retry
    show_unsaved_hazards(later.messages)
    heard.extend(later)

    // io.update says this itself, but only in a wait that has no limit.
    if notice_due is some(due) and Clock.monotonic() >= due {
      Log.line("waiting for the lock on {log}: end the run that has it")
      notice_due = none
    }
  }
}

fn print_news(inbox: Inbox, receipt: Receipt, repeats: Int) {
  if repeats > 0 {
    print_lines(["ignored {repeats.with_noun("repeat", "repeats")}"])
  }

  print_lines(display.news(inbox, receipt))
}

fn receive_traffic(log: Path, edit feed: Feed, take heard: Traffic, previous_save: Duration) {
  // It prints the news of what the log has just gained.
  claim if succeeds {
    any log_file.add(_, _, _) returned (inbox, receipt) {
      any display.news(shown, added) returned lines {
        identical(shown, inbox) and added == receipt and print_lines(lines) returned _
      }
    }
  }

  // If it fails once the log has gained messages, it shows the hazards of just those.
  claim after log_file.add(_, _, _) returned (_, receipt) {
    succeeds or print_error_lines(display.lost_news(receipt.fresh.messages)) returned _
  }

  // It never waits long for another command while it has hazards that it hasn't shown.
  claim before io.update(wait: wait) {
    is_short(wait)
      or (show_unsaved_hazards((old heard).messages) returned _
        and every Feed.read_traffic(_, _) returned batch {
          if batch is some(later) { show_unsaved_hazards(later.messages) returned _ }
        })
  }

  (inbox, receipt) = save(log, edit feed, edit heard, previous_save)
  print_news(inbox, receipt, heard.count() - receipt.fresh.count()) catch e {
    // A retry would call these messages repeats, and show none of their hazards.
    print_error_lines(display.lost_news(receipt.fresh.messages))
    fail e
  }
}

pub fn receive(log: Path, file: Path?) -> u8 {
  // It never waits long for another command while more lines could arrive.
  claim before io.update(wait: wait) { is_short(wait) or LineReader.read_batch returned none }

  _ = log_file.load(log)  // Find a mistyped log now, and not when the first message comes.
  var feed = Feed.open(file)
  var previous_save = 0s
  while feed.read_traffic(forever) is some(heard) {
    started = Clock.monotonic()
    if heard.count() > 0 { receive_traffic(log, edit feed, heard, previous_save) }
    previous_save = Clock.monotonic() - started
  }

  if feed.failure() is some(error) { fail error }
  if feed.has_left_out_a_line { 1 } else { 0 }
}
