// sitrep: writes and decodes rescue teams' radio updates. README.md shows each command.
import cli
import io
import printf
import system
import ./display
import ./inbox { Inbox, Receipt }
import ./line_reader { LineReader }
import ./log_file
import ./message {
  Access, Change, Message, Name, Search, parse_name, repeated_field, sets_each_field_once,
}
import ./request
import ./station { Refusal }
import ./traffic { Traffic, Transmission }
import ./unheard { Unheard }
import ./wire

// No command changes a file, except by starting a log or adding to one.
claim never uses files except [files.read, log_file.create, log_file.add]

// The claims about what's printed would miss any other way to print.
claim never uses Stdout except [io.write_stdout, cli.read, cli.report]

// Writes and decodes rescue teams' radio updates. Each team and coordinator keeps its own log.
type Command =
  | init(log: cli.File, call_sign: Text)  // start a station's log
  | write(log: cli.File, site: Text, Findings)  // print a message with what has changed at a site
  | receive(log: cli.File, file: cli.File?)  // decode messages from a file or standard input
  | board(log: cli.File, site: Text?)  // show all sites or one, disagreements and what's missing
  | request(log: cli.File)  // print a request for the missing messages
  | resend(log: cli.File, request: List<Text>)  // print the messages that a request names
  | ack(log: cli.File)  // print an ack of the messages that are decoded
  | unheard(log: cli.File, call_sign: List<Text>)  // show who hasn't acknowledged a hazard

Command is cli.Cli

data Findings {
  access: Access?,     // whether the building can be entered
  search: Search?,     // how far the search has got
  hazard: List<Text>,  // a hazard that's present, such as gas
  clear: List<Text>,   // a hazard that's gone
}

Findings is cli.Cli {
  access as "--access", search as "--search", hazard as "--hazard NAME", clear as "--clear NAME"
}

// The ways that a run can fail, apart from trouble with a file. Each has its message for the user.
type Failure = usage(Text) | output_lost(Text)

fn print(text: Str) {
  io.write_stdout(text) catch e { fail Failure.output_lost("{e.unquoted()}") }
}

fn print_lines(lines: [Text]) { print(lines.map(line => "{line}\n").join("")) }

fn print_messages(messages: [Message]) {
  print_lines(messages.map(message => wire.encode(message)))
}

fn complain(exit_code: u8, message: Str) -> u8 {
  io.report(exit_code, "sitrep: {system.unquoted_line(message)}")
}

fn name_of(text: Str) -> Name {
  parse_name(text) else fail Failure.usage(
    "\"{text}\" isn't a name: use letters A to Z, digits and hyphens, as in mill-2"
  )
}

fn Findings.changes(self) -> List<Change> {
  claim if succeeds { sets_each_field_once(result) }

  var changes = List<Change>()
  if @access is some(access) { changes.push(:access(access)) }
  if @search is some(search) { changes.push(:search(search)) }
  for name in @hazard { changes.push(:hazard(name_of(name), :present)) }
  for name in @clear { changes.push(:hazard(name_of(name), :cleared)) }
  if changes.is_empty() {
    fail Failure.usage("give --access, --search, --hazard or --clear")
  }

  if repeated_field(changes) is some(field) { fail Failure.usage("{field.label()} is given twice") }
  changes
}

// The message is saved before it's printed, so its number can't go on the air twice. The log can't
// tell whether it was ever sent, so when nothing is printed, the team is told what to resend.
fn write(log: Path, site: Name, findings: [Change]) {
  proved require sets_each_field_once(findings)
  claim before io.write_stdout(_) { io.update returned _ }

  // It prints just the message that it saved, if there is one.
  claim if succeeds {
    any log_file.add(_, _, _) returned (_, receipt) {
      if receipt.fresh.messages.size == 1 {
        print_messages(receipt.fresh.messages) returned _ and io.write_stdout.calls.size == 1
      } else {
        io.write_stdout never called
      }
    }
  }

  (inbox, receipt) = log_file.add(log, forever, station => {
    Traffic {
      messages: if station.compose(site, findings) is some(message) { [message] } else { [] },
    }
  })

  [message] = receipt.fresh.messages else {
    io.print_error("sitrep: {display.nothing_to_send(inbox, site, findings)}")
    return
  }

  print_messages([message]) catch e {
    io.print_error("sitrep: the message is saved. To send it, resend {message.id}")
    fail e
  }
}

fn warn(lines: [Text]) {
  claim every line in lines { io.print_error("sitrep: {line}") called }

  for line in lines { io.print_error("sitrep: {line}") }
}

fn show_unsaved_hazards(messages: [Message]) { warn(display.unsaved_hazards(messages)) }

fn print_news(inbox: Inbox, receipt: Receipt, repeats: Int) {
  if repeats > 0 {
    print_lines(["ignored {repeats.with_noun("repeat", "repeats")}"])
  }

  print_lines(display.news(inbox, receipt))
}

// Returns none for a remark or another station's request.
fn parse_radio_line(line: [u8]) -> Transmission? {
  if wire.is_remark(line) or request.is_request(line) { none } else { wire.parse(line) }
}

type Feed { reader: LineReader, exit_code: u8 = 0 }

// Returns the next batch's messages and acks, or none once there can be no more. A bad line doesn't
// hold up the others. It's shown, since a person may still make out a hazard.
fn Feed.read_traffic(edit self, wait: Duration) -> Traffic? {
  var heard = Traffic {}
  for line in try @reader.read_batch(wait) {
    parsed = parse_radio_line(line.text) catch problem {
      shown = printf.replace_control_chars(line.text.utf8_lossy())
      @exit_code = complain(1, "line {line.number} is left out: {problem.reason}: {shown}")
      continue
    }

    if parsed is some(transmission) { heard.add(transmission) }
  }

  heard
}

// While the log is busy, `receive` waits this long for it and for the feed in turn.
const short_wait = 100ms

// Saves what was heard once the log is free, along with all that arrives meanwhile, whose hazards
// it shows at once.
fn save_when_free(log: Path, edit feed: Feed, edit heard: Traffic) -> (Inbox, Receipt) {
  var notice_due: MonotonicTime? = Clock.monotonic() + 10s
  while feed.read_traffic(short_wait) is some(later) {
    show_unsaved_hazards(later.messages)
    heard.extend(later)

    // io.update says this itself, but only in a wait that has no limit.
    if notice_due is some(due) and Clock.monotonic() >= due {
      Log.line("waiting for the lock on {log}: end the run that has it")
      notice_due = none
    }

    return log_file.add(log, short_wait, _ => heard) catch log_file.InUse(_) { continue }
  }

  log_file.add(log, forever, _ => heard)
}

// `time_away` is how long the last batch took to save. This one may have lain unread all that time,
// so its hazards wait that much less for the log.
fn receive_traffic(log: Path, edit feed: Feed, take heard: Traffic, time_away: Duration) {
  // It prints the news of what the log has just gained.
  claim if succeeds {
    any log_file.add(_, _, _) returned (inbox, receipt) {
      any display.news(shown, added) returned lines {
        identical(shown, inbox) and added == receipt and print_lines(lines) returned _
      }
    }
  }

  // If it fails once the log has gained messages, it warns of just those.
  claim after log_file.add(_, _, _) returned (_, receipt) {
    succeeds or warn(display.lost_news(receipt.fresh.messages)) returned _
  }

  // It never waits long for another command while it has hazards that it hasn't shown.
  claim before io.update(wait: wait) {
    wait <= 1s
      or (show_unsaved_hazards((old heard).messages) returned _
        and every Feed.read_traffic(_, _) returned batch {
          if batch is some(later) { show_unsaved_hazards(later.messages) returned _ }
        })
  }

  patience = (1s - time_away).clamp(short_wait, 1s)
  (inbox, receipt) = log_file.add(log, patience, _ => heard) catch e {
    // A live feed can't be read again, so this may be the only chance to show its hazards.
    show_unsaved_hazards(heard.messages)
    if e is not log_file.InUse(_) { fail e }
    save_when_free(log, edit feed, edit heard)
  }

  print_news(inbox, receipt, heard.count() - receipt.fresh.count()) catch e {
    // A retry would call these messages repeats, and show none of their hazards.
    warn(display.lost_news(receipt.fresh.messages))
    fail e
  }
}

fn receive(log: Path, file: Path?) -> u8 {
  // It never waits long for another command while more lines could arrive.
  claim before io.update(wait: wait) { wait <= 1s or LineReader.read_batch returned none }

  _ = log_file.load(log)  // Find a mistyped log now, and not when the first message comes.
  var feed = Feed { reader: LineReader(io.reader_or_stdin(file)) }
  var time_away = 0s
  while feed.read_traffic(forever) is some(heard) {
    started = Clock.monotonic()
    if heard.count() > 0 { receive_traffic(log, edit feed, heard, time_away) }
    time_away = Clock.monotonic() - started
  }

  if feed.reader.failure is some(error) { fail error }
  feed.exit_code
}

fn print_board(log: Path) {
  claim never uses files except [files.read]

  print(display.overview(log_file.load(log).inbox))
}

fn print_site_board(log: Path, site: Name) -> u8 {
  // It prints this site's board and nothing else, or exits with 1 if there's none. It changes no
  // file.
  claim never uses files except [files.read]
  claim if succeeds {
    any log_file.load(path) returned station {
      is_answered = if display.site_overview(station.inbox, site) is some(text) {
        result == 0 and io.write_stdout.calls.size == 1 and print(text) returned _
      } else {
        result == 1 and io.write_stdout never called
      }

      path == log and is_answered
    }
  }

  board = display.site_overview(log_file.load(log).inbox, site)
    else return complain(1, "no reports of {site}")
  print(board)
  0
}

fn print_request(log: Path) {
  spans = request.missing(log_file.load(log).inbox)
  if request.encode(spans) is some(line) { print_lines([line]) }
}

fn resend(log: Path, words: [Text]) -> u8 {
  // It prints this log's answer to the request and nothing else, or exits with 1 if there's none.
  claim if succeeds {
    any request.parse(text) returned some(spans) {
      any log_file.load(path) returned station {
        answer = request.answer(station.inbox, spans)
        is_answered = if answer.is_empty() {
          result == 1 and io.write_stdout never called
        } else {
          result == 0 and io.write_stdout.calls.size == 1 and print_messages(answer) returned _
        }

        text == words.join(" ") and path == log and is_answered
      }
    }
  }

  spans = request.parse(words.join(" "))
    else fail Failure.usage("expected a request such as NEED ALPHA:2-4,7 BRAVO:1")
  messages = request.answer(log_file.load(log).inbox, spans)
  if messages.is_empty() { return complain(1, "this log has none of those messages") }
  print_messages(messages)
  0
}

fn acknowledge(log: Path) {
  // It prints this log's ack and nothing else, and changes no file.
  claim never uses files except [files.read]
  claim if succeeds {
    any log_file.load(path) returned station {
      path == log
        and print_lines([wire.encode_ack(station.acknowledge())]) returned _
        and io.write_stdout.calls.size == 1
    }
  }

  print_lines([wire.encode_ack(log_file.load(log).acknowledge())])
}

fn print_unheard(log: Path, call_signs: [Text]) {
  named = call_signs.map(call_sign => name_of(call_sign))
  print_lines(display.unheard_lines(Unheard.of(log_file.load(log), named)))
}

fn run(command: Command) -> u8 {
  match command {
    :init(log, call_sign) => log_file.create(log.path(), name_of(call_sign))
    :write(log, site, findings) => write(log.path(), name_of(site), findings.changes())
    :receive(log, file) => return receive(log.path(), file?.path())
    :board(log, none) => print_board(log.path())
    :board(log, some(site)) => return print_site_board(log.path(), name_of(site))
    :request(log) => print_request(log.path())
    :resend(log, words) => return resend(log.path(), words)
    :ack(log) => acknowledge(log.path())
    :unheard(log, call_signs) => print_unheard(log.path(), call_signs)
  }

  0
}

table explain(refusal: Refusal) -> Str {
  :call_sign_shared     => "another log uses this call sign. Start a log with a new one, and receive this log into it"
  :own_messages_missing => "this log lacks some of its own earlier messages. Request and receive them, or take a new call sign"
}

fn main() -> u8 {
  command = cli.read<Command>("sitrep", reject_repeats: true) catch e { return cli.report(e) }
  run(command) catch e {
    match e {
      Refusal(refusal) => complain(1, "not written: {explain(refusal)}")
      Failure(:usage(message)) => complain(2, message)
      log_file.Unreadable(:missing) => complain(2, "there's no such log. Start one with init")
      log_file.Unreadable(:not_a_log) => complain(2, "that file isn't a log that init started")
      log_file.Unreadable(:damaged(line)) => complain(2, "line {line} of the log is damaged")
      log_file.InUse(_) => complain(2, "another command has the log")
      io.Error(error) => complain(2, "{error.unquoted()}")
      Failure(:output_lost(reason)) =>
        complain(3, "output was lost, but the log is intact: {reason}")
    }
  }
}
