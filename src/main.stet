// sitrep: writes and decodes rescue teams' radio updates. README.md shows each command.
import cli
import io
import ./display
import ./log_file
import ./message {
  Access, Change, Message, Name, Search, parse_name, repeated_field, sets_each_field_once,
}
import ./output { OutputLost, complain, print, print_lines }
import ./receiving { receive }
import ./request
import ./station { Refusal }
import ./traffic { Traffic }
import ./unheard { Unheard }
import ./wire

// No command changes a file, except by starting a log or adding to one.
claim never uses files except [files.read, log_file.create, log_file.add]

// The claims about what's printed would miss any other way to print.
claim never uses Stdout except [io.write_stdout, cli.read, cli.report]

// Writes and decodes rescue teams' radio updates. Each team and coordinator keeps its own log.
type Command =
  | init(log: cli.File, call_sign: Text)  // start a station's log
  | write(log: cli.File, site: Text, Findings)  // print a message with what has changed at a site
  | receive(log: cli.File, file: cli.File?)  // decode messages from a file or standard input
  | board(log: cli.File, site: Text?)  // show all sites or one, disagreements and what's missing
  | request(log: cli.File)  // print a request for the missing messages
  | resend(log: cli.File, request: List<Text>)  // print the messages that a request names
  | ack(log: cli.File)  // print an ack of the messages that are decoded
  | unheard(log: cli.File, call_sign: List<Text>)  // show who hasn't acknowledged a hazard

Command is cli.Cli

data Findings {
  access: Access?,     // whether the building can be entered
  search: Search?,     // how far the search has got
  hazard: List<Text>,  // a hazard that's present, such as gas
  clear: List<Text>,   // a hazard that's gone
}

Findings is cli.Cli {
  access as "--access", search as "--search", hazard as "--hazard NAME", clear as "--clear NAME"
}

// A mistake in the command that cli doesn't catch.
type UsageError { message: Text }

fn print_messages(messages: [Message]) {
  print_lines(messages.map(message => wire.encode(message)))
}

fn give_up(exit_code: u8, reason: Str) -> u8 {
  complain(reason)
  exit_code
}

fn name_of(text: Str) -> Name {
  parse_name(text) else fail UsageError {
    message: "\"{text}\" isn't a name: use letters A to Z, digits and hyphens, as in mill-2",
  }
}

fn Findings.changes(self) -> List<Change> {
  claim if succeeds { sets_each_field_once(result) }

  var changes = List<Change>()
  if @access is some(access) { changes.push(:access(access)) }
  if @search is some(search) { changes.push(:search(search)) }
  for name in @hazard { changes.push(:hazard(name_of(name), :present)) }
  for name in @clear { changes.push(:hazard(name_of(name), :cleared)) }
  if changes.is_empty() {
    fail UsageError { message: "give --access, --search, --hazard or --clear" }
  }

  if repeated_field(changes) is some(field) {
    fail UsageError { message: "{field.label()} is given twice" }
  }

  changes
}

// The message is saved before it's printed, so its number can't go on the air twice. The log can't
// tell whether it was ever sent, so when nothing is printed, the team is told what to resend.
fn write(log: Path, site: Name, findings: [Change]) {
  proved require sets_each_field_once(findings)
  claim before io.write_stdout(_) { io.update returned _ }

  // It prints just the message that it saved, if there is one.
  claim if succeeds {
    any log_file.add(_, _, _) returned (_, receipt) {
      if receipt.fresh.messages.size == 1 {
        print_messages(receipt.fresh.messages) returned _ and io.write_stdout.calls.size == 1
      } else {
        io.write_stdout never called
      }
    }
  }

  (inbox, receipt) = log_file.add(log, forever, station => {
    Traffic {
      messages: if station.compose(site, findings) is some(message) { [message] } else { [] },
    }
  })

  [message] = receipt.fresh.messages else {
    io.print_error("sitrep: {display.nothing_to_send(inbox, site, findings)}")
    return
  }

  print_messages([message]) catch e {
    io.print_error("sitrep: the message is saved. To send it, resend {message.id}")
    fail e
  }
}

fn print_board(log: Path) {
  claim never uses files except [files.read]

  print(display.overview(log_file.load(log).inbox))
}

fn print_site_board(log: Path, site: Name) -> u8 {
  // It prints this site's board and nothing else, or exits with 1 if there's none. It changes no
  // file.
  claim never uses files except [files.read]
  claim if succeeds {
    any log_file.load(path) returned station {
      is_answered = if display.site_overview(station.inbox, site) is some(text) {
        result == 0 and io.write_stdout.calls.size == 1 and print(text) returned _
      } else {
        result == 1 and io.write_stdout never called
      }

      path == log and is_answered
    }
  }

  board = display.site_overview(log_file.load(log).inbox, site)
    else return give_up(1, "no reports of {site}")
  print(board)
  0
}

fn print_request(log: Path) {
  spans = request.missing(log_file.load(log).inbox)
  if request.encode(spans) is some(line) { print_lines([line]) }
}

fn resend(log: Path, words: [Text]) -> u8 {
  // It prints this log's answer to the request and nothing else, or exits with 1 if there's none.
  claim if succeeds {
    any request.parse(text) returned some(spans) {
      any log_file.load(path) returned station {
        answer = request.answer(station.inbox, spans)
        is_answered = if answer.is_empty() {
          result == 1 and io.write_stdout never called
        } else {
          result == 0 and io.write_stdout.calls.size == 1 and print_messages(answer) returned _
        }

        text == words.join(" ") and path == log and is_answered
      }
    }
  }

  spans = request.parse(words.join(" "))
    else fail UsageError { message: "expected a request such as NEED ALPHA:2-4,7 BRAVO:1" }
  messages = request.answer(log_file.load(log).inbox, spans)
  if messages.is_empty() { return give_up(1, "this log has none of those messages") }
  print_messages(messages)
  0
}

fn acknowledge(log: Path) {
  // It prints this log's ack and nothing else, and changes no file.
  claim never uses files except [files.read]
  claim if succeeds {
    any log_file.load(path) returned station {
      path == log
        and print_lines([wire.encode_ack(station.acknowledge())]) returned _
        and io.write_stdout.calls.size == 1
    }
  }

  print_lines([wire.encode_ack(log_file.load(log).acknowledge())])
}

fn print_unheard(log: Path, call_signs: [Text]) {
  named = call_signs.map(call_sign => name_of(call_sign))
  print_lines(display.unheard_lines(Unheard.of(log_file.load(log), named)))
}

fn run(command: Command) -> u8 {
  match command {
    :init(log, call_sign) => log_file.create(log.path(), name_of(call_sign))
    :write(log, site, findings) => write(log.path(), name_of(site), findings.changes())
    :receive(log, file) => return receive(log.path(), file?.path())
    :board(log, none) => print_board(log.path())
    :board(log, some(site)) => return print_site_board(log.path(), name_of(site))
    :request(log) => print_request(log.path())
    :resend(log, words) => return resend(log.path(), words)
    :ack(log) => acknowledge(log.path())
    :unheard(log, call_signs) => print_unheard(log.path(), call_signs)
  }

  0
}

table explain(refusal: Refusal) -> Str {
  :call_sign_shared     => "another log uses this call sign. Start a log with a new one, and receive this log into it"
  :own_messages_missing => "this log lacks some of its own earlier messages. Request and receive them, or take a new call sign"
}

pub fn main() -> u8 {
  command = cli.read<Command>("sitrep", reject_repeats: true) catch e { return cli.report(e) }
  run(command) catch e {
    match e {
      Refusal(refusal) => give_up(1, "not written: {explain(refusal)}")
      UsageError(mistake) => give_up(2, mistake.message)
      log_file.Unreadable(:missing) => give_up(2, "there's no such log. Start one with init")
      log_file.Unreadable(:not_a_log) => give_up(2, "that file isn't a log that init started")
      log_file.Unreadable(:damaged(line)) => give_up(2, "line {line} of the log is damaged")
      log_file.InUse(_) => give_up(2, "another command has the log")
      io.Error(error) => give_up(2, "{error.unquoted()}")
      OutputLost(lost) => give_up(3, "output was lost, but the log is intact: {lost.reason}")
    }
  }
}
