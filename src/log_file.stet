// A station's log is a text file: a heading with its call sign, and then each message as it's
// spelled on the air. So a log can be read by eye, or given to another station as a transcript.
import io
import ./inbox { Inbox, Receipt }
import ./message { Message, Name, parse_name }
import ./station { Station }
import ./wire

const heading = "# sitrep log of "

pub type Unreadable = missing | not_a_log | damaged(line_number: Int)

pub fn create(path: Path, call_sign: Name) {
  // It never replaces a log.
  claim never uses files except [io.save_new]

  io.save_new(path, "{heading}{call_sign}\n")
}

// A damaged line isn't skipped. It could be the station's last message, whose number would be
// reused.
fn parse(contents: [u8]) -> Station {
  text = contents.utf8_lossy()
  (first_line, _) = text.cut('\n')
  name = first_line.trim().strip_prefix(heading) else fail Unreadable.not_a_log
  call_sign = parse_name(name) else fail Unreadable.not_a_log
  var messages = List<Message>()
  for at, line in text.lines() {
    if wire.is_remark(line) { continue }
    messages.push(wire.parse(line) catch _ { fail Unreadable.damaged(at + 1) })
  }

  var inbox = Inbox()
  _ = inbox.receive(messages)
  Station { call_sign, inbox }
}

pub fn load(path: Path) -> Station {
  parse(io.read(path) catch io.Error { reason: :missing, .. } { fail Unreadable.missing })
}

fn line_of(message: Message) -> List<u8> { "{wire.encode(message)}\n".into_bytes() }

fn with_lines(contents: [u8], messages: [Message]) -> List<u8> {
  // All that was there is kept, and each message gets a line of its own.
  claim result
    == contents
      + (if contents.ends_with("\n") { "" } else { "\n" }).bytes
      + messages.flat_map(message => line_of(message))

  var extended = copy contents
  if not extended.ends_with("\n") { extended.push('\n') }
  for message in messages { extended.append(line_of(message)) }
  extended
}

// Saves the messages that `choose` returns, all or none, while other runs wait. Fails with `busy`
// if its own turn doesn't come within `wait`.
pub fn add<E>(
  path: Path,
  wait: Duration,
  choose: readonly fn(Station) -> List<Message> fails E,
) -> (Inbox, Receipt) {
  claim never uses files except [io.update]

  var outcome: (Inbox, Receipt)? = none
  io.update(path, wait: wait, saved => {
    // The log gains just the messages on the receipt.
    claim if succeeds {
      saved is some(before)
        and outcome is some((_, added))
        and result == with_lines(before, added.fresh)
    }

    // The log didn't have those, and the caller's inbox has just what the log now has.
    claim if succeeds and saved is some(before) and outcome is some((now, added)) {
      every message: Message {
        was_saved = parse(before).inbox.has(message)
        is_added = added.fresh.has(message)
        now.has(message) == (was_saved or is_added) and not (was_saved and is_added)
      }
    }

    contents = saved else fail Unreadable.missing
    var station = parse(contents)
    chosen = choose(station)
    receipt = station.inbox.receive(chosen)

    // The log gains just what was chosen. This is a step, since a claim can't refer to `chosen`.
    prove (every message in chosen { station.inbox.has(message) })
      and every message in receipt.fresh { chosen.has(message) }

    extended = with_lines(contents, receipt.fresh)
    outcome = (take station.inbox, receipt)
    extended
  })

  outcome else panic("an update that succeeds has called its closure")
}
