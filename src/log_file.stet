// A station's log is a text file: a heading with its call sign, and then each message and ack as
// it's spelled on the air. So a log can be read by eye, or given to another station as a
// transcript.
import io
import ./ack { Ack }
import ./inbox { Inbox, Receipt }
import ./message { Message, Name, parse_name }
import ./station { Station }
import ./traffic { Traffic }
import ./wire

const heading = "# sitrep log of "

pub type Unreadable = missing | not_a_log | damaged(line_number: Int)

// Another command has the log. Unlike a disk that says `busy`, that's worth waiting out.
pub data InUse {}

pub fn create(path: Path, call_sign: Name) {
  // It never replaces a log.
  claim never uses files except [io.save_new]

  io.save_new(path, "{heading}{call_sign}\n")
}

// A damaged line isn't skipped. It could be the station's last message, whose number would be
// reused.
fn parse(contents: [u8]) -> Station {
  text = contents.utf8_lossy()
  (first_line, _) = text.cut('\n')
  name = first_line.trim().strip_prefix(heading) else fail Unreadable.not_a_log
  call_sign = parse_name(name) else fail Unreadable.not_a_log
  var saved = Traffic {}
  for at, line in text.lines() {
    if wire.is_remark(line) { continue }
    saved.add(wire.parse(line) catch _ { fail Unreadable.damaged(at + 1) })
  }

  var inbox = Inbox()
  _ = inbox.receive(saved)
  Station { call_sign, inbox }
}

pub fn load(path: Path) -> Station {
  parse(io.read(path) catch io.Error { reason: :missing, .. } { fail Unreadable.missing })
}

fn line_of(message: Message) -> List<u8> { "{wire.encode(message)}\n".into_bytes() }

fn line_of_ack(ack: Ack) -> List<u8> { "{wire.encode_ack(ack)}\n".into_bytes() }

fn with_lines(contents: [u8], added: Traffic) -> List<u8> {
  // All that was there is kept, and each message and ack gets a line of its own.
  claim result
    == contents
      + (if contents.ends_with("\n") { "" } else { "\n" }).bytes
      + added.messages.flat_map(message => line_of(message))
      + added.acks.flat_map(ack => line_of_ack(ack))

  var extended = copy contents
  if not extended.ends_with("\n") { extended.push('\n') }
  for message in added.messages { extended.append(line_of(message)) }
  for ack in added.acks { extended.append(line_of_ack(ack)) }
  extended
}

// Saves the traffic that `choose` returns, all or none, while other runs wait. Fails with `InUse`
// if its own turn doesn't come within `wait`.
pub fn add<E>(
  path: Path,
  wait: Duration,
  choose: readonly fn(Station) -> Traffic fails E,
) -> (Inbox, Receipt) {
  claim never uses files except [io.update]

  var outcome: (Inbox, Receipt)? = none
  io.update(path, wait: wait, saved => {
    // The log gains just the messages and acks on the receipt.
    claim if succeeds {
      saved is some(before)
        and outcome is some((_, added))
        and result == with_lines(before, added.fresh)
    }

    // The log didn't have those, and the caller's inbox has just what the log now has.
    claim if succeeds and saved is some(before) and outcome is some((now, added)) {
      every message: Message {
        was_saved = parse(before).inbox.has(message)
        is_added = added.fresh.messages.has(message)
        now.has(message) == (was_saved or is_added) and not (was_saved and is_added)
      }
    }

    claim if succeeds and saved is some(before) and outcome is some((now, added)) {
      every ack: Ack {
        was_saved = parse(before).inbox.acks.has(ack)
        is_added = added.fresh.acks.has(ack)
        now.acks.has(ack) == (was_saved or is_added) and not (was_saved and is_added)
      }
    }

    contents = saved else fail Unreadable.missing
    var station = parse(contents)
    chosen = choose(station)
    receipt = station.inbox.receive(chosen)

    // The log gains just what was chosen. This is a step, since a claim can't refer to `chosen`.
    prove (every message in chosen.messages { station.inbox.has(message) })
      and every message in receipt.fresh.messages { chosen.messages.has(message) }

    // The same goes for acks.
    prove (every ack in chosen.acks { station.inbox.acks.has(ack) })
      and every ack in receipt.fresh.acks { chosen.acks.has(ack) }

    extended = with_lines(contents, receipt.fresh)
    outcome = (take station.inbox, receipt)
    extended
  }) catch e {
    if outcome is none and e is io.Error { reason: :busy, .. } { fail InUse {} }
    fail e
  }

  outcome else panic("an update that succeeds has called its closure")
}
