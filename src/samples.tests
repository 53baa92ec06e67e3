// Short ways to write the messages and acks that tests need.
import ./ack { Ack }
import ./inbox { Inbox }
import ./message { Message }
import ./traffic { Traffic, Transmission }
import ./wire

// Adds the right check to a message's words.
pub fn line(body: Str) -> Text { "{body} {wire.check_of(body)}" }

pub fn lines(bodies: [Text]) -> Text { bodies.map(body => "{line(body)}\n").join("") }

fn parsed(body: Str) -> Transmission {
  wire.parse(line(body)) catch _ { panic("a bad sample") }
}

pub fn sample(body: Str) -> Message {
  :message(message) = parsed(body) else panic("not a message")
  message
}

pub fn sample_ack(body: Str) -> Ack {
  :ack(ack) = parsed(body) else panic("not an ack")
  ack
}

pub fn traffic_of(bodies: [Text]) -> Traffic {
  var heard = Traffic {}
  for body in bodies { heard.add(parsed(body)) }
  heard
}

pub fn inbox_of(bodies: [Text]) -> Inbox {
  var inbox = Inbox()
  _ = inbox.receive(traffic_of(bodies))
  inbox
}

// Returns the text with each of its bytes in turn replaced by each other byte.
pub fn garblings(text: Str) -> List<List<u8>> {
  var all = List<List<u8>>()
  for at, right in text.bytes {
    for wrong in 0..=255 {
      if wrong == right { continue }
      var garbled = copy text.bytes
      garbled[at] = u8(wrong)
      all.push(garbled)
    }
  }

  all
}
