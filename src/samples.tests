// Short ways to write the messages that tests need.
import ./inbox { Inbox }
import ./message { Message }
import ./wire

// Adds the right check to a message's words.
pub fn line(body: Str) -> Text { "{body} {wire.check_of(body)}" }

pub fn sample(body: Str) -> Message {
  wire.parse(line(body)) catch _ { panic("a bad sample") }
}

pub fn inbox_of(bodies: [Text]) -> Inbox {
  var inbox = Inbox()
  _ = inbox.receive(bodies.map(body => sample(body)))
  inbox
}

// Returns the text with each of its bytes in turn replaced by each other byte.
pub fn garblings(text: Str) -> List<List<u8>> {
  var all = List<List<u8>>()
  for at, right in text.bytes {
    for wrong in 0..=255 {
      if wrong == right { continue }
      var garbled = copy text.bytes
      garbled[at] = u8(wrong)
      all.push(garbled)
    }
  }

  all
}
