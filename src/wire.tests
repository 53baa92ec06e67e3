import random
import ./drafts { AckDraft, MessageDraft }
import ./samples { line, sample, sample_ack }

const full = "BRAVO:12 MILL-2 A=BLOCKED -FIRE +GAS S=UNDERWAY SEEN ALPHA:3 USAR1:1"
const full_ack = "ACK BRAVO SEEN ALPHA:1 BRAVO:1"

// This is the published check value of CRC-16/CCITT-FALSE.
expect check_of("123456789") == "*29B1"

test "a message has its id, site, changes and counters" {
  expect sample(full) == Message {
    id: Id { team: "BRAVO", number: 12 },
    site: "MILL-2",
    changes: [
      :access(:blocked),
      :hazard("FIRE", :cleared),
      :hazard("GAS", :present),
      :search(:underway),
    ],
    seen: [Id { team: "ALPHA", number: 3 }, Id { team: "USAR1", number: 1 }],
  }

  expect encode(sample(full)) == line(full)
}

test "an ack has its sender and counters" {
  seen: List<Id> = [Id { team: "ALPHA", number: 1 }, Id { team: "BRAVO", number: 1 }]
  expect sample_ack(full_ack) == Ack { sender: "BRAVO", seen }
  expect encode_ack(sample_ack(full_ack)) == "{full_ack} *8111"
  expect encode_ack(Ack("DELTA", [])) == "ACK DELTA *8903"
}

test "an ack of any shape reads back, in any order and case" (draft: AckDraft, seed: u64) {
  written = draft.to_ack()
  expect parse(encode_ack(written)) == :ack(written)

  var reordered = copy written, rng = random.new(seed)
  rng.shuffle(edit reordered.seen)
  expect parse(" {encode_ack(reordered).lower_ascii().replace(" ", "\t ")}\r") == :ack(written)
}

test "a message of any shape reads back" (draft: MessageDraft) {
  written = draft.to_message()
  expect parse(encode(written)) == :message(written)
}

test "any message reads back when its words are copied down in another order and case" (
  draft: MessageDraft,
  seed: u64,
) {
  written = draft.to_message()
  var reordered = copy written, rng = random.new(seed)
  rng.shuffle(edit reordered.changes)
  rng.shuffle(edit reordered.seen)
  expect parse(" {encode(reordered).lower_ascii().replace(" ", "\t ")}\r") == :message(written)
}

// Reading back can't show that these are the spellings that saved logs and other stations use.
test encode_change {
  :access(:open)           => "A=OPEN"
  :access(:limited)        => "A=LIMITED"
  :access(:blocked)        => "A=BLOCKED"
  :hazard("GAS", :present) => "+GAS"
  :hazard("GAS", :cleared) => "-GAS"
  :search(:pending)        => "S=PENDING"
  :search(:underway)       => "S=UNDERWAY"
  :search(:suspended)      => "S=SUSPENDED"
  :search(:complete)       => "S=COMPLETE"
}

test "case, spacing and the order of words don't matter" {
  expect parse("  {line(full).lower_ascii().replace(" ", " \t")} \r") == :message(sample(full))
  expect sample("C:1 X +GAS A=OPEN SEEN B:1 A:2") == sample("C:1 X A=OPEN +GAS SEEN A:2 B:1")
}

test "any one wrong character is caught" {
  good = line(each(full, full_ack))
  for at in 0..good.size {
    for byte in 0..=255 {
      var garbled = copy good.bytes
      garbled[at] = u8(byte)
      is_same = garbled[at].lower_ascii() == good[at].lower_ascii()
        or (garbled[at].is_space() and good[at] == ' ')
      if not is_same { expect parse(garbled) fails _ }
    }
  }
}

// A wrong space beside a real one drops a character, which a 16-bit check isn't sure to catch.
type Visible = u8 where '!' <= it <= '~'

test "a wrong character is caught anywhere in any message" (draft: MessageDraft, wrong: Visible) {
  good = encode(draft.to_message())
  for at in 0..good.size {
    var garbled = copy good.bytes
    garbled[at] = wrong
    if wrong.upper_ascii() != good[at] { expect parse(garbled) fails _ }
  }
}

test "a message that's cut short at either end is caught" {
  good = line(each(full, full_ack))
  for at in 1..good.size {
    expect parse(good[..at]) fails _
    expect parse(good[at..]) fails _
  }
}

test "a right check doesn't excuse nonsense" {
  expect parse(line(each("A X +GAS", "A:0 X +GAS", "A:9223372036854775808 X +GAS"))) fails :bad_id
  expect parse(line("A:1")) fails :bad_site
  expect parse(line("A:1 +GAS")) fails :bad_site
  expect parse(line("A:1 X A=AJAR")) fails :bad_change
  expect parse(line("A:1 X --GAS")) fails :bad_change
  expect parse(line("A:1 X SEEN B:1")) fails :no_changes
  expect parse(line("A:1 X +GAS -GAS")) fails :repeated_field
  for counters in ["SEEN", "SEEN A:1", "SEEN B:1 B:2", "SEEN B:-1"] {
    expect parse(line("A:2 X +GAS {counters}")) fails :bad_counter
  }
}

test "a right check doesn't excuse a malformed ack" {
  expect parse(line(each("ACK", "ACK -A", "ACK A:1", "ACK A B:1", "ACK SEEN A:1"))) fails :bad_ack
  for counters in ["SEEN", "SEEN B", "SEEN B:0", "SEEN B:1 B:1", "SEEN B:1 B:2", "SEEN B:1 +GAS"] {
    expect parse(line("ACK A {counters}")) fails :bad_ack
  }
}

test "a remark may have stars and numbers, but not a check" {
  expect is_remark(each("", " \t", "#", " #shift", "# A:1 is *late* *12 5*5 *123G 1400 *123"))
  expect not is_remark(each("# A:1 MILL +GAS *C0FA", "#\ra:1 mill +gas *c0fa\r# end", "shift"))
  expect not is_remark(each("# the *dead* battery", "# *12345", "#**1a2B"))
}

test "no remark can hide a message, whatever is around it" (
  draft: MessageDraft,
  start: List<u8>,
  end: List<u8>,
) {
  sent = encode(draft.to_message())
  expect not is_remark(concat(["#", start, each(sent, sent.lower_ascii()), end]))
}

table Word | text: Str {
  id       | "A:1"
  other_id | "B:2"
  seen     | "SEEN"
  access   | "A=OPEN"
  hazard   | "+GAS"
  dash     | "-"
  accented | "É"
}

test "any words with a right check are refused or read back" (words: List<Word>) {
  body = "A:2 X S=PENDING {words.map(word => word.text).join(" ")}"
  parsed = parse(line(body.trim())) catch _ { return }
  expect parsed is :message(message) and parse(encode(message)) == parsed
}
