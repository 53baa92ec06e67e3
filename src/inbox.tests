import ./samples { inbox_of, traffic_of }

fn ids(messages: [Message]) -> Text { messages.map(message => "{message.id}").join(" ") }

test "a message waits for its author's earlier ones" {
  var inbox = inbox_of(["A:3 X +GAS", "A:1 X A=OPEN"])
  expect ids(inbox.decoded.messages) == "A:1" and ids(inbox.held) == "A:3"
  _ = inbox.receive(traffic_of(["A:2 Y A=OPEN"]))
  expect ids(inbox.decoded.messages) == "A:1 A:2 A:3" and inbox.held.is_empty()
}

test "a message waits for all that its counters cover" {
  var inbox = inbox_of(["B:1 X +GAS SEEN A:2", "A:2 X A=OPEN", "C:1 Y A=OPEN"])
  expect ids(inbox.decoded.messages) == "C:1"
  _ = inbox.receive(traffic_of(["A:1 Y A=OPEN"]))
  expect ids(inbox.decoded.messages) == "C:1 A:1 A:2 B:1"
}

test "a repeat is dropped, whether the original is decoded or held" {
  var inbox = inbox_of(["A:1 X +GAS", "A:3 X -GAS"])
  receipt = inbox.receive(traffic_of(["A:1 X +GAS", "A:3 X -GAS", "B:1 X +GAS", "B:1 X +GAS"]))
  expect ids(receipt.fresh.messages) == "B:1" and ids(inbox.messages()) == "A:1 B:1 A:3"
}

test "counters that leave out what a cited report had seen still decode" {
  inbox = inbox_of(["D:1 X +GAS SEEN C:1", "C:1 X +GAS SEEN A:2", "A:2 X -GAS", "A:1 X +GAS"])
  expect ids(inbox.decoded.messages) == "A:1 A:2 C:1 D:1"
}

test "messages that cite each other stay held" {
  expect ids(inbox_of(["A:1 X +GAS SEEN B:1", "B:1 X -GAS SEEN A:1"]).held) == "A:1 B:1"
}

test "the largest counters don't overflow" {
  top = Int.max_value()
  expect inbox_of(["A:{top} X +GAS SEEN B:{top} C:{top}"]).held.size == 1
}

test "different messages with one id are both kept, and noticed even while one is held" {
  inbox = inbox_of(["A:1 X +GAS", "A:1 X +FIRE SEEN C:1", "B:1 X +GAS", "B:1 X +GAS"])
  expect ids(inbox.messages()) == "A:1 B:1 A:1"
  expect inbox.shared_call_signs().keys() == ["A"]
}

test "a receipt tells what has just arrived from what has just been decoded" {
  var inbox = inbox_of(["A:1 X +GAS", "A:3 X -GAS"])
  receipt = inbox.receive(traffic_of(["B:2 X +GAS", "A:2 X +FIRE"]))
  expect ids(receipt.fresh.messages) == "B:2 A:2"
  expect ids(inbox.decoded.messages[receipt.decoded_before..]) == "A:2 A:3"
}
