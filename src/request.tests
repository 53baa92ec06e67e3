import ./drafts { NameDraft }
import ./samples { inbox_of }

fn request_after(bodies: [Text]) -> Text? { encode(missing(inbox_of(bodies))) }

expect request_after([]) is none
expect request_after(["A:1 X +GAS", "B:1 X -GAS SEEN A:1"]) is none
expect request_after(["A:1 X +GAS SEEN B:1", "B:1 X -GAS SEEN A:1"]) is none

test "a request leaves out what's decoded or held" {
  expect request_after(["C:1 X +GAS SEEN A:7 B:1", "A:6 X +GAS", "A:5 X +GAS", "A:1 X +GAS"])
    == "NEED A:2-4,7 B:1"
}

test "a request names what any ack counts, less what has arrived" {
  expect request_after(["ACK A", "ACK B SEEN A:1", "A:1 X +GAS"]) is none
  expect request_after([
    "ACK B SEEN A:5 B:1",
    "ACK B SEEN A:2 C:1",
    "A:1 X +GAS",
    "A:3 X +GAS SEEN B:2",
  ]) == "NEED A:2,4-5 B:1-2 C:1"
}

test "a huge counter makes a short request" {
  top = Int.max_value()
  expect request_after(["B:1 X +GAS SEEN A:{top}"]) == "NEED A:1-{top}"
  expect request_after(["ACK B SEEN A:{top}"]) == "NEED A:1-{top}"
  expect request_after(["B:1 X +GAS SEEN A:{top}", "A:{top} X +GAS"]) == "NEED A:1-{top - 1}"
}

test "any request reads back, in either case" (runs: List<(NameDraft, Number, Number)>) {
  spans =
    runs.map(((team, a, b)) => Span { team: team.to_name(), first: min(a, b), last: max(a, b) })
  line = encode(spans) else return
  expect parse(line) == spans and is_request(line)
  expect parse(line.lower_ascii()) == spans
}

test "a malformed request is refused" {
  expect parse(each("", "NEED", "A", "A:", "A:0", "A:3-2", "A:1,", "A:-2", ":1", "A:1-2-3")) is none
}

expect is_request("need A:1") and not is_request("A:1")
expect not is_request("NEED A:1 B:1 MILL +GAS *1A2B")

test "an answer has the messages that were asked for, decoded or held" {
  inbox = inbox_of(["A:1 X +GAS", "A:2 X -GAS", "A:4 X +GAS", "B:1 X +GAS", "C:1 X +GAS"])
  spans = parse("B:1-3 A:2-") else panic("a bad request")
  expect answer(inbox, spans).map(message => "{message.id}") == ["A:2", "A:4", "B:1"]
}

test "an answer has a message once if runs overlap, and both messages that share a number" {
  inbox = inbox_of(["A:1 X +GAS", "A:2 X -GAS", "A:2 Y +GAS", "A:3 X +GAS", "AB:2 X +GAS"])
  spans = parse("A:1-2,2 A:1") else panic("a bad request")
  expect answer(inbox, spans).map(message => "{message.id} {message.site}")
    == ["A:1 X", "A:2 X", "A:2 Y"]
}
