import ./display
import ./samples { inbox_of }

// Returns what HQ prints, with these lines in its log.
fn printed(bodies: [Text], named: [Name] = []) -> List<Text> {
  display.unheard_lines(Unheard.of(Station { call_sign: "HQ", inbox: inbox_of(bodies) }, named))
}

test "a silent station is listed only if it's named or counted, and the log's own never is" {
  expect printed(["A:1 X +GAS"], ["HQ"]) == []

  listing: List<Text> = ["X hazard GAS (A:1): not acknowledged by B", "for B, resend A:1"]
  expect printed(["A:1 X +GAS"], ["B", "B"]) == listing
  mention = each("ACK B", "B:2 Y A=OPEN", "ACK A SEEN B:1", "A:2 Y A=OPEN SEEN B:1")
  expect printed(["A:1 X +GAS", mention]) == listing
}

test "any of a station's acks or messages acknowledges, even an old or a held one" {
  word = each("ACK B SEEN A:1", "ACK B SEEN A:9", "B:1 Y A=OPEN SEEN A:1", "B:3 Y A=OPEN SEEN A:1")
  expect printed(["A:1 X +GAS", word, "ACK B", "B:4 Y A=OPEN"]) == []
}

test "nobody acknowledges for another station, or through one" {
  expect printed(["A:1 X +GAS", "B:1 Y A=OPEN SEEN A:1", "ACK B SEEN A:1 C:1", "ACK C SEEN B:1"])
    == ["X hazard GAS (A:1): not acknowledged by C", "for C, resend A:1"]
}

test "standing and held hazards are listed, with their context even if it's missing" {
  expect printed([
    "ALPHA:1 MILL +FIRE +GAS",
    "BRAVO:1 MILL -FIRE SEEN ALPHA:1",
    "CHARLIE:2 BARN +WIRES SEEN ALPHA:1 ECHO:1",
  ])
    == [
      "BARN hazard WIRES (CHARLIE:2): not acknowledged by ALPHA, BRAVO, ECHO",
      "MILL hazard GAS (ALPHA:1): not acknowledged by ECHO",
      "for ALPHA, resend CHARLIE:1-2 ECHO:1",
      "for BRAVO, resend CHARLIE:1-2 ECHO:1",
      "for ECHO, resend ALPHA:1 CHARLIE:1-2",
    ]
}

test "a hazard that's found again is listed under its new message alone" {
  expect printed(["A:1 X +GAS", "A:2 X +GAS", "A:4 X -GAS", "ACK B SEEN A:1"], ["C"])
    == ["X hazard GAS (A:2): not acknowledged by B, C", "for B, resend A:2", "for C, resend A:1-2"]
}

test "a shared call sign has acknowledged nothing, and nobody has acknowledged its messages" {
  expect printed([
    "ALPHA:1 MILL A=OPEN",
    "ALPHA:1 MILL +GAS",
    "BRAVO:1 BARN +FIRE",
    "ACK ALPHA SEEN ALPHA:1 BRAVO:1",
    "ACK BRAVO SEEN ALPHA:1 BRAVO:1",
  ])
    == [
      "BARN hazard FIRE (BRAVO:1): not acknowledged by ALPHA",
      "MILL hazard GAS (ALPHA:1): not acknowledged by ALPHA, BRAVO",
      "for ALPHA, resend ALPHA:1 BRAVO:1",
      "for BRAVO, resend ALPHA:1",
    ]
}

test "messages with one number share a line, and only those with a hazard bring their context" {
  expect printed(["HQ:1 X +GAS SEEN A:1", "HQ:1 X +GAS SEEN B:2", "HQ:1 X A=OPEN SEEN A:9 B:9"])
    == [
      "X hazard GAS (HQ:1): not acknowledged by A, B",
      "for A, resend B:1-2 HQ:1",
      "for B, resend A:1 HQ:1",
    ]
}

test "hazards are sorted by site, name, sender and number" {
  lines =
    printed(["A:11 X-1 +FIRE", "A-1:1 X +GAS", "A:10 X +GAS", "A:9 X +GAS +GAS-2", "B:1 X +FIRE"])
  expect lines[..6].map(line => Text(line.cut(')').0)) == [
    "X hazard FIRE (B:1",
    "X hazard GAS (A:9",
    "X hazard GAS (A:10",
    "X hazard GAS (A-1:1",
    "X hazard GAS-2 (A:9",
    "X-1 hazard FIRE (A:11",
  ]
}

test "huge counters make short lines" {
  top = Int.max_value()
  expect printed(["A:{top} X +GAS SEEN B:{top} HQ:{top}", "ACK B SEEN A:{top - 1}"])
    == ["X hazard GAS (A:{top}): not acknowledged by B", "for B, resend A:{top} HQ:1-{top}"]
}
