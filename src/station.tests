import ./samples { inbox_of, sample }

// Returns what team A sends about site X, after these messages, when it finds these fields.
fn sent(bodies: [Text], fields: Str) -> Message? {
  Station { call_sign: "A", inbox: inbox_of(bodies) }.compose("X", sample("A:1 X {fields}").changes)
}

expect sent([], "A=OPEN -GAS") == sample("A:1 X A=OPEN -GAS")

test "the counters cover what's decoded, and not what's held" {
  bodies: List<Text> = ["A:1 Y +GAS", "C:1 Y +GAS", "B:1 Y +GAS", "B:2 Y -GAS", "B:4 X +GAS"]
  expect sent(bodies, "A=OPEN") == sample("A:2 X A=OPEN SEEN B:2 C:1")
}

test "open access, search and all-clears are sent only if they've changed" {
  expect sent(["B:1 X A=OPEN +GAS"], "A=OPEN -GAS") == sample("A:1 X -GAS SEEN B:1")
  expect sent(["B:1 X A=OPEN -GAS S=PENDING"], "A=OPEN -GAS S=PENDING") is none
}

test "a hazard is sent again, whoever reported it" {
  expect sent(["B:1 X A=OPEN +GAS"], "A=OPEN +GAS") == sample("A:1 X +GAS SEEN B:1")
  expect sent(["A:1 X +FIRE +GAS"], "+FIRE +GAS") == sample("A:2 X +FIRE +GAS")
}

test "blocked or limited access is sent again, whoever reported it" {
  access = each("A=BLOCKED", "A=LIMITED")
  expect sent(["B:1 X {access} -GAS"], "{access} -GAS") == sample("A:1 X {access} SEEN B:1")
  expect sent(["A:1 X {access}"], access) == sample("A:2 X {access}")
}

test "taking one side of a dispute is a change" {
  expect sent(["B:1 X A=OPEN", "C:1 X A=BLOCKED"], "A=OPEN") == sample("A:1 X A=OPEN SEEN B:1 C:1")
}

test "a hazard is sent again if a held message is about to clear it" {
  expect sent(["B:1 X +GAS", "B:3 X -GAS"], "+GAS") == sample("A:1 X +GAS SEEN B:1")
}

test "an all-clear is sent again if a held message differs" {
  expect sent(["B:1 X -GAS", "B:3 X +GAS"], "-GAS") == sample("A:1 X -GAS SEEN B:1")
}

test "a held message about another site or field, or that agrees, doesn't make a value news" {
  held = each("B:3 Y +GAS", "B:3 X +FIRE A=OPEN", "B:3 X -GAS")
  expect sent(["B:1 X -GAS", held], "-GAS") is none
}

test "a value that only a held message gives is still news" {
  field = each("+GAS", "-GAS")
  expect sent(["B:2 X {field}"], field) == sample("A:1 X {field}")
}

test "another team's shared call sign or missing messages don't stop a write" {
  bodies: List<Text> = ["A:1 Y +GAS", "B:1 Y +GAS", "B:1 Z +GAS", "C:2 Y -GAS SEEN A:1"]
  expect sent(bodies, "A=OPEN") == sample("A:2 X A=OPEN SEEN B:1")
}

test "a station can't write while one of its own messages is held" {
  expect sent(["A:1 Y +GAS SEEN B:1"], "A=OPEN") fails :own_messages_missing
}

test "a station that lacks its own messages doesn't reuse their numbers" {
  expect sent(["A:2 Y +GAS"], "A=OPEN") fails :own_messages_missing
  expect sent(["B:1 Y +GAS SEEN A:1"], "A=OPEN") fails :own_messages_missing
  expect sent(["B:1 Y +GAS SEEN A:1", "A:1 Y -GAS"], "A=OPEN") == sample("A:2 X A=OPEN SEEN B:1")
}

expect sent(["A:1 Y +GAS", "A:1 Z +GAS"], "A=OPEN") fails :call_sign_shared

test "an ack stops a write only while it counts one of the station's own that's missing" {
  ack = "ACK {each("A", "B")} SEEN A:1 B:5"
  expect sent([ack], "A=OPEN") fails :own_messages_missing
  expect sent([ack, "A:1 Y +GAS"], "A=OPEN") == sample("A:2 X A=OPEN")
}
