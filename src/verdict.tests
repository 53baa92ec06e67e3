import ./samples { inbox_of }

fn summary(verdict: Verdict) -> Text {
  verdict.comparisons.map(one => "{one.relation.name} {one.earlier.source}").sorted().join(", ")
}

// Returns how the last report that's decoded compares with earlier ones.
fn last_verdict(bodies: [Text]) -> Text {
  verdicts_since(inbox_of(bodies), 0, summary).lines.last() else panic("nothing was decoded")
}

test "one report can correct, confirm, disagree and agree" {
  expect last_verdict([
    "A:1 X +GAS",
    "B:1 X -GAS",
    "C:1 X +GAS",
    "D:1 X -GAS",
    "E:1 X -GAS SEEN A:1 B:1",
  ]) == "agrees D:1, confirms B:1, corrects A:1, disagrees C:1"
}

test "a report isn't compared with one that's replaced, held or on another topic" {
  expect last_verdict(["A:1 X +GAS", "A:2 X -GAS", "A:3 X +GAS"]) == "corrects A:2"
  expect last_verdict(["A:1 X +FIRE", "A:2 Y -GAS", "B:2 X -GAS", "A:3 X +GAS"]) == ""
}

test "a report from a shared call sign is disputed, and never corrected" {
  expect last_verdict(["A:1 X +GAS", "A:1 Y +GAS", "B:1 X -GAS SEEN A:1"]) == "disagrees A:1"
}
