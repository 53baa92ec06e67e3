import ./samples { inbox_of }

fn summary(reports: [Report]) -> Text {
  reports.map(report => "{report.source} {report.change.value()}").sorted().join(", ")
}

fn reports(bodies: [Text], field: Field = :access) -> List<Report> {
  Board.of(inbox_of(bodies)).reports_on(Topic { site: "X", field })
}

test "a value replaces one that its sender had seen" {
  expect summary(reports(["B:1 X A=BLOCKED SEEN A:1", "A:1 X A=OPEN"])) == "B:1 blocked"
  expect summary(reports(["A:1 X A=OPEN", "A:2 X A=LIMITED"])) == "A:2 limited"
}

test "a value stands beside one that its sender hadn't seen" {
  both = reports(["A:1 Y A=OPEN", "A:2 X A=OPEN", "B:1 X A=BLOCKED SEEN A:1"])
  expect summary(both) == "A:2 open, B:1 blocked" and is_disputed(both)
}

test "teams that agree aren't in dispute, and each has to be corrected" {
  expect not is_disputed(reports(["A:1 X A=OPEN", "B:1 X A=OPEN"]))
  expect summary(reports(["A:1 X A=OPEN", "B:1 X A=OPEN", "A:2 X A=BLOCKED"]))
    == "A:2 blocked, B:1 open"
}

test "someone who has seen both sides settles a dispute" {
  expect summary(reports(["A:1 X A=OPEN", "B:1 X A=BLOCKED", "HQ:1 X A=OPEN SEEN A:1 B:1"]))
    == "HQ:1 open"
}

test "other fields, hazards and sites are left alone" {
  bodies: List<Text> = ["A:1 X +GAS A=OPEN", "A:2 X +FIRE S=COMPLETE", "A:3 Y -GAS A=BLOCKED"]
  expect summary(reports(bodies)) == "A:1 open"
  expect summary(reports(bodies, :hazard("GAS"))) == "A:1 present"
}

test "a held message shows its hazards, and clears none" {
  bodies: List<Text> = ["A:1 X +GAS", "A:3 X -GAS +FIRE A=OPEN"]
  expect summary(reports(bodies, :hazard("GAS"))) == "A:1 present"
  expect hazards_in(inbox_of(bodies).held).map(report => report.change)
    == [:hazard("FIRE", :present)]
}

test "nothing from a shared call sign is replaced, whichever message came first" {
  for rest in [["A:1 X A=OPEN", "A:1 X A=BLOCKED"], ["A:1 X A=BLOCKED", "A:1 X A=OPEN"]] {
    expect summary(reports(["B:1 X A=LIMITED SEEN A:1", rest[0], rest[1]]))
      == "A:1 blocked, A:1 open, B:1 limited"
  }
}

test "a shared call sign can still correct another team" {
  expect summary(reports(["B:1 X A=OPEN", "A:1 X A=BLOCKED SEEN B:1", "A:1 Y A=OPEN"]))
    == "A:1 blocked"
}
