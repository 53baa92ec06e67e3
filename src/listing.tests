import ./samples { inbox_of }

fn summary(rows: [Row]) -> List<Text> {
  rows
    .map(row => "{row.side.site} {row.side.change.value()} {row.side.sources.size} {row.mark.name}")
    .sorted()
}

test "reports share a row only if they have the same site, value and mark" {
  inbox =
    inbox_of(["A:1 X +GAS", "B:1 X +GAS", "C:1 X -GAS", "D:2 X +GAS", "E:2 X +GAS", "F:2 Y +GAS"])
  expect summary(all_rows(inbox)) == [
    "X cleared 1 disputed",
    "X present 2 awaiting_context",
    "X present 2 disputed",
    "Y present 1 awaiting_context",
  ]
}

test "a held hazard isn't yet in dispute with an all-clear that stands" {
  rows = all_rows(inbox_of(["A:1 X -GAS", "B:2 X +GAS"]))
  expect summary(rows) == ["X cleared 1 undisputed", "X present 1 awaiting_context"]
  expect disputes(rows).is_empty()
}
