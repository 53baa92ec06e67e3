import ./samples { sample }

test "an author has seen its earlier messages, and each team's up to the counter" {
  message = sample("B:3 X +GAS SEEN A:2 AB:1")
  id = Id { team: each("A", "AB", "B", "C"), number: each(1..5) }
  expect message.had_seen(id) == ["A:1", "A:2", "AB:1", "B:1", "B:2"].has("{id}")
}

test "access, search and each hazard are different fields" {
  changes: List<Change> = [
    :access(:open),
    :search(:pending),
    :hazard("ACCESS", :present),
    :hazard("SEARCH", :present),
  ]
  expect repeated_field(changes) is none
  expect repeated_field(changes + [:access(:blocked)]) == :access
  expect repeated_field(changes + [:search(:complete)]) == :search
  expect repeated_field(changes + [:hazard("SEARCH", :cleared)]) == :hazard("SEARCH")
}
