import ./samples { garblings, line, sample }

test "a log with a wrong byte is refused, or still has all its messages" {
  (first, last) = ("A:1 MILL +GAS", "A:2 MILL -GAS")
  for garbled in garblings("\n{line(first)}\n# shift 2\n{line(last)}\n") {
    station = parse(concat(["{heading}A", garbled])) catch _ { continue }
    expect station.inbox.messages() == [sample(first), sample(last)]
  }
}
