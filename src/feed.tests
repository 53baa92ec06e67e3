import ./samples { garblings, line, sample }

test "whichever byte of a transcript is wrong, its message is read or a line is left out" {
  neighbor = each("", "# shift 1", "NEED B:1")
  for garbled in garblings("{neighbor}\n{line("A:1 MILL +GAS")}\n{neighbor}\n") {
    messages = garbled.split('\n').filter_map(text => parse_radio_line(text)) catch _ { continue }
    expect messages == [:message(sample("A:1 MILL +GAS"))]
  }
}
