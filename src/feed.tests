// What becomes of each line that `receive` reads, however the line or the feed ends.
import server/scenarios {
  CommandResult, becomes_true, read_file, run_command, start_command, write_file,
}
import ./samples { garblings, line, lines, sample }
import ./scenes { close_and_expect_success, refused, with_logs }
import ./transcripts

test "whichever byte of a transcript is wrong, its message is read or a line is left out" {
  neighbor = each("", "# shift 1", "NEED B:1")
  for garbled in garblings("{neighbor}\n{line("A:1 MILL +GAS")}\n{neighbor}\n") {
    messages = garbled.split('\n').filter_map(text => parse_radio_line(text)) catch _ { continue }
    expect messages == [:message(sample("A:1 MILL +GAS"))]
  }
}

test "receive reports a garbled line, and keeps the others" with scenarios {
  with_logs(() => {
    input = "# shift 1\n\nA:1 MILL +GAS *0000\n{line("B:1 MILL +FIRE")}"
    expect run_command("receive hq", input) == CommandResult {
      ..refused(
        1,
        "line 3 is left out: its check doesn't match, so it was garbled: A:1 MILL +GAS *0000",
      ),
      stdout: "B:1 MILL hazard FIRE present: new\n",
    }

    expect read_file("hq") == "# sitrep log of HQ\n{lines(["B:1 MILL +FIRE"])}"
  })
}

test "receive shows a message that was garbled into a remark, or ran into one" with scenarios {
  with_logs(() => {
    good = line("A:1 MILL +GAS")
    garbled = each("#{good[1..]}", "# shift 1{good}")
    expect run_command("receive hq", garbled)
      == refused(1, "line 1 is left out: its check doesn't match, so it was garbled: {garbled}")
  })
}

test "a comma after its check doesn't let a remark hide a message" with scenarios {
  with_logs(() => {
    faint = "# heard ALPHA:1 MILL +GAS *FED4, faint"
    expect run_command("receive hq", "{faint}\nBRAVO:1 BARN A=OPEN *8BE6\n") == CommandResult {
      ..refused(1, "line 1 is left out: {wire.Problem.no_check.reason}: {faint}"),
      stdout: "BRAVO:1 BARN access open: new\n",
    }
  })
}

test "a line ends at LF, CR or CR LF, which counts as one ending" with scenarios {
  with_logs(() => {
    (fire, gas) = ("ALPHA:1 MILL +FIRE *2E94", "ALPHA:2 MILL +GAS *862E")
    news = "ALPHA:1 MILL hazard FIRE present: new\nALPHA:2 MILL hazard GAS present: new\n"
    expect run_command("receive hq", "{fire}\r{gas}\rACK BRAVO SEEN ALPHA:3 *D29B\r")
      == CommandResult { stdout: "{news}BRAVO acknowledges ALPHA:3\nNEED ALPHA:3\n" }

    write_file("radio", "# radio check, 5*5\r{fire}\r\n\rsay again\r{gas}\n")
    expect run_command("receive b radio") == CommandResult {
      ..refused(1, "line 4 is left out: {wire.Problem.no_check.reason}: say again"),
      stdout: news,
    }
  })
}

test "a live line that ends with CR alone is shown and saved as it arrives" with scenarios {
  with_logs(() => {
    feed = start_command("receive hq")
    feed.type_text("ALPHA:1 MILL +FIRE *2E94\r")
    expect becomes_true(1s, () => feed.stdout() == "ALPHA:1 MILL hazard FIRE present: new\n")
    feed.type_text("ALPHA:2 MILL +GAS *862E\r")
    expect becomes_true(1s, () => feed.stdout().ends_with("ALPHA:2 MILL hazard GAS present: new\n"))
    expect read_file("hq")
      == "# sitrep log of HQ\nALPHA:1 MILL +FIRE *2E94\nALPHA:2 MILL +GAS *862E\n"
    close_and_expect_success(feed)
  })
}

test "a feed that fails has its last line saved, before the error is reported" with scenarios {
  with_logs(() => {
    heard = "ALPHA:1 MILL +FIRE *2E94\nALPHA:2 MILL +GAS *862E"
    expect run_command("receive hq", heard, program: "bad-link") == CommandResult {
      ..refused(2, "standard input: the system reported an error"),
      stdout: "ALPHA:1 MILL hazard FIRE present: new\nALPHA:2 MILL hazard GAS present: new\n",
    }

    expect read_file("hq") == "# sitrep log of HQ\n{heard}\n"
  })
}

test "a line that a failing feed cuts short is shown as left out" with scenarios {
  with_logs(() => {
    expect run_command("receive hq", "ALPHA:2 MILL +GAS *8", program: "bad-link") == CommandResult {
      exit_code: 2,
      stderr: "sitrep: line 1 is left out: {wire.Problem.wrong_check.reason}: ALPHA:2 MILL +GAS *8\n"
        + "sitrep: standard input: the system reported an error\n",
    }
  })
}

test "receive accounts for every line of a file" (seed: u64) with scenarios {
  with_logs(() => transcripts.check_file(seed))
}

test "receive accounts for every line of a live feed at once, however the feed ends" (
  seed: u64,
  end: transcripts.End,
) with scenarios {
  with_logs(() => transcripts.check_live_feed(seed, end))
}
