import ./samples { inbox_of, traffic_of }

expect overview(Inbox())
  == "SITES\n  none\n\nDISAGREEMENTS\n  none\n\nHELD\n  none\n\nREQUEST\n  none\n"

test "the board has sites, disagreements, held messages and a request" {
  inbox = inbox_of([
    "A:1 SCHOOL A=OPEN -GAS S=UNDERWAY",
    "B:1 SCHOOL A=BLOCKED SEEN A:1",
    "C:1 SCHOOL A=LIMITED S=UNDERWAY",
    "C:3 SCHOOL +GAS S=SUSPENDED SEEN A:1 B:2",
    "D:2 MILL +FIRE",
  ])
  expect overview(inbox) == """
    SITES
      MILL    hazard FIRE  present   D:2       AWAITING CONTEXT
      SCHOOL  access       blocked   B:1       DISPUTED
      SCHOOL  access       limited   C:1       DISPUTED
      SCHOOL  hazard GAS   cleared   A:1
      SCHOOL  hazard GAS   present   C:3       AWAITING CONTEXT
      SCHOOL  search       underway  A:1, C:1

    DISAGREEMENTS
      SCHOOL access: blocked (B:1) or limited (C:1)

    HELD
      C:3 SCHOOL waits for B:2, C:2
      D:2 MILL waits for D:1

    REQUEST
      NEED B:2 C:2 D:1

    """
}

test "a long list of messages doesn't push another row's mark off the screen" {
  var bodies: List<Text> = ["BRAVO:1 BARN A=OPEN", "CHARLIE:1 BARN A=BLOCKED"]
  for number in 2..=13 { bodies.push("ALPHA:{number} MILL +GAS") }
  expect overview(inbox_of(bodies)) == """
    SITES
      BARN  access      blocked  CHARLIE:1  DISPUTED
      BARN  access      open     BRAVO:1    DISPUTED
      MILL  hazard GAS  present  ALPHA:2, ALPHA:3, ALPHA:4, ALPHA:5, ALPHA:6, ALPHA:7, ALPHA:8, ALPHA:9, ALPHA:10, ALPHA:11, ALPHA:12, ALPHA:13  AWAITING CONTEXT

    DISAGREEMENTS
      BARN access: blocked (CHARLIE:1) or open (BRAVO:1)

    HELD
      ALPHA:2 MILL waits for ALPHA:1
      ALPHA:3 MILL waits for ALPHA:2
      ALPHA:4 MILL waits for ALPHA:3
      ALPHA:5 MILL waits for ALPHA:4
      ALPHA:6 MILL waits for ALPHA:5
      ALPHA:7 MILL waits for ALPHA:6
      ALPHA:8 MILL waits for ALPHA:7
      ALPHA:9 MILL waits for ALPHA:8
      ALPHA:10 MILL waits for ALPHA:9
      ALPHA:11 MILL waits for ALPHA:10
      ALPHA:12 MILL waits for ALPHA:11
      ALPHA:13 MILL waits for ALPHA:12

    REQUEST
      NEED ALPHA:1

    """
}

test "a list of 30 characters widens its column, and one of 31 doesn't" {
  var bodies: List<Text> = ["BRAVO:1 BARN A=OPEN", "CHARLIE:1 BARN A=BLOCKED"]
  for team in ["FOXTROT", "JULIET", "WHISKEY"] { bodies.push("{team}:1 MILL +GAS") }
  for number in 2..=4 { bodies.push("UNIFORM:{number} YARD +GAS") }
  expect overview(inbox_of(bodies)) == """
    SITES
      BARN  access      blocked  CHARLIE:1                       DISPUTED
      BARN  access      open     BRAVO:1                         DISPUTED
      MILL  hazard GAS  present  FOXTROT:1, JULIET:1, WHISKEY:1
      YARD  hazard GAS  present  UNIFORM:2, UNIFORM:3, UNIFORM:4  AWAITING CONTEXT

    DISAGREEMENTS
      BARN access: blocked (CHARLIE:1) or open (BRAVO:1)

    HELD
      UNIFORM:2 YARD waits for UNIFORM:1
      UNIFORM:3 YARD waits for UNIFORM:2
      UNIFORM:4 YARD waits for UNIFORM:3

    REQUEST
      NEED UNIFORM:1

    """
}

test "the board warns of a shared call sign" {
  expect overview(inbox_of(["A:1 X +GAS", "A:1 Y +GAS"])).ends_with(
    "WARNINGS\n  Two logs may share the call sign A, so none of its reports is replaced. "
      + "Different messages are numbered A:1.\n"
  )
}

test "a site's board takes its context from every site, and has the whole request" {
  inbox = inbox_of([
    "A:1 BARN A=OPEN",
    "A:2 MILL A=OPEN",
    "B:2 BARN +FIRE",
    "C:1 MILL +GAS SEEN B:2",
    "D:2 YARD +FLOOD",
    "ACK E SEEN E:1",
  ])
  expect site_overview(inbox, "MILL") == """
    SITES
      MILL  access      open     A:2
      MILL  hazard GAS  present  C:1  AWAITING CONTEXT

    DISAGREEMENTS
      none

    HELD
      C:1 MILL waits for B:2

    REQUEST
      NEED B:1 D:1 E:1

    """
}

test "a site has a board if its only message is held, even with no hazard" {
  expect site_overview(inbox_of(["A:2 MILL A=BLOCKED"]), "MILL") == """
    SITES
      none

    DISAGREEMENTS
      none

    HELD
      A:2 MILL waits for A:1

    REQUEST
      NEED A:1

    """
}

test "the news has the verdicts, then what has just been held, and then the request" {
  var inbox = inbox_of(["A:1 X A=OPEN", "B:1 X A=OPEN", "C:1 X A=LIMITED", "E:2 X +SMOKE"])
  receipt = inbox.receive(traffic_of(["E:3 Y +FIRE -FLOOD +GAS", "D:1 X A=BLOCKED S=PENDING"]))
  expect news(inbox, receipt) == [
    "D:1 X access blocked: DISAGREES with limited (C:1) and open (A:1, B:1)",
    "D:1 X search pending: new",
    "E:3 Y held: waits for E:2",
    "E:3 Y hazard FIRE present: AWAITING CONTEXT",
    "E:3 Y hazard GAS present: AWAITING CONTEXT",
    "NEED E:1",
  ]
}
