import ./samples { inbox_of }

expect overview(Inbox())
  == "SITES\n  none\n\nDISAGREEMENTS\n  none\n\nHELD\n  none\n\nREQUEST\n  none\n"

test "the board has sites, disagreements, held messages and a request" {
  inbox = inbox_of([
    "A:1 SCHOOL A=OPEN -GAS S=UNDERWAY",
    "B:1 SCHOOL A=BLOCKED SEEN A:1",
    "C:1 SCHOOL A=LIMITED S=UNDERWAY",
    "C:3 SCHOOL +GAS S=SUSPENDED SEEN A:1 B:2",
    "D:2 MILL +FIRE",
  ])
  expect overview(inbox) == """
    SITES
      MILL    hazard FIRE  present   D:2       AWAITING CONTEXT
      SCHOOL  access       blocked   B:1       DISPUTED
      SCHOOL  access       limited   C:1       DISPUTED
      SCHOOL  hazard GAS   cleared   A:1
      SCHOOL  hazard GAS   present   C:3       AWAITING CONTEXT
      SCHOOL  search       underway  A:1, C:1

    DISAGREEMENTS
      SCHOOL access: blocked (B:1) or limited (C:1)

    HELD
      C:3 SCHOOL waits for B:2, C:2
      D:2 MILL waits for D:1

    REQUEST
      NEED B:2 C:2 D:1

    """
}

test "the board warns of a shared call sign" {
  expect overview(inbox_of(["A:1 X +GAS", "A:1 Y +GAS"])).ends_with(
    "WARNINGS\n  Two logs may share the call sign A, so none of its reports is replaced. "
      + "Different messages are numbered A:1.\n"
  )
}
