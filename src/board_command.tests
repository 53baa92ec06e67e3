// `board` for one site. The layout's own tests are in display.tests.
import server/scenarios { read_file, run_command, write_file }
import ./samples { lines }
import ./scenes { printed_by, refused, with_logs }

test "a site's board has just the site with that whole name, in any case" with scenarios {
  with_logs(() => {
    write_file(
      "hq",
      """
        # sitrep log of HQ
        ALPHA:1 MILL A=OPEN *993C
        BRAVO:1 MILL A=BLOCKED +GAS *0EAB
        CHARLIE:1 MILL-2 +LIVE-WIRES S=SUSPENDED *DD70
        DELTA:1 MILL-2 S=UNDERWAY *81F6
        """,
    )
    saved = read_file("hq")
    expect printed_by("board hq mill") == """
      SITES
        MILL  access      blocked  BRAVO:1  DISPUTED
        MILL  access      open     ALPHA:1  DISPUTED
        MILL  hazard GAS  present  BRAVO:1

      DISAGREEMENTS
        MILL access: blocked (BRAVO:1) or open (ALPHA:1)

      HELD
        none

      REQUEST
        none

      """
    expect printed_by("board hq Mill-2") == """
      SITES
        MILL-2  hazard LIVE-WIRES  present    CHARLIE:1
        MILL-2  search             suspended  CHARLIE:1  DISPUTED
        MILL-2  search             underway   DELTA:1    DISPUTED

      DISAGREEMENTS
        MILL-2 search: suspended (CHARLIE:1) or underway (DELTA:1)

      HELD
        none

      REQUEST
        none

      """
    expect printed_by("board hq") == """
      SITES
        MILL    access             blocked    BRAVO:1    DISPUTED
        MILL    access             open       ALPHA:1    DISPUTED
        MILL    hazard GAS         present    BRAVO:1
        MILL-2  hazard LIVE-WIRES  present    CHARLIE:1
        MILL-2  search             suspended  CHARLIE:1  DISPUTED
        MILL-2  search             underway   DELTA:1    DISPUTED

      DISAGREEMENTS
        MILL access: blocked (BRAVO:1) or open (ALPHA:1)
        MILL-2 search: suspended (CHARLIE:1) or underway (DELTA:1)

      HELD
        none

      REQUEST
        none

      """
    expect read_file("hq") == saved
  })
}

test "board takes at most one site, which has to be a name" with scenarios {
  with_logs(() => {
    write_file("hq", "# sitrep log of HQ\n{lines(["A:1 MILL +GAS", "B:1 MILL-2 +GAS"])}")
    outcome = run_command("board hq {each("mill mill-2", "mill mill", "'old mill'", "''", "-1")}")
    expect outcome.exit_code == 2 and outcome.stdout == ""
  })
}

test "a site's board shows a correction, and a name that's no site's gets no board" with scenarios {
  with_logs(() => {
    write_file(
      "hq",
      """
        # sitrep log of HQ
        YARD:1 SCHOOL +YARD *6929
        ALPHA:1 BARN +FIRE S=UNDERWAY *38EC
        BRAVO:1 BARN -FIRE SEEN ALPHA:1 *666F
        """,
    )
    expect printed_by("board hq BARN") == """
      SITES
        BARN  hazard FIRE  cleared   BRAVO:1
        BARN  search       underway  ALPHA:1

      DISAGREEMENTS
        none

      HELD
        none

      REQUEST
        none

      """
    expect run_command("board hq yard") == refused(1, "no reports of YARD")
    expect run_command("board hq bar") == refused(1, "no reports of BAR")
    expect run_command("board a barn") == refused(1, "no reports of BARN")
  })
}

test "a site's board warns of a call sign that's shared at another site" with scenarios {
  with_logs(() => {
    write_file(
      "hq",
      """
        # sitrep log of HQ
        ALPHA:1 SCHOOL A=OPEN *0278
        ALPHA:1 SCHOOL A=BLOCKED *7CF0
        BRAVO:1 MILL +GAS *7F7A
        """,
    )
    expect printed_by("board hq mill") == """
      SITES
        MILL  hazard GAS  present  BRAVO:1

      DISAGREEMENTS
        none

      HELD
        none

      REQUEST
        none

      WARNINGS
        Two logs may share the call sign ALPHA, so none of its reports is replaced. Different messages are numbered ALPHA:1.

      """
    expect run_command("board hq barn") == refused(1, "no reports of BARN")
  })
}
