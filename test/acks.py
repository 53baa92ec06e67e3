#!/usr/bin/env python3
"""Checks acks and `unheard` on a large log, and that neither stations nor counters slow them."""
import os
import subprocess

from wire import line

HAZARDS = 100_000
HUGE = 2**63 - 1
STATIONS = sorted(f"T{n}" for n in range(50_000))


def run(command, *arguments, bodies=()):
    """Returns the command's lines, and the processor time that it took."""
    start = os.times().children_user
    output = subprocess.check_output(
        [os.environ["PROGRAM"], command, "hq.log", *arguments],
        input="".join(map(line, bodies)),
        text=True,
    )
    return output.splitlines(), os.times().children_user - start


def check(command, expected, bodies=()):
    lines, seconds = run(command, bodies=bodies)
    assert lines == expected, command
    assert seconds < limit, f"{command} took {seconds:.1f} s, against a limit of {limit:.1f} s"


run("init", "hq")
_, plain_seconds = run("receive", bodies=[f"A:{n} S{n} +GAS" for n in range(1, HAZARDS + 1)])
limit = 10 * plain_seconds

# Half of the stations lack only the last hazard, and the others count far more than were sent.
counts = {station: HUGE if at % 2 else HAZARDS - 1 for at, station in enumerate(STATIONS)}
need = [f"NEED A:{HAZARDS + 1}-{HUGE}"]
check(
    "receive",
    [f"{station} acknowledges A:{count}" for station, count in counts.items()] + need,
    [f"ACK {station} SEEN A:{count}" for station, count in counts.items()],
)
check("request", need)
check("ack", [line(f"ACK HQ SEEN A:{HAZARDS}").strip()])
check(
    "unheard",
    [f"S{HAZARDS} hazard GAS (A:{HAZARDS}): not acknowledged by {', '.join(STATIONS[::2])}"]
    + [f"for {station}, resend A:{HAZARDS}" for station in STATIONS[::2]],
)
