#!/usr/bin/env python3
"""Checks that the board grows in step with the messages, in each way that they can crowd a field."""
import os
import subprocess

from wire import line

CROWDS = {
    "held": lambda n: f"A:{n + 2} MILL +GAS",
    "held, with gaps": lambda n: f"A:{2 * n + 2} MILL +GAS",
    "held, from many teams": lambda n: f"T{n}:2 MILL +GAS",
    "agreeing": lambda n: f"T{n}:1 MILL +GAS",
    "disputed": lambda n: f"T{n}:1 MILL {'+-'[n % 2]}GAS",
    "shared call sign": lambda n: f"A:{n // 2 + 1} MILL {'+-'[n % 2]}GAS",
}


def board_size(crowd, count):
    """For each report in the crowd, another site has a row with a mark."""
    with open("hq.log", "w") as log:
        log.write("# sitrep log of HQ\n")
        for n in range(count):
            for body in (crowd(n), f"B:{n + 2} S{n} +FIRE"):
                log.write(line(body))
    return len(subprocess.check_output([os.environ["PROGRAM"], "board", "hq.log"]))


# Four times the messages make a little over four times the board, since their numbers are longer.
growth = {name: board_size(crowd, 4000) / board_size(crowd, 1000) for name, crowd in CROWDS.items()}
assert max(growth.values()) < 4.5, growth
