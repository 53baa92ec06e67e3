#!/usr/bin/env python3
"""Checks that no pattern of counters makes a log far slower than a plain one of the same size."""
import os
import random
import subprocess

from wire import line

SIZE = 60_000


def seconds_to_decode(messages):
    """Returns the processor time that `receive` and `board` take, given (id, counters) pairs."""
    with open("hq.log", "w") as log, open("radio", "w") as radio:
        log.write("# sitrep log of HQ\n")
        for site, (source, counters) in enumerate(messages):
            body = " ".join([source, f"S{site}", "+GAS"] + (["SEEN", *counters] if counters else []))
            radio.write(line(body))
    start = os.times().children_user
    for arguments in (["receive", "hq.log", "radio"], ["board", "hq.log"]):
        subprocess.run([os.environ["PROGRAM"], *arguments], stdout=subprocess.DEVNULL, check=True)
    return os.times().children_user - start


def turns(teams):
    return [f"T{at % teams}:{at // teams + 1}" for at in range(SIZE)]


def chain(ids):
    """Each message cites only the one before it."""
    return [(source, [ids[at - 1]] if at else []) for at, source in enumerate(ids)]


def patterns():
    for teams in (3, 300, SIZE):
        messages = chain(turns(teams))
        yield f"{teams} teams, backward", messages[::-1]
        yield f"{teams} teams, shuffled", random.Random(1).sample(messages, SIZE)
        yield f"{teams} teams, all held", messages[1:]


limit = 10 * seconds_to_decode([(source, []) for source in turns(3)])
times = {name: round(seconds_to_decode(messages), 2) for name, messages in patterns()}
assert max(times.values()) < limit, f"{times}, against a limit of {limit:.1f} s"
