#!/usr/bin/env python3
"""Pipes 100,000 shuffled messages into the built program, and checks every value on its board."""
import os
import random
import subprocess

from wire import line

TEAMS = [f"T{n}" for n in range(12)]
rng = random.Random(1)


def run(*arguments, text=None):
    command = [os.environ["PROGRAM"], *arguments]
    return subprocess.run(command, input=text, stdout=subprocess.PIPE, text=True, check=True).stdout


def exercise(size):
    """Returns the messages, and the (site, value, id) of each report that should stand."""
    heard = {team: dict.fromkeys(TEAMS, 0) for team in TEAMS}
    lines, standing = [], {}
    for _ in range(size):
        team, other = rng.sample(TEAMS, 2)
        counts = heard[team] = {t: max(heard[team][t], heard[other][t]) for t in TEAMS}
        site, value = f"S{rng.randrange(2000)}", rng.choice(["open", "blocked"])
        unseen = [(t, n, v) for t, n, v in standing.get(site, []) if n > counts[t]]
        counts[team] += 1
        standing[site] = unseen + [(team, counts[team], value)]
        seen = "".join(f" {t}:{n}" for t, n in counts.items() if n and t != team)
        body = f"{team}:{counts[team]} {site} A={value.upper()}{seen and ' SEEN'}{seen}"
        lines.append(line(body))
    return lines, {(s, v, f"{t}:{n}") for s, reports in standing.items() for t, n, v in reports}


def cells(sites):
    return [row.replace(",", "").replace("DISPUTED", "").split() for row in sites.splitlines()[1:]]


lines, expected = exercise(100_000)
first, rest = lines[0], lines[1:]
rng.shuffle(rest)

# Nearly everything depends on the first message, so nearly everything is held until it comes.
run("init", "hq.log", "hq")
assert run("receive", "hq.log", text="".join(rest)).endswith(f"\nNEED {first.split()[0]}\n")
run("receive", "hq.log", text=first)

sites, _, held, request = run("board", "hq.log").split("\n\n")
rows = cells(sites)
assert {(row[0], row[2], source) for row in rows for source in row[3:]} == expected
assert (held, request) == ("HELD\n  none", "REQUEST\n  none\n")

# Over a thousand other sites have names that begin with this one's.
sites, _, held, request = run("board", "hq.log", "s1").split("\n\n")
assert cells(sites) == [row for row in rows if row[0] == "S1"]
assert (held, request) == ("HELD\n  none", "REQUEST\n  none\n")
