#!/usr/bin/env python3
"""Times audit and changes on 5,000 rules and 2,000 small publications, and checks their answers."""
import os
import random
import subprocess
import time

RULES, PUBLICATIONS, SECONDS = 5_000, 2_000, 10
DATABASE = "10.20.0.0/24"


def run(*words, statements=None):
    command = [os.environ["PROGRAM"], *words]
    done = subprocess.run(command, input=statements, capture_output=True, text=True, timeout=300)
    assert done.returncode == 0 and done.stderr == "", done.stderr
    return done.stdout.splitlines()


def make_store(store, rules, change_sets):
    run(store, "init")
    first = "; ".join(f"insert {rule}" for rule in rules)
    run(store, statements="".join(f"{changes}; publish\n" for changes in [first, *change_sets]))


def timed(store, query):
    start = time.monotonic()
    lines = run(store, query)
    assert time.monotonic() - start < SECONDS, query
    assert run(store, "--from-beginning", query) == lines, query
    return lines


def network(index, length):
    """The network with that index and prefix length, within 10.0.0.0/8."""
    bits = index << (32 - length)
    return f"10.{bits >> 16}.{bits >> 8 & 255}.{bits & 255}/{length}"


# 2,048 blocks hide all the allow rules, but only together. Every hundredth version opens a hole.
choices = random.Random(1)
blocks = [f"block from {network(index, 19)} to any port any" for index in range(2048)]
allows = [f"allow from 10.0.0.0/8 to {DATABASE} port 5432-{6000 + n}" for n in range(RULES - 2048)]
change_sets, holes = [], []
for version in range(2, PUBLICATIONS + 2):
    if version % 100 == 0:
        opened = choices.randrange(1, 2049)
        change_sets.append(f"edit r{opened} port 22")
        holes.append(f"v{version}-v{version} r2049 {allows[0]}")
    elif version % 100 == 1:
        change_sets.append(f"edit r{opened} port any")
    else:
        block, allow = choices.randrange(1, 2049), choices.randrange(2050, RULES + 1)
        change_sets.append(f"move r{block} first; edit r{allow} port 5432-{10_000 + version}")

make_store("holes", blocks + allows, change_sets)
found = timed("holes", f"audit v1 latest where allow to {DATABASE} port 5432 brief")
assert found == ["v1 to v2001: 21 stretches", "v1-v2001 no rule matches", *holes]
assert timed("holes", "audit latest latest")[0] == "v2001 to v2001: 2,049 stretches"

found = timed("holes", "changes v0 latest")
assert found[0] == f"v0 to v2001: {RULES + 40 + 2 * 1960:,} differences"
for rule in (f"r{opened}", f"r{block}", f"r{allow}"):
    assert [line for line in found[1:] if line.split()[3] == rule] == run("holes", "trace", rule)

# Rules that each name just one part cut the traffic into billions of cells, and all of them decide.
crossed = [
    (f"block from {network(n, 24)}", f"block to {network(n, 24)}", f"allow port {n}")[n % 3]
    for n in range(RULES)
]
make_store("crossed", crossed, [f"move r{choices.randrange(1, RULES)} first" for _ in change_sets])
assert timed("crossed", "audit latest latest")[0] == "v2001 to v2001: 5,001 stretches"
found = timed("crossed", "audit v1 latest where to 10.0.0.0/8 port 22")
assert found[0] == f"v1 to v2001: {sum('block' in rule for rule in crossed) + 1:,} stretches"
