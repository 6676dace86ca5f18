#!/usr/bin/env python3
"""Runs every query and a restore on 20,000 rules and 20,000 later changes, with usual baselines."""
import os
import random
import subprocess

RULES, PUBLICATIONS, CHANGES = 20_000, 100, 200


def run(*words, statements=None):
    command = [os.environ["PROGRAM"], "fw", *words]
    done = subprocess.run(command, input=statements, capture_output=True, text=True, timeout=300)
    assert done.returncode == 0 and done.stderr == "", done.stderr
    return done.stdout


def rule_text(rule):
    return f"allow from 10.0.{rule >> 8}.{rule & 255} to any port {ports[rule]}"


choices = random.Random(1)
order = list(range(1, RULES + 1))
ports = {rule: 1 for rule in order}
statements = [f"insert {rule_text(rule)}" for rule in order] + ["publish"]
expected = {}
for version in range(2, PUBLICATIONS + 2):
    for _ in range(CHANGES):
        index, kind = choices.randrange(len(order)), choices.random()
        if kind < 0.1:
            statements.append(f"delete r{order.pop(index)}")
        elif kind < 0.5:
            ports[order[index]] = choices.randrange(65536)
            statements.append(f"edit r{order[index]} port {ports[order[index]]}")
        else:
            rule, target = order.pop(index), choices.randrange(len(order))
            statements.append(f"move r{rule} before r{order[target]}")
            order.insert(target, rule)
    statements.append("publish")
    if version in (2, 10, 11, 12, 57, PUBLICATIONS + 1):
        expected[version] = [f"{at + 1} r{rule} {rule_text(rule)}" for at, rule in enumerate(order)]

run("init")
run(statements="\n".join(statements))
assert run("verify") == "verified the log up to v101, and 11 baselines\n"
times = [line.split()[1] for line in run("versions").splitlines()]
for version, rows in expected.items():
    for when in (f"v{version}", times[version - 1]):
        assert run("list at", when).splitlines()[1:] == rows, when
        assert run("--from-beginning", "list at", when).splitlines()[1:] == rows, when

last = order[-1]
packet = f"from 10.0.{last >> 8}.{last & 255} to 192.0.2.1 port {ports[last]}"
assert run("match", packet).splitlines()[1] == expected[PUBLICATIONS + 1][-1]
assert run("compare v1 latest").count("\ndeleted ") == RULES - len(order)
audit = "audit v57 latest where from 10.0.0.0/20 port 2-9999"
spans = (audit, "changes v57 latest")
for query in ("compare v57 v2", f"trace r{last}", "list at v57 where port 2-999", *spans):
    assert run(query) == run("--from-beginning", query), query

# Putting v2 back undoes nearly all of the later changes. Its deleted rules return under new ids.
latest = PUBLICATIONS + 1
standing = {f"r{rule}" for rule in order}
new_ids = {}
for row in expected[2]:
    if (old_id := row.split()[1]) not in standing:
        new_ids[old_id] = f"r{RULES + 1 + len(new_ids)}"


def renamed(line):
    return " ".join(new_ids.get(word, word) for word in line.split())


differences = run("compare latest v2").splitlines()[1:]
receipt = f"published v{latest + 1}, inserting r{RULES + 1} to r{RULES + len(new_ids)}\n"
assert run("restore v2") == receipt
assert run("versions").endswith(f" {len(differences):,} changes\n")
changes = run(f"changes v{latest} latest brief").splitlines()[1:]
assert sorted(changes) == sorted(f"v{latest + 1} {renamed(line)}" for line in differences)
for options in ([], ["--from-beginning"]):
    assert run(*options, "list").splitlines()[1:] == [renamed(row) for row in expected[2]]
assert run("restore v0; list") == f"published v{latest + 2}\nv{latest + 2}: 0 rules\n"
assert run(f"list at v{latest}").splitlines()[1:] == expected[latest]
