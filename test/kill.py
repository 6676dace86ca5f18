#!/usr/bin/env python3
"""Kills real writers at random moments, while each publication is writing a baseline."""
import os
import random
import subprocess
import time

PROGRAM = os.environ["PROGRAM"]
PUBLICATIONS = 400  # This bounds each writer, which is killed long before it's done.


def run(*words):
    done = subprocess.run([PROGRAM, "fw", *words], capture_output=True, text=True, timeout=120)
    assert done.returncode == 0 and done.stderr == "", done
    return done.stdout


def start_writer(user, round_number):
    with open(f"input-{user}", "w") as file:
        for port in range(PUBLICATIONS):
            rule = f"from 10.0.{round_number}.{user} port {port}"
            file.write(f"insert allow {rule} first; insert block {rule} last; publish\n")
    with open(f"input-{user}") as file:
        command = [PROGRAM, "fw", "--baseline-every", "1"]
        return subprocess.Popen(command, stdin=file, stdout=subprocess.PIPE, text=True)


run("init")
acknowledged = {}
for round_number in range(25):
    writers = [start_writer(user, round_number) for user in range(3)]
    receipts = [writers[0].stdout.readline(), "", ""]
    time.sleep(random.uniform(0, 0.02))
    for writer in writers:
        writer.kill()
    for user, writer in enumerate(writers):
        for port, receipt in enumerate((receipts[user] + writer.stdout.read()).splitlines()):
            version = int(receipt.removeprefix("published v").split(",")[0])
            assert version not in acknowledged, receipt
            acknowledged[version] = f"from 10.0.{round_number}.{user} to any port {port}"
        writer.wait()

    # One that saves no baseline still has to remove those that the killed writers left.
    run("insert allow from 10.1.0.0 first; insert block from 10.1.0.0 last; publish")

assert len(acknowledged) >= 25
listed = int(run("verify").split()[-2].replace(",", ""))
names = set(os.listdir("fw")) - {"head", "log"}
assert len(names) == listed and all(name.startswith("baseline-") for name in names), names
listing = run("list")
assert listing == run("--from-beginning", "list")

# Each version put one rule at each end, so the list is a mirror image around its middle.
rules = [line.split(" ", 2)[2] for line in listing.splitlines()[1:]]
latest = len(run("versions").splitlines())
assert len(rules) == 2 * latest
for version in range(1, latest + 1):
    allowed, blocked = rules[latest - version], rules[latest + version - 1]
    assert allowed.replace("allow", "block") == blocked, version
for version, rule in acknowledged.items():
    assert rules[latest - version] == f"allow {rule}", version
