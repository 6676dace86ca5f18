#!/usr/bin/env python3
"""Restores and publishes while batches of queries run without a pause."""
import os
import shutil
import subprocess
import time

PROGRAM = os.environ["PROGRAM"]
LIMIT_SECONDS = 5
QUERY = "match from 10.0.0.1 to 10.0.0.2 port 22"


def run(statements, timeout=120):
    done = subprocess.run(
        [PROGRAM, "fw"], input=statements, capture_output=True, text=True, timeout=timeout
    )
    assert done.returncode == 0 and done.stderr == "", done
    return done.stdout


def leave_killed_publication():
    """Putting the head back leaves what a kill just before its replacement does."""
    shutil.copy("fw/head", "old-head")
    run("insert allow\n" * 100_000 + "publish")
    shutil.copy("old-head", "fw/head")


def expect_prompt(statements, batch_count):
    feeders, batches = [], []
    try:
        for number in range(batch_count):
            feeders.append(subprocess.Popen(["timeout", "120", "yes", QUERY], stdout=subprocess.PIPE))
            with open(f"answers-{number}", "w") as answers:
                batch = subprocess.Popen([PROGRAM, "fw"], stdin=feeders[-1].stdout, stdout=answers)
            batches.append(batch)
            feeders[-1].stdout.close()
        while not all(os.path.getsize(f"answers-{number}") for number in range(batch_count)):
            assert all(batch.poll() is None for batch in batches)
            time.sleep(0.01)

        assert run(statements, LIMIT_SECONDS).startswith("published")
        assert all(batch.poll() is None for batch in batches)
    finally:
        for batch in batches:
            batch.kill()
        for process in batches + feeders:
            process.wait()


subprocess.run([PROGRAM, "fw", "init"], check=True)
run("".join(f"insert block port {port}\n" for port in range(200)) + "publish")
for batch_count, is_after_kill in ((32, False), (4, True), (32, True)):
    for statements in ("insert allow first; publish", "restore v1"):
        if is_after_kill:
            leave_killed_publication()
        expect_prompt(statements, batch_count)
assert run("compare v1 latest") == "v1 to v7: 0 differences\n"
