#!/usr/bin/env python3
"""Runs README.md's examples in order, and expects what they show, apart from their times."""
import pathlib
import re
import subprocess
import textwrap

README = pathlib.Path(__file__).resolve().parent.parent / "README.md"

# A command, with any input up to END, and then the lines that it prints.
EXAMPLE = re.compile(r"(?m)^    \$ (.*<<END\n(?:.*\n)*?    END\n|.*\n)((?:    [^$].*\n)*)")


def without_times(text):
    return re.sub(r"\d{4}-\d\d-\d\dT[\d:.]+Z", "TIME", text)


examples = EXAMPLE.findall(README.read_text())
assert examples
for command, shown in examples:
    script = 'rulehist() { "$PROGRAM" "$@"; }\n' + textwrap.dedent("    " + command)
    done = subprocess.run(["sh", "-c", script], capture_output=True, text=True, timeout=60)
    assert done.returncode == 0 and done.stderr == "", done
    assert without_times(done.stdout) == without_times(textwrap.dedent(shown)), done
