#!/usr/bin/env python3
# Runs the example in README.md, and checks that its last two commands print what's shown there.
import pathlib
import re
import subprocess

readme = (pathlib.Path(__file__).parent.parent / "README.md").read_text()
commands, deadlines, summary = re.findall(r"^```\w+\n(.*?)^```", readme, re.M | re.S)[:3]
script = 'set -e\nconsult() { "$PROGRAM" "$@"; }\n' + commands
printed = subprocess.run(["sh", "-c", script], check=True, stdout=subprocess.PIPE, text=True).stdout
assert printed.endswith(deadlines + summary), printed
