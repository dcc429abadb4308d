#!/usr/bin/env python3
"""Runs the first example in README.md, which has to print what's shown there."""
import pathlib
import re
import subprocess
import time

readme = (pathlib.Path(__file__).resolve().parent.parent / "README.md").read_text()
commands, shown = re.findall(r"^```\w+\n(.*?)^```$", readme, re.DOTALL | re.MULTILINE)[:2]

# Midnight mustn't come during the example.
if time.time() % 86400 > 86400 - 30:
    time.sleep(31)
today = time.strftime("%Y-%m-%d", time.gmtime())
result = subprocess.run(["sh", "-ec", 'catchup() { "$PROGRAM" "$@"; }\n' + commands],
                        stdout=subprocess.PIPE, stderr=subprocess.STDOUT, text=True, timeout=30)
assert (result.returncode, result.stdout) == (0, re.sub(r"\d{4}-\d\d-\d\d", today, shown)), result
