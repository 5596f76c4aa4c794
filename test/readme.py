#!/usr/bin/env python3
"""Runs README.md's examples with the built program, and compares what it shows of their output."""
import os
import re
import subprocess
from pathlib import Path

project = Path(__file__).resolve().parent.parent
os.symlink(project / "examples", "examples")

readme = (project / "README.md").read_text()
report, compared = "", 0
for arguments, block in re.findall(r"^    tmp/main (.*?)$|^```text\n(.*?)^```", readme, re.M | re.S):
    if arguments:
        report = subprocess.check_output([os.environ["PROGRAM"], *arguments.split()], text=True)
    elif block.startswith("year,"):
        Path("plan.csv").write_text(block)
    else:
        assert (report + "\n").startswith(block + "\n"), f"README.md shows\n{block}\nnot\n{report}"
        compared += 1

assert compared > 0, "no example was found"
