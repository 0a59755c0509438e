#!/usr/bin/env python3
"""Checks that the example in README.md prints what it's shown to."""
import pathlib
import re
import subprocess
import sys

from harness import PORT, run

README = (pathlib.Path(__file__).resolve().parent.parent / "README.md").read_text()


def block(language):
    return re.search(f"```{language}\n(.*?)```", README, re.DOTALL).group(1)


def the_example_runs_as_shown(server):
    server.start(TOKENS=re.search(r"TOKENS=(\S+)", README).group(1))
    example = block("python").replace("7400", str(PORT))
    printed = subprocess.check_output([sys.executable, "-c", example], text=True, timeout=60)
    assert re.fullmatch(re.escape(block("text")).replace("…", r"\S+"), printed), printed


run([the_example_runs_as_shown])
