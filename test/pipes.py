#!/usr/bin/env python3
"""Gives each of a command's files as a pipe, as a shell's <(...) and >(...) do."""
import subprocess
from pathlib import Path

from check import read, run

Path("in.pbm").write_text("P1 8 2 01000001 01000010")
run("pack in.pbm -o in.dbp")

piped = ["bash", "-c", '"$PROGRAM" pack <(cat in.pbm) -o out']
subprocess.run(piped, check=True)
assert read("out") == read("in.dbp")
