#!/usr/bin/env python3
"""Tries to overwrite a command's files under other names, on the real file system."""
import os
import subprocess
from pathlib import Path

PATTERN = "P1 8 2 01000001 01000010"
SHRINK = "shrink in.pbm --protect mask.pbm --max-run 4"


def expect_refusal(arguments, stdout=None):
    command = [os.environ["PROGRAM"], *arguments.split()]
    ran = subprocess.run(command, stdout=stdout, stderr=subprocess.PIPE, text=True)
    assert ran.returncode == 2 and "would overwrite" in ran.stderr, (arguments, ran)
    assert Path("in.pbm").read_text() == Path("mask.pbm").read_text() == PATTERN


Path("in.pbm").write_text(PATTERN)
Path("mask.pbm").write_text(PATTERN)
os.symlink(".", "here")
for name in ["in.pbm", "mask.pbm"]:
    os.symlink(name, f"soft-{name}")
    os.link(name, f"hard-{name}")
    for alias in [f"soft-{name}", f"hard-{name}", f"here/{name}"]:
        expect_refusal(f"pack {name} -o {alias}")
        expect_refusal(f"unpack {alias} -o {name}")
        expect_refusal(f"{SHRINK} -o {alias} --preview new")
        expect_refusal(f"{SHRINK} -o new --preview {alias}")

with open("in.pbm", "a") as appended:
    expect_refusal("pack in.pbm -o /dev/stdout", appended)
assert not os.path.exists("new")

# One output is a link to the other, which doesn't exist yet.
os.symlink("new", "link")
for outputs in ["-o new --preview link", "-o link --preview new"]:
    expect_refusal(f"{SHRINK} {outputs}")
    assert not os.path.exists("new")
