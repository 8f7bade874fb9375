#!/usr/bin/env python3
"""Tries to overwrite a command's files under other names, on the real file system."""
import itertools
import os
import subprocess
from pathlib import Path

PATTERN = "P1 8 2 01000001 01000010"
SHRINK = "shrink in.pbm --protect mask.pbm --max-run 4"


def all_files():
    return {path: path.read_bytes() for path in Path().iterdir() if path.is_file()}


def expect_refusal(arguments, stdout=None):
    """A command that's refused has to leave every file as it was, and make none."""
    before = all_files()
    command = [os.environ["PROGRAM"], *arguments.split()]
    ran = subprocess.run(command, stdout=stdout, stderr=subprocess.PIPE, text=True)
    assert ran.returncode == 2 and "would overwrite" in ran.stderr, (arguments, ran)
    assert all_files() == before, arguments


Path("in.pbm").write_text(PATTERN)
Path("mask.pbm").write_text(PATTERN)
os.symlink(".", "here")
for name in ["in.pbm", "mask.pbm"]:
    os.symlink(name, f"soft-{name}")
    os.link(name, f"hard-{name}")
    for alias in [f"soft-{name}", f"hard-{name}", f"here/{name}"]:
        expect_refusal(f"pack {name} -o {alias}")
        expect_refusal(f"unpack {alias} -o {name}")
        expect_refusal(f"{SHRINK} -o {alias} --preview new")
        expect_refusal(f"{SHRINK} -o new --preview {alias}")

with open("in.pbm", "a") as appended:
    expect_refusal("pack in.pbm -o /dev/stdout", appended)

# The outputs are any two names for one file, whether or not it exists yet.
os.mkdir("folder")
os.symlink("new", "link")
os.symlink("link", "link-to-link")
os.symlink(os.path.abspath("new"), "absolute-link")
os.symlink("../new", "folder/link")
names = ["new", "here/new", "link", "link-to-link", "absolute-link", "folder/link", "here/link"]
for _ in range(2):
    for out, preview in itertools.product(names, names):
        expect_refusal(f"{SHRINK} -o {out} --preview {preview}")
    Path("new").write_text("an earlier output")

# The link is made after the first check, while the command waits for its pattern.
os.mkfifo("pipe")
arguments = "shrink pipe --max-run 4 -o late-link --preview preview".split()
with subprocess.Popen([os.environ["PROGRAM"], *arguments]) as command:
    with open("pipe", "w") as pipe:
        os.symlink("preview", "late-link")
        pipe.write(PATTERN)
assert command.returncode == 2 and Path("preview").read_bytes().startswith(b"\x89PNG")
