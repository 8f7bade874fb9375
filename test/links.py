#!/usr/bin/env python3
"""Tries to overwrite a command's files under other names, on the real file system."""
import itertools
import os
from pathlib import Path

from helpers.pbm import SMALL_PATTERN
from helpers.program import expect_refusal, finish, read, start

SHRINK = "shrink in.pbm --protect mask.pbm --max-run 4"
OVERWRITE = "would overwrite"

Path("in.pbm").write_text(SMALL_PATTERN)
Path("mask.pbm").write_text(SMALL_PATTERN)
os.symlink(".", "here")
for name in ["in.pbm", "mask.pbm"]:
    os.symlink(name, f"soft-{name}")
    os.link(name, f"hard-{name}")
    for alias in [f"soft-{name}", f"hard-{name}", f"here/{name}"]:
        expect_refusal(f"pack {name} -o {alias}", OVERWRITE)
        expect_refusal(f"unpack {alias} -o {name}", OVERWRITE)
        expect_refusal(f"{SHRINK} -o {alias} --preview new", OVERWRITE)
        expect_refusal(f"{SHRINK} -o new --preview {alias}", OVERWRITE)

expect_refusal("pack in.pbm -o /dev/stdout >> in.pbm", OVERWRITE)

# The outputs are any two names for one file, whether or not it exists yet.
os.mkdir("folder")
os.symlink("new", "link")
os.symlink("link", "link-to-link")
os.symlink(os.path.abspath("new"), "absolute-link")
os.symlink("../new", "folder/link")
names = ["new", "here/new", "link", "link-to-link", "absolute-link", "folder/link", "here/link"]
for _ in range(2):
    for out, preview in itertools.product(names, names):
        expect_refusal(f"{SHRINK} -o {out} --preview {preview}", OVERWRITE)
    Path("new").write_text("an earlier output")

# The link is made after the first check, while the command waits for its pattern.
os.mkfifo("pipe")
process = start("shrink pipe --max-run 4 -o late-link --preview preview")
with open("pipe", "w") as pipe:
    os.symlink("preview", "late-link")
    pipe.write(SMALL_PATTERN)
finish(process, exit_code=2)
assert read("preview").startswith(b"\x89PNG")
