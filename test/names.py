#!/usr/bin/env python3
"""Leaves out the outputs' names, with real links, pipes and devices."""
import os
import shlex
import subprocess
import tempfile
from pathlib import Path

from helpers.pbm import SMALL_PATTERN
from helpers.program import expect_refusal, printed, read, run


def expect_nothing_named_after(source):
    for command in ["pack", "unpack", "shrink --max-run 4", "shrink --max-run 4 --preview p"]:
        expect_refusal(f"{command} {source}", "--out is needed")
    expect_refusal(f"shrink in.pbm --max-run 4 -o {source}", "--preview is needed")


Path("in.pbm").write_text(SMALL_PATTERN)
run("shrink in.pbm --max-run 4 -o named.dbp --preview named.png")

# A link goes by its own name and folder, and the files may be outside the working folder.
with tempfile.TemporaryDirectory(dir=".") as inner:
    os.mkdir("week.2")
    os.symlink("../in.pbm", "week.2/link.v3.pbm")
    for pattern in ["../week.2/link.v3.pbm", os.path.abspath("week.2/link.v3.pbm")]:
        run(f"shrink {shlex.quote(pattern)} --max-run 4", cwd=inner)
        for ending in ["dbp", "png"]:
            assert read(f"week.2/link.v3.{ending}") == read(f"named.{ending}")
            os.remove(f"week.2/link.v3.{ending}")
assert not os.path.exists("in.dbp") and not os.path.exists("in.png")

# That holds even for a link into /dev, and for a name that isn't UTF-8.
os.symlink("/dev/stdin", b"caf\xe9.pbm")
run(r"pack $'caf\xe9.pbm' < in.pbm")
assert read(b"caf\xe9.dbp") == printed("pack in.pbm")
os.remove(b"caf\xe9.pbm")

# Nobody opens the other end of this pipe, so a command that opened it would never end.
os.mkfifo("pipe.dbp")
os.symlink("pipe.dbp", "to-pipe")
os.symlink("/dev/null", "to-device")
for source in ["pipe.dbp", "to-pipe", "to-device", "/dev/null", "<(:)"]:
    expect_nothing_named_after(source)

# The packed file may be a pipe even if its name was made.
Path("pipe.pbm").write_text(SMALL_PATTERN)
expect_refusal("shrink pipe.pbm --max-run 4", "--preview is needed")

# These lead to a regular file, but they're under /dev.
for name in ["/dev/stdin", "/dev/fd/0", "//dev/./stdin", os.path.relpath("/dev/stdin")]:
    expect_nothing_named_after(f"{name} < named.dbp")

# unpack doesn't replace an original through a link, either.
os.symlink("in.pbm", "named.pbm")
expect_refusal("unpack named.dbp", "--out is needed")

# Nor does pack replace another pattern through one.
Path("other.pbm").write_text(SMALL_PATTERN)
os.symlink("other.pbm", "in.dbp")
expect_refusal("pack in.pbm", "--out is needed")

# Under a made name, a link to standard output is written to, and so is a pipe.
os.remove("in.dbp")
os.symlink("/dev/stdout", "in.dbp")
packed = printed("pack in.pbm")
assert run("pack in.pbm").stdout == packed
run("pack in.pbm > printed")
assert read("printed") == packed
with subprocess.Popen(["cat", "pipe.dbp"], stdout=subprocess.PIPE) as reader:
    run("pack pipe.pbm")
    assert reader.stdout.read() == packed
