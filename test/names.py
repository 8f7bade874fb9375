#!/usr/bin/env python3
"""Leaves out the outputs' names, with real links, pipes and devices."""
import os
import subprocess
import tempfile
from pathlib import Path

from check import read, run

PATTERN = "P1 8 2 01000001 01000010"


def all_files():
    return {path: path.is_file() and path.read_bytes() for path in Path().rglob("*")}


def expect_needed(option, arguments):
    """The command has to ask for the option, and leave every file as it was."""
    before = all_files()
    line = f'"$PROGRAM" {arguments}'
    ran = subprocess.run(["bash", "-c", line], capture_output=True, text=True, timeout=60)
    assert ran.returncode == 2 and f"{option} is needed" in ran.stderr, ran
    assert ran.stdout == "" and all_files() == before, line


def expect_nothing_named_after(source):
    for command in ["pack", "unpack", "shrink --max-run 4", "shrink --max-run 4 --preview p"]:
        expect_needed("--out", f"{command} {source}")
    expect_needed("--preview", f"shrink in.pbm --max-run 4 -o {source}")


Path("in.pbm").write_text(PATTERN)
run("shrink in.pbm --max-run 4 -o named.dbp --preview named.png")

# A link goes by its own name and folder, and the files may be outside the working folder.
with tempfile.TemporaryDirectory(dir=".") as inner:
    os.mkdir("week.2")
    os.symlink("../in.pbm", "week.2/link.v3.pbm")
    for pattern in ["../week.2/link.v3.pbm", os.path.abspath("week.2/link.v3.pbm")]:
        command = [os.environ["PROGRAM"], "shrink", pattern, "--max-run", "4"]
        subprocess.run(command, cwd=inner, check=True)
        for ending in ["dbp", "png"]:
            assert read(f"week.2/link.v3.{ending}") == read(f"named.{ending}")
            os.remove(f"week.2/link.v3.{ending}")
assert not os.path.exists("in.dbp") and not os.path.exists("in.png")

# That holds even for a link into /dev, and for a name that isn't UTF-8.
os.symlink("/dev/stdin", b"caf\xe9.pbm")
with open("in.pbm") as pattern:
    subprocess.run([os.environ["PROGRAM"], "pack", b"caf\xe9.pbm"], stdin=pattern, check=True)
assert read(b"caf\xe9.dbp") == run("pack in.pbm -o /dev/stdout")
os.remove(b"caf\xe9.pbm")

# Nobody opens the other end of this pipe, so a command that opened it would never end.
os.mkfifo("pipe.dbp")
os.symlink("pipe.dbp", "to-pipe")
os.symlink("/dev/null", "to-device")
for source in ["pipe.dbp", "to-pipe", "to-device", "/dev/null", "<(:)"]:
    expect_nothing_named_after(source)

# The packed file may be a pipe even if its name was made.
Path("pipe.pbm").write_text(PATTERN)
expect_needed("--preview", "shrink pipe.pbm --max-run 4")

# These lead to a regular file, but they're under /dev.
for name in ["/dev/stdin", "/dev/fd/0", "//dev/./stdin", os.path.relpath("/dev/stdin")]:
    expect_nothing_named_after(f"{name} < named.dbp")

# unpack doesn't replace an original through a link, either.
os.symlink("in.pbm", "named.pbm")
expect_needed("--out", "unpack named.dbp")

# Nor does pack replace another pattern through one.
Path("other.pbm").write_text(PATTERN)
os.symlink("other.pbm", "in.dbp")
expect_needed("--out", "pack in.pbm")

# Under a made name, a link to standard output is written to, and so is a pipe.
os.remove("in.dbp")
os.symlink("/dev/stdout", "in.dbp")
packed = run("pack in.pbm -o /dev/stdout")
assert run("pack in.pbm") == packed
subprocess.run(["bash", "-c", '"$PROGRAM" pack in.pbm > printed'], check=True)
assert read("printed") == packed
with subprocess.Popen(["cat", "pipe.dbp"], stdout=subprocess.PIPE) as reader:
    run("pack pipe.pbm")
    assert reader.stdout.read() == packed
