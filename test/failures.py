#!/usr/bin/env python3
"""Pairs each kind of output with each that can't be written, with real links, pipes and devices."""
import itertools
import os
import tempfile
from pathlib import Path

from helpers.pbm import SMALL_PATTERN
from helpers.program import all_files, finish, read, run, start

SHRINK = "shrink in.pbm --max-run 4"


def shrink(exit_code, out, preview, stdout="sent/1"):
    """Descriptor 3 goes to a regular file, and descriptor 4 to a pipe whose reader has gone."""
    closed, pipe = os.pipe()
    os.close(closed)
    arguments = f"{SHRINK} -o {out} --preview {preview} 3> sent/3 4>&{pipe} >{stdout}"
    ran = run(arguments, exit_code, timeout=60, pass_fds=[pipe])
    os.close(pipe)
    return ran


def start_afresh():
    for name in files.values():
        Path(name).unlink(missing_ok=True)
    for folder in [kept, shared]:
        (folder / "earlier").write_text("an earlier output")
    (kept / "target").write_text("an earlier output")


def expect_no_change(*arguments):
    start_afresh()
    before = all_files(kept, shared)
    ran = shrink(3, *arguments)
    assert all_files(kept, shared) == before, ran


Path("in.pbm").write_text(SMALL_PATTERN)
run(f"{SHRINK} -o in.dbp --preview in.png")
for folder in ["kept", "sent"]:
    os.mkdir(folder)
os.symlink("kept/target", "link")
os.symlink("/dev/stdout", "to-stdout")
os.symlink("/dev/null", "to-null")

# Files in /dev/shm are saved like any others, though they're under /dev.
with tempfile.TemporaryDirectory(dir="/dev/shm" if os.access("/dev/shm", os.W_OK) else ".") as name:
    kept, shared = Path("kept"), Path(name)

    # These give the file that each name's bytes end up in.
    files = {name: name for name in ["kept/new", "kept/earlier", f"{shared}/earlier"]}
    files["link"] = "kept/target"
    streams = {"/dev/stdout": "sent/1", "to-stdout": "sent/1", "/dev/fd/3": "sent/3"}
    outputs = files | streams

    unwritable = ["missing/x", "kept", "/dev/full", "/dev/fd/4", "to-null"]
    for good, bad in itertools.product(outputs, unwritable):
        for pair in [(good, bad), (bad, good)]:
            expect_no_change(*pair)

    for good, stdout in itertools.product(files, ["/dev/full", "&4", "&-"]):
        for pair in [(good, "/dev/stdout"), ("/dev/stdout", good)]:
            expect_no_change(*pair, stdout)

    for out, preview in itertools.product(outputs, outputs):
        if outputs[out] != outputs[preview]:
            start_afresh()
            ran = shrink(0, out, preview)
            assert ran.stderr.startswith("pattern "), ran
            assert (read(outputs[out]), read(outputs[preview])) == (read("in.dbp"), read("in.png"))

# Runs at once may mix their outputs, but each file is whole, and none is left beside them.
os.mkdir("busy")
for _ in range(10):
    runs = [start(f"{SHRINK} -o busy/in.dbp") for _ in range(4)]
    for process in runs:
        finish(process)
    expected = {name: read(name) for name in ["in.dbp", "in.png"]}
    assert {name: read(f"busy/{name}") for name in os.listdir("busy")} == expected
