#!/usr/bin/env python3
"""Gives each choice of a command's files as pipes, as a shell's <(...) and >(...) do."""
import itertools
import os
from pathlib import Path

from helpers.pbm import SMALL_PATTERN
from helpers.program import read, run


def expect_same_through_pipes(command, inputs, outputs):
    """The command has a {} for each input, and then for each output."""
    run(command.format(*inputs, *outputs))
    expected = [read(name) for name in outputs]
    choices = [[name, f"<(cat {name})"] for name in inputs]
    choices += [[name, f">(cat > {name})"] for name in outputs]
    for files in itertools.product(*choices):
        for name in outputs:
            os.remove(name)

        # Each cat inherits the captured standard error, so this waits for them too.
        ran = run(command.format(*files))
        assert [read(name) for name in outputs] == expected, ran


Path("in.pbm").write_text(SMALL_PATTERN)
Path("mask.pbm").write_text("P1 8 2 11000000 11000000")
expect_same_through_pipes("pack {} -o {}", ["in.pbm"], ["in.dbp"])
expect_same_through_pipes("unpack {} -o {}", ["in.dbp"], ["out.pbm"])
shrink = "shrink {} --max-run 4 --protect {} -o {} --preview {}"
expect_same_through_pipes(shrink, ["in.pbm", "mask.pbm"], ["out.dbp", "out.png"])
