#!/usr/bin/env python3
"""Saves with the built program to a real terminal and to other things that can't keep a file."""
import json
import os
import pathlib

from terminal import REDRAW, Program

SAMPLE = pathlib.Path(__file__).resolve().parent.parent / "sample.log"


def check(out, steps):
    """Protects a word and agrees to a save. Each step is some keys, and a text that then shows."""
    with Program(SAMPLE, "--out", out) as program:
        for keys, text in [("", "Split into"), ("nps" + REDRAW, "Replace the file?")] + steps:
            assert "lines_read" not in program.press(keys, text), f"{out}: the JSON was drawn"
        assert program.exit_status() == 0


os.mkfifo("pipe")
os.symlink("/dev/null", "link-to-device")
for out in ["pipe", "/dev/stdout", "/dev/tty", "/dev/null", "link-to-device"]:
    check(out, [("y", "Not saved"), ("q" + REDRAW, "Quit without saving?"), ("y", "")])

pathlib.Path("older.json").write_text("older")
os.symlink("older.json", "link")
check("link", [("y", "Saved"), ("q", "")])
assert len(json.loads(pathlib.Path("older.json").read_text())["protected"]) == 1
