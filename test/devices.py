#!/usr/bin/env python3
"""Saves with the built program to a real terminal and to other things that can't keep a file."""
import fcntl
import json
import os
import pathlib
import pty
import re
import select
import struct
import subprocess
import termios

SAMPLE = pathlib.Path(__file__).resolve().parent.parent / "sample.log"
ESCAPE = re.compile(r"\x1b\[[0-?]*[ -/]*[@-~]")
REDRAW = "\x0c"  # Ctrl-L sends the whole screen again.


def squeezed(text):
    """The terminal is sent cursor moves in place of some spaces, so neither is compared."""
    return "".join(ESCAPE.sub("", text).split())


def check(out, steps):
    """Protects a word and agrees to a save. Each step is some keys, and a text that then shows."""
    keyboard, terminal = pty.openpty()
    fcntl.ioctl(terminal, termios.TIOCSWINSZ, struct.pack("4H", 24, 80, 0, 0))
    program = subprocess.Popen(
        [os.environ["PROGRAM"], SAMPLE, "--out", out],
        stdin=terminal,
        stdout=terminal,
        start_new_session=True,
        preexec_fn=lambda: fcntl.ioctl(0, termios.TIOCSCTTY, 0),  # so that /dev/tty is this one
    )
    try:
        for keys, text in [("", "Split into"), ("nps" + REDRAW, "Replace the file?")] + steps:
            os.write(keyboard, keys.encode())
            output = b""
            while squeezed(text) not in squeezed(output.decode(errors="replace")):
                assert select.select([keyboard], [], [], 20)[0], f"{out}: no {text} after {keys!r}"
                output += os.read(keyboard, 65536)
                assert b"lines_read" not in output, f"{out}: the JSON went to the terminal"
        assert program.wait(20) == 0
    finally:
        program.kill()
        program.wait()
        os.close(terminal)
        os.close(keyboard)


os.mkfifo("pipe")
os.symlink("/dev/null", "link-to-device")
for out in ["pipe", "/dev/stdout", "/dev/tty", "/dev/null", "link-to-device"]:
    check(out, [("y", "Not saved"), ("q" + REDRAW, "Quit without saving?"), ("y", "")])

pathlib.Path("older.json").write_text("older")
os.symlink("older.json", "link")
check("link", [("y", "Saved"), ("q", "")])
assert len(json.loads(pathlib.Path("older.json").read_text())["protected"]) == 1
