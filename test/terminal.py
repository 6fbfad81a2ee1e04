"""Runs the built program on a terminal of its own, for the scripts beside this file.

This file has no #! line, so `stet test --scripts` doesn't run it.
"""
import fcntl
import math
import os
import pty
import re
import select
import struct
import subprocess
import termios
import time

REDRAW = "\x0c"  # Ctrl-L sends the whole screen again. Like any key, it clears a notice.
ESCAPE_CODE = re.compile(r"\x1b\[[0-?]*[ -/]*[@-~]")


def shows(drawn, text):
    """The terminal is sent cursor moves in place of some spaces, so neither is compared."""
    return "".join(text.split()) in "".join(ESCAPE_CODE.sub("", drawn).split())


class Program:
    """The program, on 80 columns and 24 rows. Use it in a `with`, which stops it at the end.

    A `press` fails if nothing is drawn for `max_silence` seconds, or if it takes more than
    `max_wait` in all.
    """

    def __init__(self, *arguments, max_silence=20, max_wait=math.inf):
        self.max_silence, self.max_wait = max_silence, max_wait
        self.keyboard, terminal = pty.openpty()
        fcntl.ioctl(terminal, termios.TIOCSWINSZ, struct.pack("4H", 24, 80, 0, 0))
        self.process = subprocess.Popen(
            [os.environ["PROGRAM"], *arguments],
            stdin=terminal,
            stdout=terminal,
            start_new_session=True,
            preexec_fn=lambda: fcntl.ioctl(0, termios.TIOCSCTTY, 0),  # so that /dev/tty is this one
        )
        os.close(terminal)

    def __enter__(self):
        return self

    def __exit__(self, *_):
        self.process.kill()
        self.process.wait()
        os.close(self.keyboard)

    def press(self, keys, *texts):
        """Types the keys, waits until each of the texts is drawn, and returns all that was."""
        os.write(self.keyboard, keys.encode())
        deadline, output = time.monotonic() + self.max_wait, b""
        for text in texts:
            while not shows(output.decode(errors="replace"), text):
                seconds = min(self.max_silence, max(deadline - time.monotonic(), 0))
                assert select.select([self.keyboard], [], [], seconds)[0], (
                    f"{self.process.args[1:]}: no {text} after {keys!r}, but {output[-2000:]}"
                )
                output += os.read(self.keyboard, 65536)
        return output.decode(errors="replace")

    def exit_status(self):
        return self.process.wait(self.max_silence)
