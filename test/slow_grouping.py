#!/usr/bin/env python3
"""Changes the rules while the built program is grouping a log, and checks the notices that follow."""
import fcntl
import os
import pty
import re
import select
import struct
import subprocess
import termios

ESCAPE = re.compile(r"\x1b\[[0-?]*[ -/]*[@-~]")


def squeezed(text):
    """The terminal is sent cursor moves in place of some spaces, so neither is compared."""
    return "".join(ESCAPE.sub("", text).split())


# No two lines are alike, so each is scored against all that came before it.
with open("slow.log", "w") as log:
    letters = str.maketrans("0123456789", "abcdefghij")
    log.writelines(f"{number}\n".translate(letters) for number in range(100_000, 120_001))

keyboard, terminal = pty.openpty()
fcntl.ioctl(terminal, termios.TIOCSWINSZ, struct.pack("4H", 24, 80, 0, 0))
command = [os.environ["PROGRAM"], "slow.log", "--protect", "faild"]
program = subprocess.Popen(command, stdin=terminal, stdout=terminal)
os.close(terminal)


def type_and_wait(keys, text):
    """Returns all that was drawn until the text was."""
    os.write(keyboard, keys.encode())
    output = b""
    while squeezed(text) not in squeezed(output.decode(errors="replace")):
        assert select.select([keyboard], [], [], 20)[0], f"no {text} after {keys!r}"
        output += os.read(keyboard, 65536)
    return squeezed(output.decode(errors="replace"))


try:
    type_and_wait("", "Grouping")
    assert squeezed("Line 1 of") not in type_and_wait("+", "merge at 65%")
    first_step = type_and_wait("\x1b", "next loss")
    assert squeezed("merge at 60%") in first_step
    assert squeezed("No line has “faild” as a whole word.") in first_step, first_step[-200:]

    type_and_wait("+", "merge at 65%")
    assert squeezed("Line 1 of") not in type_and_wait("\x1b", "merge at 60%")
    last_step = type_and_wait("+", "next loss")
    assert squeezed("merge at 65%") in last_step
    assert squeezed("Went back") not in last_step, last_step[-200:]
finally:
    program.kill()
    program.wait()
