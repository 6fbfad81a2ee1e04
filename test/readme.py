#!/usr/bin/env python3
"""Follows README.md in a fresh checkout, with the built program."""
import contextlib
import fcntl
import json
import os
import pathlib
import pty
import re
import select
import shlex
import shutil
import struct
import subprocess
import termios

PROJECT = pathlib.Path(__file__).resolve().parent.parent
ESCAPE = re.compile(r"\x1b\[[0-?]*[ -/]*[@-~]")
REDRAW = "\x0c"  # Ctrl-L sends the whole screen again. Like any key, it clears a notice.


def check_out():
    """Copies the project here, without the files that git doesn't track."""
    if (PROJECT / ".git").exists():
        names = subprocess.check_output(["git", "ls-files"], cwd=PROJECT, text=True).splitlines()
    else:
        names = [path.name for path in PROJECT.iterdir() if path.is_file()]
    for name in names:
        if (PROJECT / name).is_file():
            pathlib.Path(name).parent.mkdir(parents=True, exist_ok=True)
            shutil.copy(PROJECT / name, name)


def squeezed(text):
    """The terminal is sent cursor moves in place of some spaces, so neither is compared."""
    return "".join(ESCAPE.sub("", text).split())


def values(arguments, option):
    return [value for name, value in zip(arguments, arguments[1:]) if name == option]


@contextlib.contextmanager
def started(arguments):
    """Gives a function that types keys, and waits until the screen has each of some texts."""
    keyboard, terminal = pty.openpty()
    fcntl.ioctl(terminal, termios.TIOCSWINSZ, struct.pack("4H", 24, 80, 0, 0))
    program = subprocess.Popen([os.environ["PROGRAM"], *arguments], stdin=terminal, stdout=terminal)
    os.close(terminal)

    def type_and_wait(keys, *texts):
        os.write(keyboard, keys.encode())
        output = b""
        for text in texts:
            while squeezed(text) not in squeezed(output.decode(errors="replace")):
                assert select.select([keyboard], [], [], 20)[0], f"it didn't show {text}: {output}"
                output += os.read(keyboard, 65536)

    try:
        type_and_wait("", "Line 1 of")
        yield type_and_wait
    finally:
        program.kill()
        program.wait()


check_out()
readme = pathlib.Path("README.md").read_text()
commands = [shlex.split(line) for line in re.findall(r"^    tmp/main (.*)$", readme, re.M)]
screen = re.findall(r"^    [╭│](.*?)[─ ]*[╮│]$", readme, re.M)
assert len(commands) >= 2 and len(screen) >= 2, (commands, screen)

# Every command line starts, protects only words that its log has, and saves by the rules it gave.
for arguments in commands:
    out = (values(arguments, "--out") or ["templates.json"])[-1]
    with started(arguments) as type_and_wait:
        type_and_wait("s", "Saved", out)
    log = pathlib.Path(arguments[0]).read_text()
    saved = json.loads(pathlib.Path(out).read_text())
    keys = values(arguments, "--protect-field")
    has_fields = bool(keys) or "--fields" in arguments
    words = log.replace('"', " ").split() if has_fields else log.split()
    assert all(word in words for word in saved["protected"] + keys)
    assert saved.get("protected_fields") == (sorted(keys) if has_fields else None), saved
    assert saved["protected"] == sorted(values(arguments, "--protect")), saved
    assert saved["threshold"] == int((values(arguments, "--threshold") or [60])[-1]), saved
    os.remove(out)

# The walk-through reaches the screen that's shown, and ends as it says.
assert squeezed("press `n` four times to reach the screen above") in squeezed(readme)
with started(commands[0]) as type_and_wait:
    type_and_wait("nnnn" + REDRAW, *screen)
    type_and_wait("pG" + REDRAW, "protected: succeeded", "payment <#> by <*> failed in <#>")
    type_and_wait("s", "Saved")

# So does the one for fields.
assert squeezed("With the third command line, press `n` three times") in squeezed(readme)
with started(commands[2]) as type_and_wait:
    type_and_wait("nnn" + REDRAW, "“ok” was lost to “failed”")
    type_and_wait("PG" + REDRAW, "protected: result=", '"result":"ok"', '"result":"failed"')

# It does after f too, in a session that started without them.
assert squeezed("If you started without `--fields`, press `f` first") in squeezed(readme)
with started(commands[2][:1]) as type_and_wait:
    type_and_wait("f", "Replayed with fields.")
    type_and_wait("nnn" + REDRAW, "60% fields", "“ok” was lost to “failed”")

# The help has the options for fields.
usage = subprocess.check_output([os.environ["PROGRAM"], "--help"], stderr=subprocess.STDOUT, text=True)
assert "--fields " in usage and "--protect-field KEY" in usage, usage
