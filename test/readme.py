#!/usr/bin/env python3
"""Follows README.md in a fresh checkout, with the built program."""
import json
import os
import pathlib
import re
import shlex
import shutil
import subprocess

from terminal import REDRAW, Program, shows

PROJECT = pathlib.Path(__file__).resolve().parent.parent


def check_out():
    """Copies the project here, without the files that git doesn't track."""
    if (PROJECT / ".git").exists():
        names = subprocess.check_output(["git", "ls-files"], cwd=PROJECT, text=True).splitlines()
    else:
        names = [path.name for path in PROJECT.iterdir() if path.is_file()]
    for name in names:
        if (PROJECT / name).is_file():
            pathlib.Path(name).parent.mkdir(parents=True, exist_ok=True)
            shutil.copy(PROJECT / name, name)


def values(arguments, option):
    return [value for name, value in zip(arguments, arguments[1:]) if name == option]


check_out()
readme = pathlib.Path("README.md").read_text()
commands = [shlex.split(line) for line in re.findall(r"^    tmp/main (.*)$", readme, re.M)]
screen = re.findall(r"^    [╭│](.*?)[─ ]*[╮│]$", readme, re.M)
assert len(commands) >= 2 and len(screen) >= 2, (commands, screen)

# Every command line starts, protects only words that its log has, and saves by the rules it gave.
for arguments in commands:
    out = (values(arguments, "--out") or ["templates.json"])[-1]
    with Program(*arguments) as program:
        program.press("", "Line 1 of")
        program.press("s", "Saved", out)
    log = pathlib.Path(arguments[0]).read_text()
    saved = json.loads(pathlib.Path(out).read_text())
    keys = values(arguments, "--protect-field")
    has_fields = bool(keys) or "--fields" in arguments
    words = log.replace('"', " ").split() if has_fields else log.split()
    assert all(word in words for word in saved["protected"] + keys)
    assert saved.get("protected_fields") == (sorted(keys) if has_fields else None), saved
    assert saved["protected"] == sorted(values(arguments, "--protect")), saved
    assert saved["threshold"] == int((values(arguments, "--threshold") or [60])[-1]), saved
    os.remove(out)

# The walk-through reaches the screen that's shown, and ends as it says.
assert shows(readme, "tmp/main sample.log Press `n` four times.")
with Program("sample.log") as program:
    program.press("", "Line 1 of")
    program.press("nnnn" + REDRAW, *screen)
    program.press("pG" + REDRAW, "protected: succeeded", "payment <#> by <*> failed in <#>")
    program.press("s", "Saved", "templates.json")
    program.press("q")
    assert program.exit_status() == 0

# So does the one for fields.
assert shows(readme, "tmp/main sample.jsonl --fields Press `n` three times")
with Program("sample.jsonl", "--fields") as program:
    program.press("", "Line 1 of")
    program.press("nnn" + REDRAW, "“ok” was lost to “failed”")
    program.press("PG" + REDRAW, "protected: result=", '"result":"ok"', '"result":"failed"')

# It does after f too, in a session that started without them.
assert shows(readme, "If you started without `--fields`, press `f` first")
with Program("sample.jsonl") as program:
    program.press("", "Line 1 of")
    program.press("f", "Replayed with fields.")
    program.press("nnn" + REDRAW, "60% fields", "“ok” was lost to “failed”")

# The help has the options for fields.
usage = subprocess.check_output([os.environ["PROGRAM"], "--help"], stderr=subprocess.STDOUT, text=True)
assert "--fields " in usage and "--protect-field KEY" in usage, usage
