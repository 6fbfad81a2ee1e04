#!/usr/bin/env python3
"""Changes the rules while the built program is grouping a log, and checks the notices that follow."""
from terminal import Program, shows

ESCAPE = "\x1b"

# No two lines are alike, so each is scored against all that came before it.
with open("slow.log", "w") as log:
    letters = str.maketrans("0123456789", "abcdefghij")
    log.writelines(f"{number}\n".translate(letters) for number in range(100_000, 120_001))

with Program("slow.log", "--protect", "faild") as program:
    program.press("", "Grouping")
    assert not shows(program.press("+", "merge at 65%"), "Line 1 of")
    first_step = program.press(ESCAPE, "next loss")
    assert shows(first_step, "merge at 60%")
    notice = "No line has “faild” as a whole word. Went back to the earlier rules."
    assert shows(first_step, notice), first_step[-500:]

    program.press("+", "merge at 65%")
    assert not shows(program.press(ESCAPE, "merge at 60%"), "Line 1 of")
    last_step = program.press("+", "next loss")
    assert shows(last_step, "merge at 65%")
    assert not shows(last_step, "Went back"), last_step[-500:]
