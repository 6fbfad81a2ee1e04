#!/usr/bin/env python3
"""Checks that the built program answers each key promptly, however long a word is.

Only the build of `stet test --thorough --scripts` meets the time limit. Without `--thorough`, the
program is built to run several times slower, and this script can fail.
"""
from terminal import REDRAW, Program

SIZE = 20_000_000
SECONDS_PER_KEY = 5


def check(name, log, steps, options=()):
    """Each step is a key, and a text that the screen then has to show."""
    with open("huge.log", "w", encoding="utf-8") as file:
        file.write(log)

    print(name)  # so that a failure says which log it was
    with Program("huge.log", *options, max_wait=SECONDS_PER_KEY) as program:
        program.press("", "Split into")
        for key, text in steps:
            program.press(key + REDRAW, text)


# A log that was truncated under its writer, as by logrotate's copytruncate, starts with a hole.
check(
    "a hole",
    "\0" * SIZE + "10:01 job has passed\n10:02 job has passed\n10:03 job has failed\n",
    [("n", "“passed” was lost to “failed”"), ("p", "Given its own template")],
)

# Each kind of text is measured in a way of its own, and every screen draws words in its own way.
for filler in ["\0", "x", "世", "e\u0301"]:
    run = filler * (SIZE // len(filler.encode()))
    for place, start, end in [("start", "", run), ("end", run, "")]:
        check(
            f"{filler!r}, with the difference at the {place}",
            f"job has ended {start}Q{end}\njob has ended {start}Z{end}\n",
            [
                ("n", "was lost to"),
                ("\x7f", "Scored against"),
                ("\x7f", "Split into"),
                (".", "became a wildcard at line 2"),
                ("w", "from line 2"),
                ("p", "is protected"),
            ],
        )

# With fields on, a key or a run of signs can be as long as a word.
start = "[" * (SIZE // 4) + "job has ended " + "k" * (SIZE // 4) + "="
check(
    "a long key after many signs",
    f"{start}passed\n{start}failed\n",
    [
        ("n", "“passed” was lost to “failed”"),
        ("P", "but the field “kkk"),
        ("f", "T1 scored 75%, but the field “kkk"),
    ],
    ["--fields"],
)

# Escapes are passed over, and quotes are paired, in one pass over a line.
run = r"\u0430" * (SIZE // 6)
check("a long run of escapes", f"job has ended {run}Q\njob has ended {run}Z\n", [("n", "was lost to")])

start = '"next=" code="" ' * 50_000
check(
    "many quotes, and many values of one key",
    f'{start}code="(ok)"\n{start}code="ok"\n',
    [("G", "Given its own template"), ("f", "but the field “code” is protected")],
    ["--protect-field", "code"],
)
