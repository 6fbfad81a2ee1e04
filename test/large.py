#!/usr/bin/env python3
"""Protects a word in a log of 300,000 lines with the built program, and checks what it saves."""
import fcntl
import json
import os
import pty
import select
import struct
import subprocess
import termios

LINES = 300_000


def saved_from(encoding, outcome_format):
    with open("large.log", "w", encoding=encoding) as log:
        for i in range(LINES):
            outcome = outcome_format.format("failed" if i % 1000 == 999 else "succeeded")
            log.write(f"10:{i // 60}:{i % 60} INFO payment pay-{i} {outcome} in {i % 97}ms\n")

    keyboard, terminal = pty.openpty()
    fcntl.ioctl(terminal, termios.TIOCSWINSZ, struct.pack("4H", 24, 80, 0, 0))
    program = subprocess.Popen([os.environ["PROGRAM"], "large.log"], stdin=terminal, stdout=terminal)
    os.close(terminal)

    def type_and_wait(keys, text):
        os.write(keyboard, keys)
        output = b""
        while text.encode() not in output:
            assert select.select([keyboard], [], [], 60)[0], f"it didn't show {text}: {output[-2000:]}"
            output += os.read(keyboard, 65536)

    try:
        type_and_wait(b"", "Split into")
        type_and_wait(b"n", "became a wildcard at line 1,000,")
        type_and_wait(b"p", "Given its own template")
        type_and_wait(b"s", "templates.json")
    finally:
        program.kill()
        program.wait()

    with open("templates.json", "rb") as file:
        contents = file.read()
    os.remove("templates.json")
    return contents


plain = saved_from("utf-8", "{}")
assert saved_from("utf-16", "\ufeff\x1b[1;31m{}\x1b(B\x1b[m") == plain

saved = json.loads(plain)
assert saved["lines_read"] == LINES and saved["protected"] == ["succeeded"], saved
assert [(entry["count"], entry["template"]) for entry in saved["templates"]] == [
    (299_700, "<#> INFO payment <#> succeeded in <#>"),
    (300, "<#> INFO payment <#> failed in <#>"),
], saved
