#!/usr/bin/env python3
"""Protects a word, and a field, in logs of 300,000 lines with the built program, and checks what it saves."""
import fcntl
import json
import os
import pty
import select
import struct
import subprocess
import termios

LINES = 300_000
PLAIN = "10:{minute}:{second} INFO payment pay-{id} {outcome} in {ms}ms\n"
JSON = '{{"ts":"10:{minute}:{second}","event":"payment","result":"{outcome}","ms":{ms}}}\n'


def saved_from(encoding, outcome_format, line=PLAIN, options=(), protect=b"p", first=(), last=()):
    with open("large.log", "w", encoding=encoding) as log:
        for i in range(LINES):
            outcome = outcome_format.format("failed" if i % 1000 == 999 else "succeeded")
            log.write(line.format(minute=i // 60, second=i % 60, id=i, outcome=outcome, ms=i % 97))

    keyboard, terminal = pty.openpty()
    fcntl.ioctl(terminal, termios.TIOCSWINSZ, struct.pack("4H", 24, 80, 0, 0))
    command = [os.environ["PROGRAM"], "large.log", *options]
    program = subprocess.Popen(command, stdin=terminal, stdout=terminal)
    os.close(terminal)

    def type_and_wait(keys, text):
        os.write(keyboard, keys)
        output = b""
        while text.encode() not in output:
            assert select.select([keyboard], [], [], 60)[0], f"it didn't show {text}: {output[-2000:]}"
            output += os.read(keyboard, 65536)

    try:
        type_and_wait(b"", "Split into")
        for keys, text in first:
            type_and_wait(keys, text)
        type_and_wait(b"n", "became a wildcard at line 1,000,")
        type_and_wait(protect, "Given its own template")
        for keys, text in last:
            type_and_wait(keys, text)
        type_and_wait(b"s", "templates.json")
    finally:
        program.kill()
        program.wait()

    with open("templates.json", "rb") as file:
        contents = file.read()
    os.remove("templates.json")
    return contents


plain = saved_from("utf-8", "{}")
assert saved_from("utf-16", "\ufeff\x1b[1;31m{}\x1b(B\x1b[m") == plain

saved = json.loads(plain)
assert saved["lines_read"] == LINES and saved["protected"] == ["succeeded"], saved
assert [(entry["count"], entry["template"]) for entry in saved["templates"]] == [
    (299_700, "<#> INFO payment <#> succeeded in <#>"),
    (300, "<#> INFO payment <#> failed in <#>"),
], saved

with_fields = saved_from("utf-8", "{}", JSON, ["--fields"], protect=b"P")
saved = json.loads(with_fields)
assert saved["protected"] == [] and saved["protected_fields"] == ["result"], saved
assert [(entry["count"], entry["template"]) for entry in saved["templates"]] == [
    (299_700, '{"ts":"<#>","event":"payment","result":"succeeded","ms":<#>}'),
    (300, '{"ts":"<#>","event":"payment","result":"failed","ms":<#>}'),
], saved

# f gives what --fields does, and a protected field outlasts a second f.
on, off = [(b"f", "Replayed with fields.")], [(b"f", "Replayed without fields.")]
assert saved_from("utf-8", "{}", JSON, protect=b"P", first=on) == with_fields
saved = json.loads(saved_from("utf-8", "{}", JSON, protect=b"P", first=on, last=off))
assert "fields" not in saved and saved["protected_fields"] == ["result"], saved
assert [(entry["count"], entry["template"]) for entry in saved["templates"]] == [
    (299_700, "<#>"),
    (300, "<#>"),
], saved
