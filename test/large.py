#!/usr/bin/env python3
"""Protects a word, and a field, in logs of 300,000 lines with the built program, and checks what it saves."""
import json
import os

from terminal import Program

LINES = 300_000
PLAIN = "10:{minute}:{second} INFO payment pay-{id} {outcome} in {ms}ms\n"
JSON = '{{"ts":"10:{minute}:{second}","event":"payment","result":"{outcome}","ms":{ms}}}\n'


def saved_from(encoding, outcome_format, line=PLAIN, options=(), protect="p", first=(), last=()):
    with open("large.log", "w", encoding=encoding) as log:
        for i in range(LINES):
            outcome = outcome_format.format("failed" if i % 1000 == 999 else "succeeded")
            log.write(line.format(minute=i // 60, second=i % 60, id=i, outcome=outcome, ms=i % 97))

    with Program("large.log", *options, max_silence=60) as program:
        program.press("", "Split into")
        for keys, text in first:
            program.press(keys, text)
        program.press("n", "became a wildcard at line 1,000,")
        program.press(protect, "Given its own template")
        for keys, text in last:
            program.press(keys, text)
        program.press("s", "templates.json")

    with open("templates.json", "rb") as file:
        contents = file.read()
    os.remove("templates.json")
    return contents


plain = saved_from("utf-8", "{}")
assert saved_from("utf-16", "\ufeff\x1b[1;31m{}\x1b(B\x1b[m") == plain

saved = json.loads(plain)
assert saved["lines_read"] == LINES and saved["protected"] == ["succeeded"], saved
assert [(entry["count"], entry["template"]) for entry in saved["templates"]] == [
    (299_700, "<#> INFO payment <#> succeeded in <#>"),
    (300, "<#> INFO payment <#> failed in <#>"),
], saved

with_fields = saved_from("utf-8", "{}", JSON, ["--fields"], protect="P")
saved = json.loads(with_fields)
assert saved["protected"] == [] and saved["protected_fields"] == ["result"], saved
assert [(entry["count"], entry["template"]) for entry in saved["templates"]] == [
    (299_700, '{"ts":"<#>","event":"payment","result":"succeeded","ms":<#>}'),
    (300, '{"ts":"<#>","event":"payment","result":"failed","ms":<#>}'),
], saved

# f gives what --fields does, and a protected field outlasts a second f.
on, off = [("f", "Replayed with fields.")], [("f", "Replayed without fields.")]
assert saved_from("utf-8", "{}", JSON, protect="P", first=on) == with_fields
saved = json.loads(saved_from("utf-8", "{}", JSON, protect="P", first=on, last=off))
assert "fields" not in saved and saved["protected_fields"] == ["result"], saved
assert [(entry["count"], entry["template"]) for entry in saved["templates"]] == [
    (299_700, "<#>"),
    (300, "<#>"),
], saved
