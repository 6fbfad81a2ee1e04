# Reviews

## 2027-01-07, at ac0f3f1

### Bugs
**1. Once `f` has turned fields off, a protected field's different values are merged if they differ
only in signs.** Run this log with `--protect-field amount`, and press `G`, `f` and `s`.

    ledger entry amount="(12.50)" posted
    ledger entry amount="12.50" posted

- The right answer is two templates, as there were before `f`. README.md says that a protected field
  “still keeps lines apart after `f` turns fields off”. Rule 14 in NOTES.md holds with fields on or
  off, and the only different values that NOTES.md calls the same are those that differ in whitespace.
- The program says “Merged into T1, with a score of 100%”, and saves one template,
  `ledger entry <#> posted`, with count 2. There's no warning, and `n` has no `<*>` to stop at. The
  header still has `protected: amount=`, and the file has `"protected_fields": ["amount"]`.
- It does the same with `path="../etc/passwd"` and `path="/etc/passwd"`, with `op="<="` and `op="<"`,
  and with `ip="::1"` and `ip="1"`. With `err` protected, `job ran err="?" today ok` is merged with
  `job ran quietly today ok`, which has no such key.

### For the owner to decide
Each of these follows the rules as they're written, but merges lines that a user meant to keep apart.
The first three give no warning.

1. **Should a closing quote after `=` start a value?** Run these with `--protect-field status`.

       GET "/login?next=" status=200
       GET "/login?next=" status=500
       GET "/home" status=200

   The first two become `GET "/login?next=" status=<#>`, and the saved wildcard's field is `next`.
   The quote that ends the URL opens a value that takes the rest of the line, so `status` isn't a key
   there. Access logs do have such URLs. An unclosed `user='bob` hides the later keys in the same way.
   The first screen warns only if no line at all has the key.
2. **Should `\"` end a protected value?** README.md names this limit. With `--protect-field msg`,
   `{"level":"info","svc":"pay","msg":"charge \"a\" succeeded"}` is merged with the same line with
   `failed`, which is just what the program is meant to prevent.
3. **Should a value that starts with a sign be protected?** For now its key has no value. So with that
   key protected, `file=./ok.txt` is merged with `file=./secret.txt`, `addr=:8080` with `addr=:443`,
   and `status=[200]` with `status=[500]`. Nor is `status` a key in `"status" : 200`.
4. **Should a protected `failed` still protect `result=failed` with fields off?** NOTES.md asks this
   too. `job run result=failed now` and `job run result=ok now` become `job run <*> now`. The status
   line warns until the next key, but the header and the saved file go on listing `failed`.

### What else was tried, with no bug found
- About 1,500 random sessions of the built program, each with about 100 keys, on terminals from 1 by 1
  to 200 by 50. The logs had wide, combining and control characters. None panicked, and each saved the
  templates and counts of a model that was written for this review. That model compares just a value's
  words once fields are off, so it shares bug 1.
- `f` twice, and `f`, `+`, `q` and Escape during a long replay. Odd keys at “Quit without saving?”.
- Saving twice, through links, onto the log by a link or a hard link, into a folder or a missing one,
  and after the log was moved or removed. A log from a named pipe or `<(…)`.
- Joined logs with byte order marks, UTF-16 in both orders and cut short, CR LF around a color code,
  NUL bytes, an empty log, and a log's own `<*>`.
- A million JSON lines, 190,000 shapes, and lines of 50,000 keys or 200,000 numbers, where no key took
  a second. Protecting a field with 2,000 values in 200,000 lines took 9 seconds, and README.md warns
  of that.
