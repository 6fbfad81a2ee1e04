# Reviews

## 2027-01-07, second review, at e8bab0e
The code is as it was for the review below, so its bug and its questions still stand. The two new bugs
are small, and neither changes a template.

### Bugs
**1. A save to the terminal is lost, though it's reported as done.** Run
`tmp/main sample.log --out /dev/stdout`, and press `n`, `p`, `s`, `y` and `q`.

- The right answer is that the JSON is there to read afterwards, or else that the save is refused, as
  one to a pipe is. Then `q` would ask before it dropped the protection.
- The program says “Saved 6 templates from 30 lines in /dev/stdout.” `q` quits without asking, with
  status 0, and no JSON is on the screen or in the scrollback. `--out /dev/tty` does the same.
  Standard output has to be the terminal, so `--out /dev/stdout` can never give the user her templates.

**2. Escape during the first grouping drops the warning about a misspelled protection.** Run these, and
press `+` and then Escape while the progress screen is up.

    seq 100000 120000 | tr 0-9 a-j > slow.log
    tmp/main slow.log --protect faild

- The first step should say “No line has “faild” as a whole word.”, as it does with no keys or with
  just `+`. NOTES.md says that this screen names each such word.
- It says only “Went back to the earlier rules.” The header has `protected: faild`, and the warning
  never comes.
- That notice can be false, too. From the first step, press `+`, and then Escape and `+` during the
  replay. It ends with “Went back to the earlier rules.”, but the threshold has gone from 60% to 65%.

### For the owner to decide
Each of these follows the rules as they're written, but could hurt a user. None gives a warning.

1. **Should the digits of a `\uNNNN` escape make a word a number?** Python's `json.dumps` writes every
   letter outside ASCII that way. With `--fields`, these two lines, for “réussi” and “échec”, become
   `{"event": "pay", "result": "<#>"}`, and `n` says “No later line turns a word into a wildcard.”

       {"event": "pay", "result": "r\u00e9ussi"}
       {"event": "pay", "result": "\u00e9chec"}

   So a success meets a failure, and the user isn't shown where. This one matters most, since it hides
   every such word in a JSON log in Chinese or Russian, say. `\xNN` already has an exception. A level
   that's joined to digits is hidden in the same way, as with glog's `I0107` and `E0107`.
2. **Should a JSON string's `\n` end a word?** Docker ends each message with one. Run these with
   `--fields --protect failed`.

       {"log":"payment by card succeeded\n","stream":"stdout"}
       {"log":"payment by card failed\n","stream":"stdout"}
       {"log":"payment by card failed again\n","stream":"stdout"}

   The first two are merged, since the word there is `failed\n`. The third line has `failed`, so the
   first screen doesn't warn. `n` does stop at the loss.
3. **Should a protected value go on past its first sign?** With the key protected, `amount=1,200` is
   merged with `amount=1,900`, `status=Optional[OK]` with `status=Optional[FAILED]`, and Ruby's
   `{:result=>"ok"}` with `{:result=>"failed"}`, whose value is taken to be `>`.
4. **Should a key be swallowed as the value of a quoted word?** With `--protect-field status`,
   `GET "/a": status=200` is merged with `GET "/a": status=500`, since `status` is the value of `/a`.
   If another line has the key, as `GET /b status=200` does, the first screen doesn't warn.
5. **Should a log that mixes UTF-16 and UTF-8 be refused?** Joining two logs can make one. Two UTF-8
   lines after two in UTF-16 are read as one line of Chinese letters, so the counts add up to 3. In
   the other order, a protected `failed` is merged with `succeeded` in the UTF-16 part.
6. **Should a run of NUL bytes be saved whole?** logrotate's `copytruncate` can leave one at the start
   of a log. With 400 MB of them before three short lines, `s` took 22 seconds and 11 GB of memory,
   and wrote 4.8 GB. Half as many took half of each, so a longer run could use up the memory.

### What else was tried, with no bug found
- 1,600 random sessions of 70 keys, with the terminal resized as they went. The words had joined emoji,
  flags, variation selectors, Indic, Thai and Hangul clusters, and direction marks. None panicked or hung.
- Options before LOG, repeated, or joined to their values. A `--protect` with a comma, a dash or a
  Latin-1 byte. `--out` as a named pipe or `>(…)`, which is refused.
- Ctrl-Z and `fg`, closing the terminal during a grouping, pasting a `y` at a question, and a replay
  that ends under “Quit without saving?”. Taking a protection off and putting it back, and then `q`.
- A log of 4.4 GB, one that's still being written, progress bars of 15 MB in a line, and `w` on a
  million different words.

## 2027-01-07, at ac0f3f1

### Bugs
**1. Once `f` has turned fields off, a protected field's different values are merged if they differ
only in signs.** Run this log with `--protect-field amount`, and press `G`, `f` and `s`.

    ledger entry amount="(12.50)" posted
    ledger entry amount="12.50" posted

- The right answer is two templates, as there were before `f`. README.md says that a protected field
  “still keeps lines apart after `f` turns fields off”. Rule 14 in NOTES.md holds with fields on or
  off, and the only different values that NOTES.md calls the same are those that differ in whitespace.
- The program says “Merged into T1, with a score of 100%”, and saves one template,
  `ledger entry <#> posted`, with count 2. There's no warning, and `n` has no `<*>` to stop at. The
  header still has `protected: amount=`, and the file has `"protected_fields": ["amount"]`.
- It does the same with `path="../etc/passwd"` and `path="/etc/passwd"`, with `op="<="` and `op="<"`,
  and with `ip="::1"` and `ip="1"`. With `err` protected, `job ran err="?" today ok` is merged with
  `job ran quietly today ok`, which has no such key.

### For the owner to decide
Each of these follows the rules as they're written, but merges lines that a user meant to keep apart.
The first three give no warning.

1. **Should a closing quote after `=` start a value?** Run these with `--protect-field status`.

       GET "/login?next=" status=200
       GET "/login?next=" status=500
       GET "/home" status=200

   The first two become `GET "/login?next=" status=<#>`, and the saved wildcard's field is `next`.
   The quote that ends the URL opens a value that takes the rest of the line, so `status` isn't a key
   there. Access logs do have such URLs. An unclosed `user='bob` hides the later keys in the same way.
   The first screen warns only if no line at all has the key.
2. **Should `\"` end a protected value?** README.md names this limit. With `--protect-field msg`,
   `{"level":"info","svc":"pay","msg":"charge \"a\" succeeded"}` is merged with the same line with
   `failed`, which is just what the program is meant to prevent.
3. **Should a value that starts with a sign be protected?** For now its key has no value. So with that
   key protected, `file=./ok.txt` is merged with `file=./secret.txt`, `addr=:8080` with `addr=:443`,
   and `status=[200]` with `status=[500]`. Nor is `status` a key in `"status" : 200`.
4. **Should a protected `failed` still protect `result=failed` with fields off?** NOTES.md asks this
   too. `job run result=failed now` and `job run result=ok now` become `job run <*> now`. The status
   line warns until the next key, but the header and the saved file go on listing `failed`.

### What else was tried, with no bug found
- About 1,500 random sessions of the built program, each with about 100 keys, on terminals from 1 by 1
  to 200 by 50. The logs had wide, combining and control characters. None panicked, and each saved the
  templates and counts of a model that was written for this review. That model compares just a value's
  words once fields are off, so it shares bug 1.
- `f` twice, and `f`, `+`, `q` and Escape during a long replay. Odd keys at “Quit without saving?”.
- Saving twice, through links, onto the log by a link or a hard link, into a folder or a missing one,
  and after the log was moved or removed. A log from a named pipe or `<(…)`.
- Joined logs with byte order marks, UTF-16 in both orders and cut short, CR LF around a color code,
  NUL bytes, an empty log, and a log's own `<*>`.
- A million JSON lines, 190,000 shapes, and lines of 50,000 keys or 200,000 numbers, where no key took
  a second. Protecting a field with 2,000 values in 200,000 lines took 9 seconds, and README.md warns
  of that.
