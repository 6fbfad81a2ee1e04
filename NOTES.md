# Notes

## Rules that must always hold
Each holds with fields on or off.

1. Every line belongs to exactly one template, and still fits it after later merges. With fields on,
   putting its words back in the template's wildcards gives that line, apart from the amount of
   whitespace, so no key or sign is ever lost.
2. The templates' counts add up to the lines read, on the screen and in the saved file.
3. Lines that differ in a protected word are never merged. They differ in it if one has the word
   where the other has something else. So it never becomes a wildcard, and never hides behind one.
4. Lines that have different values for a protected key are never merged, even if both are numbers,
   and wherever the key is in the log. That's so before and after `f`, and a quoted value's signs count.
5. The line that's blamed for a wildcard is the one before which the position didn't have that form,
   and after which it did. For every `<*>` in the finished templates, `n` stops at that line, and it's
   among its template's saved examples.
6. Running back to a line shows just what was there when that line was first read.
7. `f` never changes the log's lines, or the line and step that the user is at, and a second `f` brings
   back the templates from before the first.
8. Reading a log drops its color codes and byte order marks and nothing else, and every line keeps its
   number. So a log gives the same screens and saved file with or without them, in UTF-8 or UTF-16.
9. A whole `\u` escape, with four hex digits of either case, never makes a word a number.
10. Saving never harms the log, and backing out of a question never loses a file or the rules. At
    “Replace the file?”, only `y` replaces it, and at “Quit without saving?”, only `y` or Ctrl-C drops
    the unsaved rules.
11. The program never says that it saved, or went back, when it didn't.
12. The screen never says that a word was lost to one that looks the same because both were shortened.

## Other rules that a user would notice

### Reading a log
- A color code doesn't separate anything: not words, nor a letter's bytes, nor the CR and LF that
  end a line. What's left of a line isn't searched again. A byte order mark is dropped in the same way.
- A blank line is a line. Blank lines are counted, and share a template with no words. A line of only
  color codes is blank, even a last one with no ending.
- An empty log is refused, as is one of a byte order mark alone. The log is read once, so lines that
  are added later aren't seen.
- Unless the log is UTF-16, a byte that isn't UTF-8 is read as `\xNN`. The digits in `\x80` to `\xff`
  don't make a word a number, even where the log spells those out itself.
- The keys come from standard input, so a log can't be piped there. `<(zcat FILE)` works as LOG.

### Words and scores
- Spaces, tabs, form feeds and lone carriage returns separate words. A word is exactly as it's
  spelled, so protecting `failed` doesn't protect `Failed` or, with fields off, `failed:`.
- A key is one word, exactly as it's spelled, so the key of `"user name": 7` is `name`.
- A log's own `<*>` or `<#>` is an ordinary word. The saved `wildcards` list tells them apart.
- Scores are rounded down to a whole percent, and a wildcard earns no points. A line with nothing to
  compare, since it's all numbers or all signs, scores 100%.

### Protections
- A protection applies to the whole log, in every position. Templates are renumbered by a replay.
- `--protect` and `--protect-field` take one word at a time. The first step's screen names each word
  that no line has, and each key that none has as a key, whatever was pressed during the first grouping.
- Two values that differ only in the amount of whitespace are the same. Inside quotes, a run of it
  counts as one space, even at either end, so `"a  b"` is `"a b"`, but `" a"` isn't `"a"`.
- A key with no value, such as one before `{` or `[`, can be protected, but that keeps nothing apart.
- With fields off, a protected field also keeps a line that has a value for it from one that has none.
  `err=""` has one, and `err=ok` has the same one as `err="ok"`.
- If several protections bar a template, the reason that's given is the leftmost, and a word comes
  before its field. But one that only the other way of splitting can see comes first.
- A protection that `f` carries over can give more templates than any command line would. To take it
  off, press `f` first.
- After `p` on a `<*>` that replaced `<#>`, the choice moves to the protected word in its new
  template, so a second `p` undoes it.

### Stepping and replaying
- A line that turns a position into `<*>` is a loss. `n`, `N` and a run stop at it with its leftmost
  lost position chosen. They don't stop where one number gave way to another, as when 200 meets 500.
  `w` still reaches those lines, and so does Enter while the position is `<#>`.
- While a large log is being grouped, only `+`, `-`, `q` and Escape work. Escape undoes the change.
  “Went back to the earlier rules.” then shows only if the grouping ends with those rules.
- After Escape has undone `f`, the word that was chosen is chosen again.

### The screen
- The split step and the tables of the upper panel show a line's words without its signs. A line of
  nothing but signs is shown there as having no words.
- A notice takes the rows that it needs from the list of templates, until the next key that isn't
  typed at a question. Its words are shortened if it needs more than four.
- The status line names the key of a word that's in a value, and takes a second row if it needs one.
- A word is shortened only if it has no room, or has more than 8,000 bytes. In the tables, the ▲
  sentence and the status line, on a terminal of 80 by 24 or more, two words that are set against
  each other keep in view the first place where they differ. A difference that can't be seen is
  passed over, as is one between two control characters, or in an accent on one.
- A table that's short of room squeezes numbers first, then other words, and the chosen one last. A
  position with no room at either edge is left out, and … stands there.
- If the ▲ sentence has no room for every loss, it starts from the chosen one and counts the others.
- The list that `w` opens widens for long words. One that still has no room shows where it differs
  from the most similar word near it.
- A control character is shown as �, and saved as it was.

### Saving and quitting
- A template's examples are its first line, its last, and each line that changed a position's form.
- A saved wildcard's `at_line` made it as it's finished, and `replaced` is the first line's word.
- With fields off, the saved file never has `fields`, even if it has `protected_fields`.
- A save asks before it replaces a file, unless that holds just what this session last saved. So one
  to a folder, a device or a pipe asks first, and is refused after `y`.
- `q` asks if the rules have changed since the last save, but Ctrl-C doesn't. For `q` and Escape, the
  rules are the threshold, the protected words and fields, and whether fields are on.
