# Notes

## Rules that must always hold
Each holds with fields on or off. Here, “with `--fields`” means while they're on, by the option or `f`.

1. Every line belongs to exactly one template.
2. A line still fits its template after later merges.
3. The templates' counts add up to the lines read, on the screen and in the saved file.
4. Lines that differ in a protected word are never merged. They differ in it if one has the word
   where the other has something else. So it never becomes a wildcard, and never hides behind one.
5. The line that's blamed for a wildcard is the one before which the position didn't have that form,
   and after which it did.
6. Running back to a line shows just what was there when that line was first read.
7. Saving never harms the log.
8. Every `<*>` in the finished templates was made by a line at which `n` stops, and that line is
   among its template's saved examples.
9. The screen never says that a word was lost to one that looks the same because both were shortened.
10. A log gives the same screens and saved file with or without color codes and byte order marks,
    in UTF-8 or UTF-16.
11. Reading a log drops nothing else from a line, and every line keeps its number. A CR before a
    color code and LF belongs to the line's ending.
12. Backing out of a question never loses a file or the rules. At “Replace the file?”, only `y`
    replaces it, and at “Quit without saving?”, only `y` or Ctrl-C drops the unsaved rules.
13. With `--fields`, putting a line's words back in its template's wildcards gives that line, apart
    from the amount of whitespace. No key or sign is ever lost.
14. Lines that have different values for a protected key are never merged, even if both are numbers,
    and wherever the key is in the log. That's so before and after `f`, and a quoted value's signs count.
15. `f` never changes the log's lines, or the line and step that the user is at.
16. A second `f` brings back the templates from before the first.
17. In a session without `f`, the templates and the saved file are just what the options and the other
    keys make them.
18. A whole `\u` escape, with four hex digits of either case, never makes a word a number.
19. The program never says that it saved, or went back, when it didn't.

## Other rules that a user would notice
- Without `--fields`, a word is whatever lies between spaces or tabs, exactly as it's spelled. So
  protecting `failed` doesn't protect `failed:`, `Failed` or `status=failed`.
- With `--fields`, signs separate words too, and a line is scored only against templates of its own
  shape. A key is one word, exactly as it's spelled, so the key of `"user name": 7` is `name`.
- Two values that differ only in the amount of whitespace are the same. Inside quotes, a run of it
  counts as one space, even at either end, so `"a  b"` is `"a b"`, but `" a"` isn't `"a"`.
- A key with no value, such as one before `{` or `[`, can be protected, but that keeps nothing apart.
- The split step and the tables of the upper panel show a line's words without its signs. A line of
  nothing but signs is shown there as having no words, and scores 100% against its own shape.
- A form feed or a lone carriage return separates words too.
- A color code doesn't separate anything: not words, nor a letter's bytes, nor the CR and LF that
  end a line. What's left of a line isn't searched again.
- A blank line is a line. Blank lines are counted, and share a template with no words. A line of only
  color codes is blank, even a last one with no ending.
- A byte order mark is dropped just as a color code is, but a log of one mark alone is empty.
- Scores are rounded down to a whole percent, and the oldest template wins a tie.
- A line that's barred from its best template goes to the next best that reaches the threshold.
- A wildcard earns no points. A line with nothing to compare, since it's all numbers, scores 100%.
- A line that turns a position into `<*>` is a loss, whether that held a word or `<#>`. `n`, `N` and
  a run stop at it, with its leftmost lost position chosen.
- `n`, `N` and a run don't stop where one number gave way to another, as when 200 meets 500. `w`
  still reaches those lines, and so does Enter while the position is `<#>`.
- After `p` on a `<*>` that replaced `<#>`, the choice moves to the protected word in its new
  template, so a second `p` undoes it.
- A protection applies to the whole log, in every position. Templates are renumbered by a replay.
- `--protect` and `--protect-field` take one word at a time, and with `--fields` that's one of its
  words. The first step's screen names each word that no line has, and each key that none has as a key,
  whatever was pressed during the first grouping.
- A protected field is a rule like the others, for Escape and for `q`. If a protected word and a
  protected field both bar a template, the reason that's given is the leftmost, or else the word. But
  one that only the other way of splitting can see comes first.
- A protection that `f` carries over goes on keeping lines apart, so there can be more templates than
  any command line would give.
- With fields off, a protected field also keeps a line that has a value for it from one that has none.
  `err=""` has one, and `err=ok` has the same one as `err="ok"`. The saved file then has
  `protected_fields`, but not `fields`.
- With fields on, a protected word that has signs is still looked for between spaces. To take off that
  protection, or a field's while fields are off, press `f` first.
- After Escape has undone `f`, the word that was chosen is chosen again.
- A notice takes the rows that it needs from the list of templates, until the next key that isn't
  typed at a question. Its words are shortened if it needs more than four.
- The status line names the key of a word that's in a value, and takes a second row if it needs one.
- A template's examples are its first line, its last, and each line that changed a position's form.
- A saved wildcard's `at_line` made it as it's finished, and `replaced` is the first line's word.
- A word is shortened only if it has no room, or has more than 8,000 bytes. In the tables, the ▲
  sentence and the status line, on a terminal of 80 by 24 or more, two words that are set against
  each other keep in view the first place where they differ. A difference that can't be seen is
  passed over, as is one between two control characters, or in an accent on one.
- A table that's short of room squeezes numbers first, then other words, and the chosen one last. A
  position with no room at either edge is left out, and … stands there.
- If the ▲ sentence has no room for every loss, it starts from the chosen one and counts the others.
- The list that `w` opens widens for long words. One that still has no room shows where it differs
  from the most similar word near it.
- A log's own `<*>` or `<#>` is an ordinary word. The saved `wildcards` list tells them apart.
- A save asks before it replaces a file, unless that holds just what this session last saved. `q`
  asks if the rules have changed since the last save, but Ctrl-C doesn't.
- A save to a device or a pipe first asks “Replace the file?”, and is refused after `y`.
- While a large log is being grouped, only `+`, `-`, `q` and Escape work. Escape undoes the change.
  “Went back to the earlier rules.” then shows only if the grouping ends with those rules.
- Unless the log is UTF-16, a byte that isn't UTF-8 is read as `\xNN`. The digits in `\x80` to `\xff`
  don't make a word a number, even where the log spells those out itself.
- A control character is shown as �, and saved as it was.
- The keys come from standard input, so a log can't be piped there. `<(zcat FILE)` works as LOG.
- An empty log is refused. The log is read once, so lines that are added later aren't seen.
