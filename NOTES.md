# Notes

## Open questions about the spec
- **What is a word?** Whatever lies between spaces or tabs, exactly as it's spelled. So protecting
  `failed` doesn't protect `failed:`, `Failed` or `status=failed`.
- **What does "differ in a protected word" mean?** One line has the word where the other has
  something else. So a protected word never becomes a wildcard, and never hides behind one.
- **Is a blank line a line?** Yes. Blank lines are counted, and share a template with no words.

## Rules that must always hold
1. Every line belongs to exactly one template.
2. A line still fits its template after later merges.
3. The templates' counts add up to the lines read, on the screen and in the saved file.
4. Lines that differ in a protected word are never merged.
5. The line that's blamed for a wildcard is the very one that made it.
6. Running back to a line shows just what was there when that line was first read.
7. Saving never harms the log.
