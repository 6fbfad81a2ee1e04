// A grouping that's under way, and the notice that shows once it ends.
import ./fields
import ./grouping { Rules }
import ./sentence { Sentence }

// A `change` has what its key says of it. A new threshold leaves the cause as it was.
pub type Cause = change(Sentence) | escape

pub data Replay {
  // The line whose template will be chosen at the end.
  anchor: Size,
  // The rules that Escape goes back to.
  rules_before: Rules,
  cause: Cause = :change(Sentence()),
  // Only the session's first grouping has one, and no key takes it away.
  warning: Sentence = Sentence(),
}

// Returns all that's said when the grouping ends with these rules. They needn't be the ones that
// Escape went back to, since the threshold can change again after it.
pub fn Replay.notice(self, rules: Rules) -> Sentence {
  match @cause {
    :change(news) => @warning.then(news)
    :escape if rules == @rules_before => @warning.then(Sentence("Went back to the earlier rules."))
    :escape => @warning
  }
}

// A misspelled word or key would protect nothing, and look as if it did. The sentence is empty if
// every protected one is in the log.
pub fn warn_of_unused_rules(lines: [Text], rules: Rules) -> Sentence {
  words =
    rules.protected.filter(word => not lines.any(line => rules.splitting.has_word(line, word)))
  keys = rules.protected_fields.filter(key => not lines.any(line => fields.has_key(line, key)))
  warn_of("No line has ", words, " as a whole word.")
    .then(warn_of("No line has ", keys, " as a key."))
}

// Without fields, a protected `failed` doesn't protect `result=failed`, and would look as if it
// did.
pub fn warn_of_buried_words(lines: [Text], rules: Rules) -> Sentence {
  buried = rules.protected.filter(word => lines.any(line => fields.touches_sign(line, word)))
  warn_of("Protecting ", buried, " now works only between spaces.")
}

// Lists the words as “a” or “b”. With no words, there's nothing to say.
fn warn_of(start: Str, words: Set<Text>, end: Str) -> Sentence {
  if words.is_empty() { return Sentence() }

  var warning = Sentence(start)
  for index, word in words {
    if index > 0 { warning = warning.add(" or ") }
    warning = warning.quote(word)
  }

  warning.add(end)
}
