// Lemmas about splitting text into words.
part of log

pub proof fn splits_into_words(text: [u8]) {
  decreases text.size
  claim every word in text.word_list() { is_word(word) }

  start = text.word_start(0)
  if start < text.size { splits_into_words(text[text.word_end(start + 1)..]) }
}

// Words that are joined by spaces split into the same words.
pub proof fn joined_words_split(words: [[u8]]) {
  require every word in words { is_word(word) }
  decreases words.size
  claim words.join(" ").word_list() == words

  if words.size == 0 { return }
  (rest, last) = (words[..words.size - 1], words[words.size - 1])
  word_splits_alone(last)
  if rest.size > 0 {
    joined_words_split(rest)
    space_separates(rest.join(" "), last)
  }
}

proof fn word_splits_alone(word: [u8]) {
  require is_word(word)
  claim word.word_list() == [word]

  prove word.word_start(0) == 0
  prove word.word_end(1) == word.size
}

proof fn space_separates(left: [u8], right: [u8]) {
  decreases left.size
  claim (left + " " + right).word_list() == left.word_list() + right.word_list()

  whole = left + " " + right
  start = left.word_start(0)
  if start == left.size {
    from = right.word_start(0)
    prove whole.word_start(0) == left.size + 1 + from
    if from < right.size {
      end = right.word_end(from + 1)
      prove whole.word_end(left.size + from + 2) == left.size + 1 + end
      prove whole[left.size + 1 + end..] == right[end..]
      prove whole[left.size + 1 + from..left.size + 1 + end] == right[from..end]
    }
  } else {
    end = left.word_end(start + 1)
    prove whole.word_start(0) == start
    prove whole.word_end(start + 1) == end
    prove whole[end..] == left[end..] + " " + right
    prove whole[start..end] == left[start..end]
    space_separates(left[end..], right)
  }
}
