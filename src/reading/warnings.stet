// Which lines are warnings, such as "not clear" and "do not start".
part of reading

// Whether a line has a negation and a phrase for start or all-clear, anywhere in it. The command
// CLEAR counts as one. Like `find_stop`, this tries every word, and doesn't mind how unclear the
// rest is.
pub fn is_warning(table: Table, language: Language, line: Str) -> Bool {
  spec all_words = words.split(line)
  spec has_negation = has_term(table, language, all_words, :negation)
    or has_term(table, language, all_words, :not_stop)
  spec has_go_ahead = has_term(table, language, all_words, :action(:start))
    or has_term(table, language, all_words, :action(:clear))
    or protocol.begins_with_clear(line)
  claim result == (has_negation and has_go_ahead)

  spoken = words.split(line)
  var found = List<Phrase>()
  for at in 0..spoken.size {
    invariant every start in 0..at {
      every phrase in table.phrases_at(spoken[start..], language) { found.has(phrase) }
    }

    invariant every phrase in found { has_term(table, language, spoken, phrase.term) }

    found.append(table.phrases_at(spoken[at..], language))
  }

  found.any(phrase => phrase.term is :negation | :not_stop)
    and (found.any(phrase => phrase.term is :action(:start | :clear))
      or protocol.begins_with_clear(line))
}

// Reads the words of a say-back or an all-clear. A longer phrase such as "no problem" can
// hide a negation from `read`, but a line that's a warning mustn't pass for a go-ahead.
pub fn Message.read_reply(self, line: Str) -> Meaning fails Refusal {
  meaning = @read()
  if meaning.is_go_ahead() and is_warning(@table, @language, line) { fail Refusal.loose_negation }
  meaning
}
