// Which lines are warnings, such as "not clear" and "do not start".
part of reading

// Whether a line has a negation and a phrase for start or all-clear, anywhere in it. The command
// CLEAR counts as one. Like `find_stop`, this tries every word, and doesn't mind how unclear the
// rest is.
pub fn Line.is_warning(self) -> Bool {
  spec has_negation = @has_term(:negation) or @has_term(:not_stop)
  spec has_go_ahead =
    @has_term(:action(:start)) or @has_term(:action(:clear)) or protocol.begins_with_clear(@text)
  claim result == (has_negation and has_go_ahead)

  Message { table, language, .. } = @message
  spoken = words.split(@text)
  var found = List<Phrase>()
  for at in 0..spoken.size {
    invariant every start in 0..at {
      every phrase in table.phrases_at(spoken[start..], language) { found.has(phrase) }
    }

    invariant every phrase in found { has_term(table, language, spoken, phrase.term) }

    found.append(table.phrases_at(spoken[at..], language))
  }

  found.any(phrase => phrase.term is :negation | :not_stop)
    and (found.any(phrase => phrase.term is :action(:start | :clear))
      or protocol.begins_with_clear(@text))
}

// This looks at the whole line, with its command.
spec fn Line.has_term(self, term: Term) -> Bool {
  has_term(@message.table, @message.language, words.split(@text), term)
}

// Reads the words of a say-back or an all-clear. A longer phrase such as "no problem" can hide a
// negation from `read`, but a line that's a warning mustn't pass for a go-ahead.
pub fn Line.read_reply(self) -> Meaning fails Refusal {
  meaning = @message.read()
  if meaning.is_go_ahead() and @is_warning() { fail Refusal.loose_negation }
  meaning
}
