// Which lines are stops, and which lifts and chair they name.
part of reading

// The lifts that a stop names, and its first chair, if that number is plain.
pub data Stop { lifts: List<Number>, chair: Number? }

// Any line with a stop phrase is a stop, however unclear the rest of it is. The one exception is a
// stop phrase inside one of the table's ways to say "do not stop", and only after a command.
pub fn Line.find_stop(self) -> Stop? {
  claim if @message.has_term(:action(:stop)) {
    result is not none or (@command is not :malformed(_) and @message.has_term(:not_stop))
  } else {
    result is none
  }

  if not @message.is_stop(has_command: @command is not :malformed(_)) { return none }

  numbers = @message.mentions()
  Stop {
    lifts: numbers.filter(mention => mention.noun is :lift).map(mention => mention.number),
    chair: @message.first_chair(numbers),
  }
}

spec fn Message.has_term(self, term: Term) -> Bool { has_term(@table, @language, @words, term) }

// This tries every word, so that a longer phrase can't hide a stop.
fn Message.is_stop(self, has_command: Bool) -> Bool {
  exceptions = @tokens.filter(token => has_command and token.term is some(:not_stop))
  any at in 0..@words.size {
    begins_with_stop(@table, @language, @words[at..])
      and not exceptions.any(token => token.first <= at < token.end)
  }
}

fn begins_with_stop(table: Table, language: Language, spoken: [Word]) -> Bool {
  table.phrases_at(spoken, language).any(phrase => phrase.term is :action(:stop))
}

// Returns the chair that a stop in these words would give.
pub fn Message.find_chair(self) -> Number? { @first_chair(@mentions()) }

fn Message.first_chair(self, numbers: [Mention]) -> Number? {
  Mention { number, token, .. } = try numbers.first_where(mention => mention.noun is :chair)
  if @is_before_another_number(token) or @runs_on(token) { none } else { number }
}

// Reads an instructor's line. They have no language of their own, so a stop word in any counts.
pub fn read_order(table: Table, line: Str) -> protocol.Order fails Refusal {
  // A line with a stop word is never refused. Unless it's a well-formed order, it's for every lift.
  claim every language in table.languages {
    if has_term(table, language, words.split(line), :action(:stop)) {
      succeeds and (protocol.parse_order(line) returned result or result is :stop(none))
    }
  }

  protocol.parse_order(line) catch refusal {
    spoken = words.split(line)
    for language in table.languages {
      if has_stop_word(table, language, spoken) { return :stop(none) }
    }

    fail refusal
  }
}

fn has_stop_word(table: Table, language: Language, spoken: [Word]) -> Bool {
  claim result == has_term(table, language, spoken, :action(:stop))

  any at in 0..spoken.size { begins_with_stop(table, language, spoken[at..]) }
}
