// A message, and the phrases and numbers that are found in it.
part of reading

// What a trainee said in their own words. It's split and looked up once, for all the rules.
pub type Message {
  table: read Table,
  language: Language,  // The speaker's.
  pub readonly text: Str,
  words: List<Word>,
  tokens: List<Token>,
}
  // No meaning is made up.
  claim every token in @tokens { is_in_table(@table, @language, @words, token) }
  // No token covers a word that the table lacks.
  claim every token in @tokens {
    token.end <= @words.size
      and every at in token.first..token.end { is_known(@table, @language, @text, @words, at) }
  }

// At each word, the longest phrase wins.
pub fn Message.new(table: Table, language: Language, text: Str) -> Message {
  from table, text

  claim identical(result.table, table) and result.language == language and result.text == text
  claim result.words == words.split(text)

  // No negation is passed over.
  claim every start in 0..result.words.size {
    every phrase in table.phrases_at(result.words[start..], language) {
      if phrase.term is :negation { accounts_for(result.tokens, start, phrase) }
    }
  }

  spoken = words.split(text)
  var tokens = List<Token>(), at: Size = 0
  while at < spoken.size {
    word = spoken[at]
    found = table.phrases_at(spoken[at..], language)
    if found.max_by(phrase => (phrase.keys.size, precedence(phrase.term))) is some(longest) {
      end = at + longest.keys.size
      tokens.push(Token { term: longest.term, first: at, end, clause: spoken[end - 1].clause })
      at = end
      continue
    }

    spelling = words.visible(text, word.from, word.to)
    if spelling.chars.any(words.is_numeral) {
      term = number_in_digits(spelling).map(number => Term.number(number))
      tokens.push(Token { term, first: at, end: at + 1, clause: word.clause })
    }

    at += 1
  }

  Message { table, language, text, words: spoken, tokens }
}

// Where foreign languages share a phrase, a negation wins, and any meaning wins over none.
table precedence(term: Term) -> Int {
  :negation => 2
  :ignored  => 0
  else      => 1
}

// The digits may be in any script.
fn number_in_digits(spelling: Str) -> Number? {
  var number: Number = 0
  for c in spelling.chars {
    number = try Number.of(number * 10 + try unicode.digit_value(c))
  }

  number
}

// A phrase or a number, which covers the words `first..end`. Something like "12a" has no term.
// `clause` is that of its last word.
data Token { term: Term?, first: Size, end: Size, clause: Size }

fn Token.is_number(self) -> Bool { @term is none | some(:number(_)) }

fn Token.action(self) -> Action? {
  match try @term {
    :action(action) => action
    :not_stop => :stop
    :negation | :noun(_) | :number(_) | :ignored => none
  }
}

// ## Terms for the claims

// Whether a phrase with that meaning begins at any word.
spec fn has_term(table: Table, language: Language, spoken: [Word], term: Term) -> Bool {
  any at in 0..spoken.size {
    table.phrases_at(spoken[at..], language).any(phrase => phrase.term == term)
  }
}

spec fn is_known(table: Table, language: Language, text: Str, spoken: [Word], at: Int) -> Bool {
  opaque
  words.visible(text, spoken[at].from, spoken[at].to).chars.any(words.is_numeral)
    or any start in 0..=at {
      table.phrases_at(spoken[start..], language).any(phrase => at < start + phrase.keys.size)
    }
}

// Whether a negation that begins at that word has a token, or is part of another phrase that begins
// earlier or ends later.
spec fn accounts_for(tokens: [Token], at: Int, negation: Phrase) -> Bool {
  any token in tokens {
    token.first <= at < token.end
      and (token.term is some(:negation) or token.first < at or token.end > at + negation.keys.size)
  }
}

// Whether a token is a number, or else has the meaning of a phrase that begins where it does.
spec fn is_in_table(table: Table, language: Language, spoken: [Word], token: Token) -> Bool {
  token.first < spoken.size
    and (token.term is none | some(:number(_))
      or table.phrases_at(spoken[token.first..], language).any(phrase => phrase.term == token.term))
}
