// Picks out a message's action, lift, chair and negation. A message that could be taken in two ways
// is refused, and never guessed at. Words that aren't in the phrase table are passed over, except
// by `check_words`.
import unicode
import ./meaning { Action, Meaning, Noun }
import ./phrases { Language, Phrase, Table, Term }
import ./protocol
import ./refusal { Refusal }
import ./seats { Number }
import ./words { Word }

// A phrase or a number, which covers the words `first..end`. Something like "12a" has no term.
// `clause` is that of its last word.
data Token { term: Term?, first: Size, end: Size, clause: Size }

// A number that follows its noun. `token` is the number's.
data Mention { noun: Noun, number: Number, token: Token }

// The lifts that a stop names, and its first chair, if that number is plain.
pub data Stop { lifts: List<Number>, chair: Number? }

// Whether a phrase with that meaning begins at any word.
spec fn has_term(table: Table, language: Language, message: [Word], term: Term) -> Bool {
  any at in 0..message.size {
    table.phrases_at(message[at..], language).any(phrase => phrase.term == term)
  }
}

// Whether each word is a number, or is part of a phrase that's understood from that speaker.
pub spec fn has_only_known_words(table: Table, language: Language, text: Str) -> Bool {
  message = words.split(text)
  every at in 0..message.size { is_known(table, language, text, message, at) }
}

spec fn is_known(table: Table, language: Language, text: Str, message: [Word], at: Int) -> Bool {
  opaque
  words.visible(text, message[at].from, message[at].to).chars.any(words.is_numeral)
    or any start in 0..=at {
      table.phrases_at(message[start..], language).any(phrase => at < start + phrase.keys.size)
    }
}

// Any line with a stop phrase is a stop, however unclear the rest of it is. The one exception is a
// stop phrase inside one of the table's ways to say "do not stop", and only after a command.
pub fn find_stop(table: Table, language: Language, line: Str) -> Stop? {
  spec all_words = words.split(protocol.spoken_part(line))
  claim if has_term(table, language, all_words, :action(:stop)) {
    result is not none
      or (protocol.has_command(line) and has_term(table, language, all_words, :not_stop))
  } else {
    result is none
  }

  text = protocol.spoken_part(line)
  message = words.split(text)
  tokens = tokenize(table, language, text, message)
  has_command = protocol.has_command(line)
  exceptions = tokens.filter(token => has_command and token.term is some(:not_stop))

  // This tries every word, so that a longer phrase can't hide a stop.
  has_stop = any at in 0..message.size {
    table.phrases_at(message[at..], language).any(phrase => phrase.term is :action(:stop))
      and not exceptions.any(token => token.first <= at < token.end)
  }

  if not has_stop { return none }

  numbers = mentions(text, message, tokens)
  Stop {
    lifts: numbers.filter(mention => mention.noun is :lift).map(mention => mention.number),
    chair: first_chair(text, message, tokens, numbers),
  }
}

// Reads an instructor's line. They have no language of their own, so a stop word in any counts.
pub fn read_order(table: Table, line: Str) -> protocol.Order fails Refusal {
  // A line with a stop word is never refused. Unless it's a well-formed order, it's for every lift.
  claim every language in table.languages {
    if has_term(table, language, words.split(line), :action(:stop)) {
      succeeds and (protocol.parse_order(line) returned result or result is :stop(none))
    }
  }

  protocol.parse_order(line) catch refusal {
    message = words.split(line)
    for language in table.languages {
      if has_stop_word(table, language, message) { return :stop(none) }
    }

    fail refusal
  }
}

fn has_stop_word(table: Table, language: Language, message: [Word]) -> Bool {
  claim result == has_term(table, language, message, :action(:stop))

  any at in 0..message.size {
    table.phrases_at(message[at..], language).any(phrase => phrase.term is :action(:stop))
  }
}

// Returns the chair that a stop in these words would give.
pub fn find_chair(table: Table, language: Language, text: Str) -> Number? {
  message = words.split(text)
  tokens = tokenize(table, language, text, message)
  first_chair(text, message, tokens, mentions(text, message, tokens))
}

fn first_chair(text: Str, message: [Word], tokens: [Token], numbers: [Mention]) -> Number? {
  Mention { number, token, .. } = try numbers.first_where(mention => mention.noun is :chair)
  is_doubtful = runs_on(message, tokens, token) or is_open_ended(text, message, tokens, token)
  if is_doubtful { none } else { number }
}

// Whether another number comes next in the clause, so that this may be only the start of one, as in
// "twenty-one" or "vingt et un".
fn runs_on(message: [Word], tokens: [Token], number: Token) -> Bool {
  tokens.first_where(token => token.first >= number.end and token.term is not some(:ignored))
      is some(next)
    and next.is_number()
    and next.clause == message[number.first].clause
}

// Whether this is a number in words that nothing ends: no punctuation, and no phrase other than a
// number. The next word may be the rest of it, as in "hundert einundzwanzig", or what it counts, as
// in "one more time".
fn is_open_ended(text: Str, message: [Word], tokens: [Token], token: Token) -> Bool {
  token.term is some(:number(_))
    and not has_digit(text, message[token.first])
    and message.get(token.end)?.clause == token.clause
    and not tokens.any(next => next.first == token.end and not next.is_number())
}

// Whether a line has a negation and a phrase for start or all-clear, anywhere in it. The command
// CLEAR counts as one. Like `find_stop`, this tries every word, and doesn't mind how unclear the
// rest is.
pub fn is_warning(table: Table, language: Language, line: Str) -> Bool {
  spec all_words = words.split(line)
  spec has_negation = has_term(table, language, all_words, :negation)
    or has_term(table, language, all_words, :not_stop)
  spec has_go_ahead = has_term(table, language, all_words, :action(:start))
    or has_term(table, language, all_words, :action(:clear))
    or protocol.begins_with_clear(line)
  claim result == (has_negation and has_go_ahead)

  message = words.split(line)
  var found = List<Phrase>()
  for at in 0..message.size {
    invariant every start in 0..at {
      every phrase in table.phrases_at(message[start..], language) { found.has(phrase) }
    }

    invariant every phrase in found { has_term(table, language, message, phrase.term) }

    found.append(table.phrases_at(message[at..], language))
  }

  found.any(phrase => phrase.term is :negation | :not_stop)
    and (found.any(phrase => phrase.term is :action(:start | :clear))
      or protocol.begins_with_clear(line))
}

pub fn read(table: Table, language: Language, text: Str) -> Meaning fails Refusal {
  spec all_words = words.split(text)
  spec found = tokenize(table, language, text, all_words)

  // **Negations.** A message is only accepted if each negation is in its place, and is applied.
  claim if succeeds {
    every negation in found {
      if negation.term is some(:negation) {
        result.is_negated and any action in found {
          action.action() == result.action and belongs_to(all_words, negation, action)
        }
      }
    }
  }

  // None is made up, and "do not stop" is only ever overruled by a stop.
  claim if succeeds and result.is_negated {
    found.any(token => token.term is some(:negation | :not_stop))
  }

  claim if succeeds and found.any(token => token.term is some(:not_stop)) {
    result.action is :stop
      and (result.is_negated or found.any(token => token.term is some(:action(:stop))))
  }

  // **Numbers.** None that's in words is accepted if it runs on into a word that the table lacks.
  claim if succeeds {
    every number in found {
      if number.term is some(:number(_))
          and not has_digit(text, all_words[number.first])
          and all_words.get(number.end)?.clause == number.clause {
        table.phrases_at(all_words[number.end..], language)
          .any(phrase => phrase.term is not :number(_))
      }
    }
  }

  if text.chars.any(c => c == words.unreadable) { fail Refusal.unreadable }
  if text.chars.any(c => c is '?' | '¿' | '？' | '؟') { fail Refusal.question }
  message = words.split(text)
  tokens = tokenize(table, language, text, message)
  action = only_action(tokens)

  numbers = mentions(text, message, tokens)
  if numbers.size != tokens.count(token => token.is_number()) { fail Refusal.loose_number }
  if tokens.any(token => is_open_ended(text, message, tokens, token)) { fail Refusal.open_number }

  chair = only_number(numbers, :chair)
  if chair is none and tokens.any(token => token.term is some(:noun(:chair))) {
    fail Refusal.no_chair
  }

  has_negation = is_negated(message, tokens)
  if tokens.any(token => is_doubtful_negation(table, language, text, message, tokens, token)) {
    fail Refusal.maybe_negation
  }

  Meaning { action, is_negated: has_negation, lift: only_number(numbers, :lift), chair }
}

// Reads `text`, the words of a say-back or an all-clear. A longer phrase such as "no problem" can
// hide a negation from `read`, but a line that's a warning mustn't pass for a go-ahead.
pub fn read_reply(table: Table, language: Language, line: Str, text: Str) -> Meaning fails Refusal {
  meaning = read(table, language, text)
  if meaning.is_go_ahead() and is_warning(table, language, line) { fail Refusal.loose_negation }
  meaning
}

// Fails at the first word that's neither a number nor in a phrase. A message that helps to start a
// lift has to pass this, since such a word may be "almost" or "later".
pub fn check_words(table: Table, language: Language, text: Str) fails Refusal {
  claim if succeeds { has_only_known_words(table, language, text) }

  message = words.split(text)
  tokens = tokenize(table, language, text, message)
  for at, word in message {
    if not tokens.any(token => token.first <= at < token.end) {
      fail Refusal.unknown_word(words.visible(text, word.from, word.to))
    }
  }
}

// Returns the message with another number wherever it gives that noun's. So that the change doesn't
// stand out, a number in words stays in words if the table has them.
pub fn with_number(
  table: Table,
  language: Language,
  text: Str,
  noun: Noun,
  number: Number,
) -> Text {
  message = words.split(text)
  var changed = "", done: Size = 0
  for mention in mentions(text, message, tokenize(table, language, text, message)) {
    if mention.noun != noun { continue }
    (first, last) = (message[mention.token.first], message[mention.token.end - 1])
    spelled_out = if has_digit(text, first) {
      none
    } else {
      table.wording(:number(number), language)
    }

    changed.add(words.part(text, done, first.from))
    changed.add(spelled_out else "{number}")
    done = last.to
  }

  changed + words.part(text, done, text.size)
}

// Where foreign languages share a phrase, a negation wins, and any meaning wins over none.
table precedence(term: Term) -> Int {
  :negation => 2
  :ignored  => 0
  else      => 1
}

// Whether a negation that begins at that word has a token, or is part of another phrase that begins
// earlier or ends later.
spec fn accounts_for(tokens: [Token], at: Int, negation: Phrase) -> Bool {
  any token in tokens {
    token.first <= at < token.end
      and (token.term is some(:negation) or token.first < at or token.end > at + negation.keys.size)
  }
}

// Whether a token is a number, or else has the meaning of a phrase that begins where it does.
spec fn is_in_table(table: Table, language: Language, message: [Word], token: Token) -> Bool {
  token.first < message.size
    and (token.term is none | some(:number(_))
      or table.phrases_at(message[token.first..], language)
        .any(phrase => phrase.term == token.term))
}

// At each word, the longest phrase wins.
fn tokenize(table: Table, language: Language, text: Str, message: [Word]) -> List<Token> {
  // No negation is passed over.
  claim every start in 0..message.size {
    every phrase in table.phrases_at(message[start..], language) {
      if phrase.term is :negation { accounts_for(result, start, phrase) }
    }
  }

  // No meaning is made up.
  claim every token in result { is_in_table(table, language, message, token) }

  // No token covers a word that the table lacks.
  claim every token in result {
    token.end <= message.size
      and every at in token.first..token.end { is_known(table, language, text, message, at) }
  }

  var tokens = List<Token>(), at: Size = 0
  while at < message.size {
    word = message[at]
    found = table.phrases_at(message[at..], language)
    if found.max_by(phrase => (phrase.keys.size, precedence(phrase.term))) is some(longest) {
      end = at + longest.keys.size
      tokens.push(Token { term: longest.term, first: at, end, clause: message[end - 1].clause })
      at = end
      continue
    }

    spelling = words.visible(text, word.from, word.to)
    if spelling.chars.any(words.is_numeral) {
      term = number_in_digits(spelling).map(number => Term.number(number))
      tokens.push(Token { term, first: at, end: at + 1, clause: word.clause })
    }

    at += 1
  }

  tokens
}

fn has_digit(text: Str, word: Word) -> Bool {
  words.part(text, word.from, word.to).chars.any(words.is_numeral)
}

// The digits may be in any script.
fn number_in_digits(spelling: Str) -> Number? {
  var number: Number = 0
  for c in spelling.chars {
    number = try Number.of(number * 10 + try unicode.digit_value(c))
  }

  number
}

fn Token.is_number(self) -> Bool { @term is none | some(:number(_)) }

fn Token.action(self) -> Action? {
  match try @term {
    :action(action) => action
    :not_stop => :stop
    :negation | :noun(_) | :number(_) | :ignored => none
  }
}

fn only_action(tokens: [Token]) -> Action {
  claim if succeeds {
    every token in tokens { token.action() is none or token.action() == result }
  }

  actions = tokens.filter_map(token => token.action())
  first = actions.first() else fail Refusal.no_action
  if actions.any(action => action != first) { fail Refusal.two_actions }
  first
}

fn mentions(text: Str, message: [Word], tokens: [Token]) -> List<Mention> {
  var found = List<Mention>()
  for i in 1..tokens.size {
    (before, token) = (tokens[i - 1], tokens[i])
    if before.term is some(:noun(noun))
        and token.term is some(:number(number))
        and before.end == token.first
        and not is_cut_off(text, message, before, token) {
      found.push(Mention { noun, number, token })
    }
  }

  found
}

// Whether a number begins a new thought, and only happens to follow the noun, as in "Stop the lift!
// 2 people fell". It doesn't if it stands alone, or after a label such as "lift #" or "Lift Nr.".
fn is_cut_off(text: Str, message: [Word], noun: Token, number: Token) -> Bool {
  if number.clause == noun.clause or message.get(number.end)?.clause != number.clause {
    return false
  }

  gap = words.visible(text, message[noun.end - 1].to, message[number.first].from)
  is_abbreviation = noun.end - noun.first > 1 and unicode.trim(gap) == "."
  is_label = gap.chars.all(c => c.is_space() or c is '#' | '№' | '°' | ':')
  not (is_abbreviation or is_label)
}

fn only_number(numbers: [Mention], noun: Noun) -> Number? {
  first = try numbers.first_where(mention => mention.noun == noun)
  if numbers.any(other => other.noun == noun and other.number != first.number) {
    fail Refusal.two_numbers
  }

  first.number
}

// README.md's rule, for the claims: a negation is in the action's clause, and is right before the
// action, right after it, or last in that clause.
spec fn belongs_to(message: [Word], negation: Token, action: Token) -> Bool {
  is_last = negation.end >= message.size or message[negation.end].clause != action.clause
  negation.clause == action.clause
    and (negation.end == action.first or action.end == negation.first or is_last)
}

// There may be a negation on each side of the action, as in "ne ralentissez pas", but two on one
// side could cancel.
fn is_negated(message: [Word], tokens: [Token]) -> Bool {
  // A message with no negation isn't refused, and nor is one whose only negation is in its place.
  claim if not tokens.any(token => token.term is some(:negation)) { succeeds }
  claim if tokens.filter(token => token.term is some(:negation)) is [negation]
      and tokens.filter(token => token.action() is not none) is [action]
      and action.term is some(:action(_)) {
    succeeds == belongs_to(message, negation, action)
  }

  // What `read` claims of negations comes from these two.
  claim if succeeds {
    every negation in tokens {
      if negation.term is some(:negation) {
        result and any action in tokens {
          action.action() is not none and belongs_to(message, negation, action)
        }
      }
    }
  }

  claim if succeeds and not result and tokens.any(token => token.term is some(:not_stop)) {
    tokens.any(token => token.term is some(:action(_)))
  }

  negations = tokens.filter(token => token.term is some(:negation))
  actions = tokens.filter(token => token.action() is not none)
  if negations.is_empty() { return actions.all(token => token.term is some(:not_stop)) }

  [action] = actions else fail Refusal.loose_negation
  before = negations.count(negation => negation.first < action.first)
  is_plain = action.term is not some(:not_stop)
    and negations.all(negation => is_in_place(message, negation, action))
    and before <= 1
    and negations.size - before <= 1
  if not is_plain { fail Refusal.loose_negation }
  true
}

// A negation counts right before the action, right after it, or as the last word of its clause.
// Anywhere else it may belong to something else, as in "No, slow down" and "slow lift 3 no rush".
fn is_in_place(message: [Word], negation: Token, action: Token) -> Bool {
  ends_clause = message.get(negation.end)?.clause != negation.clause
  negation.clause == action.clause
    and (negation.end == action.first or negation.first == action.end or ends_clause)
}

// Whether this only may be a negation. It may be part of a longer word, as in "non-skiers", or an
// ordinary word of the speaker's or the action's language, as in "Kind in Not helfen".
fn is_doubtful_negation(
  table: Table,
  language: Language,
  text: Str,
  message: [Word],
  tokens: [Token],
  token: Token,
) -> Bool {
  if token.term is not some(:negation) { return false }
  if words.has_hyphen_before(text, message, token.first)
      or words.has_hyphen_before(text, message, token.end) {
    return true
  }

  in_use = [language] + tokens
    .filter(other => other.action() is not none)
    .flat_map(action => action.languages(table, message))
  not token.languages(table, message).any(its => in_use.has(its))
}

fn Token.languages(self, table: Table, message: [Word]) -> List<Language> {
  table.languages_of(message[@first..@end], @term else return [])
}
