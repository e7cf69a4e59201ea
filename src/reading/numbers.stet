// Which numbers are a lift's or a chair's.
part of reading

// A number that follows its noun. `token` is the number's.
data Mention { noun: Noun, number: Number, token: Token }

fn Message.mentions(self) -> List<Mention> {
  var found = List<Mention>()
  for i in 1..@tokens.size {
    (before, token) = (@tokens[i - 1], @tokens[i])
    if before.term is some(:noun(noun))
        and token.term is some(:number(number))
        and before.end == token.first
        and not @is_cut_off(before, token) {
      found.push(Mention { noun, number, token })
    }
  }

  found
}

// Whether a number begins a new thought, and only happens to follow the noun, as in "Stop the lift!
// 2 people fell". It doesn't if it stands alone, or after a label such as "lift #" or "Lift Nr.".
fn Message.is_cut_off(self, noun: Token, number: Token) -> Bool {
  if number.clause == noun.clause or @words.get(number.end)?.clause != number.clause {
    return false
  }

  gap = words.visible(@text, @words[noun.end - 1].to, @words[number.first].from)
  is_abbreviation = noun.end - noun.first > 1 and unicode.trim(gap) == "."
  is_label = gap.chars.all(c => c.is_space() or c is '#' | '№' | '°' | ':')
  not (is_abbreviation or is_label)
}

fn only_number(numbers: [Mention], noun: Noun) -> Number? {
  first = try numbers.first_where(mention => mention.noun == noun)
  if numbers.any(other => other.noun == noun and other.number != first.number) {
    fail Refusal.two_numbers
  }

  first.number
}

// Whether this is a number in words that nothing ends: no punctuation, and no phrase other than a
// number. The next word may be the rest of it, as in "hundert einundzwanzig", or what it counts, as
// in "one more time".
fn Message.runs_on(self, token: Token) -> Bool {
  token.term is some(:number(_))
    and not @is_in_digits(token)
    and @words.get(token.end)?.clause == token.clause
    and not @tokens.any(next => next.first == token.end and not next.is_number())
}

// Whether another number comes next in the clause, so that this may be only the start of one, as in
// "twenty-one" or "vingt et un".
fn Message.is_before_another_number(self, number: Token) -> Bool {
  @tokens.first_where(token => token.first >= number.end and token.term is not some(:ignored))
      is some(next)
    and next.is_number()
    and next.clause == @words[number.first].clause
}

fn Message.is_in_digits(self, number: Token) -> Bool {
  word = @words[number.first]
  words.part(@text, word.from, word.to).chars.any(words.is_numeral)
}

// Returns the message with another number wherever it gives that noun's. So that the change doesn't
// stand out, a number in words stays in words if the table has them.
pub fn Message.with_number(self, noun: Noun, number: Number) -> Text {
  var changed = "", done: Size = 0
  for mention in @mentions() {
    if mention.noun != noun { continue }
    (first, last) = (@words[mention.token.first], @words[mention.token.end - 1])
    spelled_out = if @is_in_digits(mention.token) {
      none
    } else {
      @table.wording(:number(number), @language)
    }

    changed.add(words.part(@text, done, first.from))
    changed.add(spelled_out else "{number}")
    done = last.to
  }

  changed + words.part(@text, done, @text.size)
}
