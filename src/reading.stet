// Picks out a message's action, lift, chair and negation. It goes by the phrase table and by where
// words stand, and knows no grammar. So it refuses the kinds of wording that are known to mislead
// it, but can still misread a sentence, as README.md's limits show.
part reading/messages, reading/stops, reading/warnings, reading/numbers, reading/negations

import unicode
import ./meaning { Action, Meaning, Noun }
import ./phrases { Language, Phrase, Table, Term }
import ./protocol { Command }
import ./refusal { Refusal }
import ./seats { Number }
import ./words { Word }

// A trainee's line. It's parsed once, into its command and the message that follows.
pub type Line { text: Str, pub readonly command: Command, pub readonly message: Message }

pub fn Line.new(table: Table, language: Language, text: Str) -> Line {
  from table, text

  spec parsed = protocol.parse_line(text)
  claim result.text == text and result.command == parsed.0
  claim identical(result.message, Message(table, language, parsed.1))

  (command, spoken) = protocol.parse_line(text)
  Line { text, command, message: Message(table, language, spoken) }
}

// The order of the checks decides which refusal a message with several faults gets.
pub fn Message.read(self) -> Meaning fails Refusal {
  // **Negations.** A message is only accepted if each negation is in its place, and is applied.
  claim if succeeds {
    every negation in @tokens {
      if negation.term is some(:negation) {
        result.is_negated and any action in @tokens {
          action.action() == result.action and belongs_to(@words, negation, action)
        }
      }
    }
  }

  // None is made up, and "do not stop" is only ever overruled by a stop.
  claim if succeeds and result.is_negated {
    @tokens.any(token => token.term is some(:negation | :not_stop))
  }

  claim if succeeds and @tokens.any(token => token.term is some(:not_stop)) {
    result.action is :stop
      and (result.is_negated or @tokens.any(token => token.term is some(:action(:stop))))
  }

  // **Numbers.** None that's in words is accepted if it runs on into a word that the table lacks.
  claim if succeeds {
    every number in @tokens {
      if number.term is some(:number(_))
          and not @is_in_digits(number)
          and @words.get(number.end)?.clause == number.clause {
        @table.phrases_at(@words[number.end..], @language)
          .any(phrase => phrase.term is not :number(_))
      }
    }
  }

  if @text.chars.any(c => c == words.unreadable) { fail Refusal.unreadable }
  if @text.chars.any(c => c is '?' | '¿' | '？' | '؟') { fail Refusal.question }
  action = @only_action()

  numbers = @mentions()
  if numbers.size != @tokens.count(token => token.is_number()) { fail Refusal.loose_number }
  if @tokens.any(token => @runs_on(token)) { fail Refusal.run_on_number }

  chair = only_number(numbers, :chair)
  if chair is none and @tokens.any(token => token.term is some(:noun(:chair))) {
    fail Refusal.no_chair
  }

  is_negated = @is_negated()
  if @tokens.any(token => @is_doubtful_negation(token)) { fail Refusal.maybe_negation }

  Meaning { action, is_negated, lift: only_number(numbers, :lift), chair }
}

fn Message.only_action(self) -> Action {
  claim if succeeds {
    every token in @tokens { token.action() is none or token.action() == result }
  }

  actions = @tokens.filter_map(token => token.action())
  first = actions.first() else fail Refusal.no_action
  if actions.any(action => action != first) { fail Refusal.two_actions }
  first
}

// Fails at the first word that's neither a number nor in a phrase, which `read` passes over. A
// message that helps to start a lift has to pass this, since the word may be "almost" or "later".
pub fn Message.check_words(self) fails Refusal {
  claim if succeeds { @has_only_known_words() }

  for at, word in @words {
    if not @tokens.any(token => token.first <= at < token.end) {
      fail Refusal.unknown_word(words.visible(@text, word.from, word.to))
    }
  }
}

// Whether each word is a number, or is part of a phrase that's understood from that speaker.
pub spec fn Message.has_only_known_words(self) -> Bool {
  every at in 0..@words.size { is_known(@table, @language, @text, @words, at) }
}
