// Picks out a message's action, lift, chair and negation. It goes by the phrase table and by where
// words stand, and knows no grammar. So it refuses the kinds of wording that are known to mislead
// it, but can still misread a sentence, as README.md's limits show.
part reading/tokens, reading/stops, reading/warnings, reading/numbers, reading/negations

import unicode
import ./meaning { Action, Meaning, Noun }
import ./phrases { Language, Phrase, Table, Term }
import ./protocol
import ./refusal { Refusal }
import ./seats { Number }
import ./words { Word }

// Whether each word is a number, or is part of a phrase that's understood from that speaker.
pub spec fn has_only_known_words(table: Table, language: Language, text: Str) -> Bool {
  message = words.split(text)
  every at in 0..message.size { is_known(table, language, text, message, at) }
}

pub fn read(table: Table, language: Language, text: Str) -> Meaning fails Refusal {
  spec all_words = words.split(text)
  spec found = tokenize(table, language, text, all_words)

  // **Negations.** A message is only accepted if each negation is in its place, and is applied.
  claim if succeeds {
    every negation in found {
      if negation.term is some(:negation) {
        result.is_negated and any action in found {
          action.action() == result.action and belongs_to(all_words, negation, action)
        }
      }
    }
  }

  // None is made up, and "do not stop" is only ever overruled by a stop.
  claim if succeeds and result.is_negated {
    found.any(token => token.term is some(:negation | :not_stop))
  }

  claim if succeeds and found.any(token => token.term is some(:not_stop)) {
    result.action is :stop
      and (result.is_negated or found.any(token => token.term is some(:action(:stop))))
  }

  // **Numbers.** None that's in words is accepted if it runs on into a word that the table lacks.
  claim if succeeds {
    every number in found {
      if number.term is some(:number(_))
          and not has_digit(text, all_words[number.first])
          and all_words.get(number.end)?.clause == number.clause {
        table.phrases_at(all_words[number.end..], language)
          .any(phrase => phrase.term is not :number(_))
      }
    }
  }

  if text.chars.any(c => c == words.unreadable) { fail Refusal.unreadable }
  if text.chars.any(c => c is '?' | '¿' | '？' | '؟') { fail Refusal.question }
  message = words.split(text)
  tokens = tokenize(table, language, text, message)
  action = only_action(tokens)

  numbers = mentions(text, message, tokens)
  if numbers.size != tokens.count(token => token.is_number()) { fail Refusal.loose_number }
  if tokens.any(token => runs_on(text, message, tokens, token)) { fail Refusal.run_on_number }

  chair = only_number(numbers, :chair)
  if chair is none and tokens.any(token => token.term is some(:noun(:chair))) {
    fail Refusal.no_chair
  }

  has_negation = is_negated(message, tokens)
  if tokens.any(token => is_doubtful_negation(table, language, text, message, tokens, token)) {
    fail Refusal.maybe_negation
  }

  Meaning { action, is_negated: has_negation, lift: only_number(numbers, :lift), chair }
}

// Fails at the first word that's neither a number nor in a phrase. A message that helps to start a
// lift has to pass this, since such a word may be "almost" or "later".
pub fn check_words(table: Table, language: Language, text: Str) fails Refusal {
  claim if succeeds { has_only_known_words(table, language, text) }

  message = words.split(text)
  tokens = tokenize(table, language, text, message)
  for at, word in message {
    if not tokens.any(token => token.first <= at < token.end) {
      fail Refusal.unknown_word(words.visible(text, word.from, word.to))
    }
  }
}

fn only_action(tokens: [Token]) -> Action {
  claim if succeeds {
    every token in tokens { token.action() is none or token.action() == result }
  }

  actions = tokens.filter_map(token => token.action())
  first = actions.first() else fail Refusal.no_action
  if actions.any(action => action != first) { fail Refusal.two_actions }
  first
}
