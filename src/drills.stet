// A drill is one instruction in which an instructor had a number garbled.
import ./meaning { Meaning, Noun }
import ./seats { Number }

// Returns a likely slip for a number: its last two digits swapped, or else its neighbor.
pub fn mishear(number: Number) -> Number {
  claim result != number

  (tens, ones) = (number / 10 % 10, number % 10)
  if number >= 10 and tens != ones { return number / 100 * 100 + ones * 10 + tens }
  if ones == 9 { number - 1 } else { number + 1 }
}

pub data Garble { noun: Noun, right: Number, wrong: Number } where right != wrong

// Returns none if the instruction has no such number.
pub fn garble(sent: Meaning, noun: Noun) -> Garble? {
  claim (result is none) == (sent.number(noun) is none)
  claim if result is some(chosen) { chosen.noun == noun and sent.number(noun) == chosen.right }

  right = try sent.number(noun)
  Garble { noun, right, wrong: mishear(right) }
}

// Returns the instruction as the receiver hears it.
pub fn Garble.applied_to(self, sent: Meaning) -> Meaning {
  claim result.number(@noun) == @wrong

  match @noun {
    :lift => Meaning { ..sent, lift: @wrong }
    :chair => Meaning { ..sent, chair: @wrong }
  }
}

pub fn Garble.describe(self) -> Text { "{@noun.name} {@right} arrived as {@wrong}" }

expect [3, 9, 11, 12, 99, 120, 9_999].map(number => mishear(number))
  == [4, 8, 12, 21, 98, 102, 9_998]
