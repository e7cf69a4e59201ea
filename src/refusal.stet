// Why a line was refused. The client gets ERR, the case's name and the advice.
pub table Refusal | advice: Str {
  join_first      | "begin with JOIN lift bottom|top name"
  unknown         | "there's no such command"
  taken           | "someone is already at that station"
  no_action       | "the phrase table has no action for that, so say the whole instruction"
  two_actions     | "give one instruction at a time"
  two_numbers     | "name one lift, and one chair at most"
  loose_number    | "a number has to come right after the word for lift or chair, and be 0 to 9999"
  no_chair        | "give the chair's number"
  loose_negation  | "it isn't plain what's being negated"
  question        | "a question isn't an instruction"
}

pub fn Refusal.line(self) -> Text { "ERR {@name} {@advice}" }
