// Why a line was refused. The client gets ERR, a code and the advice.
pub table Refusal | advice: Str {
  join_first      | "begin with JOIN lift bottom|top language name, or TEACH token"
  unknown         | "send SAY, BACK, CLEAR, AGAIN, WRONG, CANCEL or SWAP, or just stop"
  taken           | "someone is already at that station"
  no_action       | "the phrase table has no action for that, so say the whole instruction"
  two_actions     | "give one instruction at a time"
  two_numbers     | "name one lift, and one chair at most"
  loose_number    | "a number has to come right after the word for lift or chair, and be 0 to 9999"
  open_number     | "the relay can't tell where that number ends, so give it in digits"
  no_chair        | "give the chair's number"
  loose_negation  | "put the negation next to the action"
  maybe_negation  | "give a negation in your own language with no hyphen, or reword what looks like one"
  question        | "a question isn't an instruction"
  unreadable      | "type it again in UTF-8, with no arrow or control keys"
  language        | "the phrase table doesn't have that language"
  usage           | "that command takes a message's number first"
  swap_usage      | "send SWAP with nothing after it"
  alone           | "nobody is at the other station"
  wrong_lift      | "name your own lift"
  too_many        | "too many instructions are waiting to be said back"
  not_open        | "no instruction with that number is waiting"
  not_receiver    | "that's for the station that received it"
  not_sender      | "that's for the station that sent it"
  no_say_back     | "no say-back is waiting for your answer"
  stopped         | "the lift is stopped, and has to be restarted first"
  not_clear       | "a restart needs a fresh all-clear from both stations"
  use_clear       | "give an all-clear with CLEAR, and the number of the latest STOP"
  not_all_clear   | "say all clear and name your own lift, with no chair"
  stale           | "that isn't the number of the latest STOP"
  running         | "the lift is already running"
  denied          | "that isn't an instructor's token"
  try_later       | "there have been too many wrong tokens"
  teach_usage     | "send GARBLE lift chair|lift|off, REVIEW lift, WATCH lift [off], SCORES or STOP lift"
}

// Some refusals share a code, and differ only in their advice.
fn Refusal.code(self) -> Str {
  match self {
    :swap_usage => "usage"
    :open_number => "loose_number"
    :maybe_negation => "loose_negation"
    else => @name
  }
}

pub fn Refusal.reason(self) -> Text { "{@code()} {@advice}" }

pub fn Refusal.line(self) -> Text { "ERR {@reason()}" }

// The one refusal whose advice depends on the line. `word` is as it was typed.
pub data UnknownWord { word: Text }

pub fn UnknownWord.reason(self) -> Text {
  "unknown_word the relay can't tell what '{@word}' means here"
}
