// Why a line was refused. The client gets ERR, a code and the advice. The code is the refusal's
// name, unless its row gives another, and WORD stands for the word as it was typed.
pub table Refusal    | code: Str = name | advice: Str {
  join_first         | _                | "begin with JOIN lift bottom|top language name, or TEACH token"
  unknown            | _                | "send SAY, BACK, CLEAR, AGAIN, WRONG, CANCEL or SWAP, or just stop"
  taken              | _                | "someone is already at that station"
  no_action          | _                | "the phrase table has no action for that, so say the whole instruction"
  two_actions        | _                | "give one instruction at a time"
  two_numbers        | _                | "name one lift, and one chair at most"
  loose_number       | _                | "a number has to come right after the word for lift or chair, and be 0 to 9999"
  run_on_number      | "loose_number"   | "the relay can't tell where that number ends, so give it in digits"
  no_chair           | _                | "give the chair's number"
  loose_negation     | _                | "put the negation next to the action"
  maybe_negation     | "loose_negation" | "give a negation in your own language with no hyphen, or reword what looks like one"
  unknown_word(Text) | _                | "the relay can't tell what 'WORD' means here"
  question           | _                | "a question isn't an instruction"
  unreadable         | _                | "type it again in UTF-8, with no arrow or control keys"
  language           | _                | "the phrase table doesn't have that language"
  usage              | _                | "that command takes a message's number first"
  swap_usage         | "usage"          | "send SWAP with nothing after it"
  alone              | _                | "nobody is at the other station"
  wrong_lift         | _                | "name your own lift"
  too_many           | _                | "too many instructions are waiting to be said back"
  not_open           | _                | "no instruction with that number is waiting"
  not_receiver       | _                | "that's for the station that received it"
  not_sender         | _                | "that's for the station that sent it"
  no_say_back        | _                | "no say-back is waiting for your answer"
  stopped            | _                | "the lift is stopped, and has to be restarted first"
  not_clear          | _                | "a restart needs a fresh all-clear from both stations"
  use_clear          | _                | "give an all-clear with CLEAR, and the number of the latest STOP"
  not_all_clear      | _                | "say all clear and name your own lift, with no chair"
  stale              | _                | "that isn't the number of the latest STOP"
  running            | _                | "the lift is already running"
  denied             | _                | "that isn't an instructor's token"
  try_later          | _                | "there have been too many wrong tokens"
  teach_usage        | _                | "send GARBLE lift chair|lift|off, REVIEW lift, WATCH lift [off], SCORES or STOP lift"
}

pub fn Refusal.reason(self) -> Text {
  reason = "{@code} {@advice}"
  if self is :unknown_word(word) { reason.replace("WORD", word) } else { reason }
}

pub fn Refusal.line(self) -> Text { "ERR {@reason()}" }
