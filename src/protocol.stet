// Parses the lines that clients send. README.md lists the commands.
import ./refusal { Refusal }
import ./seats { End, Name, Number, Seat }

// The first line of a connection.
pub data Join { seat: Seat, name: Name }

// Returns a line as text that's safe to show on another station's terminal.
pub fn printable(line: [u8]) -> Text {
  var text = ""
  for c in line.utf8_lossy().chars {
    text.push_char(if c.is_unsafe_to_print() { ' ' } else { c })
  }

  text
}

pub fn parse_join(line: Str) -> Join {
  (command, rest) = first_word(line)
  match (command.upper_ascii(), rest.words().list()) {
    ("JOIN", [lift, end, name]) => join(lift, end, name) else fail Refusal.join_first
    else => fail Refusal.join_first
  }
}

fn join(lift: Str, end: Str, name: Str) -> Join? {
  seat = Seat { lift: try number(lift), end: try End.from_name(end.lower_ascii()) }
  Join { seat, name: try Name.of(name) }
}

fn number(word: Str) -> Number? { Number.of(try word.parse_digits(10)) }

fn first_word(line: Str) -> (Str, Str) {
  (word, rest) = line.trim().cut(' ')
  (word, (rest else "").trim())
}
