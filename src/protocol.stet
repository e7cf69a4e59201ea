// Parses the lines that clients send. README.md lists the commands.
import unicode
import ./lifts { Id }
import ./meaning { Noun }
import ./phrases { Language, Table, Term }
import ./refusal { Refusal }
import ./seats { End, Name, Number, Seat }
import ./words

// The first line of a connection.
pub type Opening = join(Join) | teach(token: Str)
pub data Join { seat: Seat, language: Language, name: Name }

// What a station can send after that.
pub type Command =
  | say(text: Str)
  | say_back(id: Id, text: Str)
  | again(id: Id)
  | wrong(id: Id)
  | cancel(id: Id)
  | clear(stop: Id, text: Str)
  | swap

// What an instructor can send.
pub type Order =
  | garble(lift: Number, noun: Noun?)
  | review(lift: Number)
  | watch(lift: Number)
  | unwatch(lift: Number)
  | scores
  | stop(lift: Number?)  // With none, it's for every lift.

// Returns a line as text that's safe to show on another station's terminal. What isn't text, such
// as a backspace or a byte in another encoding, becomes `words.unreadable`.
pub fn printable(table: Table, line: [u8]) -> Text {
  var text = ""
  for index, piece in line.utf8_lossy().split('\u{1b}').list() {
    if index > 0 { text.push_char(words.unreadable) }
    for c in (if index > 0 { after_key(table, piece) } else { piece }).chars {
      if not c.is_unsafe_to_print() {
        text.push_char(c)
      } else if not unicode.is_default_ignorable(c) {  // A stand-in for one would split a word.
        text.push_char(if c.is_space() { ' ' } else { words.unreadable })
      }
    }
  }

  text
}

// Skips the rest of what a key sends after ESC, whose last letter would otherwise join the next
// word. The bytes don't say which key it was: ESC and "bstop" is Alt-B and "stop", but ESC and
// "stop" isn't Alt-S and "top". So this takes the first reading that has the most urgent start.
fn after_key(table: Table, text: Str) -> Str {
  first = text.chars.first() else return text
  var readings: List<Str> = [after_sequence(text), text, text[first.utf8_size()..]]

  // A Linux console sends "[[A" to "[[E" for F1 to F5.
  if text.strip_prefix("[[") is some(rest) and rest.get(0) is some('A'..='E') {
    readings.push(rest[1..])
  }

  readings.max_by(reading => urgency_of_start(table, reading)) else panic("there are readings")
}

const key_parameters = ascii_set("0123456789;:")

// Skips the usual form of an arrow or a function key, such as "[A" or "[15~".
fn after_sequence(text: Str) -> Str {
  rest = text.strip_prefix("[") else text.strip_prefix("O") else return text
  end = rest.skip(0, key_parameters)
  if rest.get(end) is some(last) and (last.is_letter() or last == '~') {
    rest[end + 1..]
  } else {
    text
  }
}

// Rates the phrase that the text begins with, in any language.
fn urgency_of_start(table: Table, text: Str) -> Int {
  message = words.split(text)
  if message.first()?.from != 0 { return 0 }
  found = table.languages.flat_map(language => table.phrases_at(message, language))
  found.map(phrase => urgency(phrase.term)).max() else 0
}

table urgency(term: Term) -> Int {
  :action(:stop)                       => 3
  :negation or :not_stop               => 2
  :action(_) or :noun(_) or :number(_) => 1
  :ignored                             => 0
}

pub fn parse_opening(line: Str) -> Opening {
  (command, rest) = first_word(line)
  match (command.upper_ascii(), rest.words().list()) {
    ("JOIN", [lift, end, language, name]) =>
      :join(join(lift, end, language, name) else fail Refusal.join_first)
    ("TEACH", [token]) => :teach(token)
    else => fail Refusal.join_first
  }
}

fn join(lift: Str, end: Str, language: Str, name: Str) -> Join? {
  seat = Seat { lift: try number(lift), end: try End.from_name(end.lower_ascii()) }
  Join { seat, language: try Language.of(language.lower_ascii()), name: try Name.of(name) }
}

pub fn parse_command(line: Str) -> Command {
  (command, rest) = first_word(line)
  (id, text) = first_word(rest)
  match command.upper_ascii() {
    "SAY" => :say(rest)
    "BACK" => :say_back(parse_id(id), text)
    "CLEAR" => :clear(parse_id(id), text)
    "AGAIN" => :again(parse_id(rest))
    "WRONG" => :wrong(parse_id(rest))
    "CANCEL" => :cancel(parse_id(rest))
    "SWAP" => if rest.is_empty() { :swap } else { fail Refusal.swap_usage }
    else => fail Refusal.unknown
  }
}

// A command's word isn't enough without its number, since a call for help may begin with "back".
pub fn has_command(line: Str) -> Bool {
  _ = parse_command(line) catch _ { return false }
  true
}

pub fn is_say_back(line: Str) -> Bool {
  command = parse_command(line) catch _ { return false }
  command is :say_back(_, _)
}

// Whether a line's command is CLEAR, whatever comes after that.
pub fn begins_with_clear(line: Str) -> Bool { first_word(line).0.upper_ascii() == "CLEAR" }

// Returns the part of a line that's in the trainee's own words. That's all of it if it isn't a
// command, since someone in a hurry may just type "stop".
pub fn spoken_part(line: Str) -> Str {
  command = parse_command(line) catch _ { return line.trim() }
  match command {
    :say(text) | :say_back(_, text) | :clear(_, text) => text
    :again(_) | :wrong(_) | :cancel(_) | :swap => ""
  }
}

pub fn parse_order(line: Str) -> Order { order(line.lower_ascii()) else fail Refusal.teach_usage }

fn order(line: Str) -> Order? {
  match line.words().list() {
    ["review", lift] => :review(try number(lift))
    ["garble", lift, "off"] => :garble(try number(lift), none)
    ["garble", lift, noun] => :garble(try number(lift), try Noun.from_name(noun))
    ["watch", lift] => :watch(try number(lift))
    ["watch", lift, "off"] => :unwatch(try number(lift))
    ["scores"] => :scores
    ["stop", lift] | ["stop", "lift", lift] => :stop(number(lift))
    ["stop", ..] => :stop(none)
    else => none
  }
}

fn parse_id(word: Str) -> Id { word.parse_digits(10) else fail Refusal.usage }

fn number(word: Str) -> Number? { Number.of(try word.parse_digits(10)) }

fn first_word(line: Str) -> (Str, Str) {
  (word, rest) = line.trim().cut(' ')
  (word, (rest else "").trim())
}
