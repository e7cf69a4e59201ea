// Parses the lines that clients send. README.md lists the commands.
import ./lifts { Id }
import ./meaning { Noun }
import ./phrases { Language }
import ./refusal { Refusal }
import ./seats { End, Name, Number, Seat }

// The first line of a connection.
pub type Opening = join(Join) | teach(token: Str)
pub data Join { seat: Seat, language: Language, name: Name }

// What a station can send after that.
pub type Command =
  | say
  | say_back(id: Id)
  | again(id: Id)
  | wrong(id: Id)
  | cancel(id: Id)
  | clear(stop: Id)
  | swap
  | malformed(Refusal)

// What an instructor can send.
pub type Order =
  | garble(lift: Number, noun: Noun?)
  | review(lift: Number)
  | watch(lift: Number)
  | unwatch(lift: Number)
  | scores
  | stop(lift: Number?)  // With none, it's for every lift.

pub fn parse_opening(line: Str) -> Opening {
  (command, rest) = first_word(line)
  match (command.upper_ascii(), rest.words().list()) {
    ("JOIN", [lift, end, language, name]) =>
      :join(join(lift, end, language, name) else fail Refusal.join_first)
    ("TEACH", [token]) => :teach(token)
    else => fail Refusal.join_first
  }
}

fn join(lift: Str, end: Str, language: Str, name: Str) -> Join? {
  seat = Seat { lift: try number(lift), end: try End.from_name(end.lower_ascii()) }
  Join { seat, language: try Language.of(language.lower_ascii()), name: try Name.of(name) }
}

// Returns a line's command, and the part that's in the trainee's own words. That's all of it if the
// command is malformed, since someone in a hurry may just type "stop". A command's word isn't
// enough without its number, since a call for help may begin with "back".
pub fn parse_line(line: Str) -> (Command, Str) {
  parse_command(line) catch refusal { (:malformed(refusal), line.trim()) }
}

fn parse_command(line: Str) -> (Command, Str) {
  (command, rest) = first_word(line)
  (id, text) = first_word(rest)
  match command.upper_ascii() {
    "SAY" => (:say, rest)
    "BACK" => (:say_back(parse_id(id)), text)
    "CLEAR" => (:clear(parse_id(id)), text)
    "AGAIN" => (:again(parse_id(rest)), "")
    "WRONG" => (:wrong(parse_id(rest)), "")
    "CANCEL" => (:cancel(parse_id(rest)), "")
    "SWAP" => if rest.is_empty() { (:swap, "") } else { fail Refusal.swap_usage }
    else => fail Refusal.unknown
  }
}

// Whether a line's command is CLEAR, whatever comes after that.
pub fn begins_with_clear(line: Str) -> Bool { first_word(line).0.upper_ascii() == "CLEAR" }

pub fn parse_order(line: Str) -> Order { order(line.lower_ascii()) else fail Refusal.teach_usage }

fn order(line: Str) -> Order? {
  match line.words().list() {
    ["review", lift] => :review(try number(lift))
    ["garble", lift, "off"] => :garble(try number(lift), none)
    ["garble", lift, noun] => :garble(try number(lift), try Noun.from_name(noun))
    ["watch", lift] => :watch(try number(lift))
    ["watch", lift, "off"] => :unwatch(try number(lift))
    ["scores"] => :scores
    ["stop", lift] | ["stop", "lift", lift] => :stop(number(lift))
    ["stop", ..] => :stop(none)
    else => none
  }
}

fn parse_id(word: Str) -> Id { word.parse_digits(10) else fail Refusal.usage }

fn number(word: Str) -> Number? { Number.of(try word.parse_digits(10)) }

fn first_word(line: Str) -> (Str, Str) {
  (word, rest) = line.trim().cut(' ')
  (word, (rest else "").trim())
}
