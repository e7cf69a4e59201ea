// Turns the bytes that a terminal sends into text. It needs the phrase table to tell where a key's
// bytes end and a word begins.
import unicode
import ./phrases { Table, Term }
import ./words

// Returns a line as text that's safe to show on another station's terminal. What isn't text, such
// as a backspace or a byte in another encoding, becomes `words.unreadable`.
pub fn printable(table: Table, line: [u8]) -> Text {
  var text = ""
  for index, piece in line.utf8_lossy().split('\u{1b}').list() {
    if index > 0 { text.push_char(words.unreadable) }
    for c in (if index > 0 { after_key(table, piece) } else { piece }).chars {
      if not c.is_unsafe_to_print() {
        text.push_char(c)
      } else if not unicode.is_default_ignorable(c) {  // A stand-in for one would split a word.
        text.push_char(if c.is_space() { ' ' } else { words.unreadable })
      }
    }
  }

  text
}

// Skips the rest of what a key sends after ESC, whose last letter would otherwise join the next
// word. The bytes don't say which key it was: ESC and "bstop" is Alt-B and "stop", but ESC and
// "stop" isn't Alt-S and "top". So this takes the first reading that has the most urgent start.
fn after_key(table: Table, text: Str) -> Str {
  first = text.chars.first() else return text
  var readings: List<Str> = [after_sequence(text), text, text[first.utf8_size()..]]

  // A Linux console sends "[[A" to "[[E" for F1 to F5.
  if text.strip_prefix("[[") is some(rest) and rest.get(0) is some('A'..='E') {
    readings.push(rest[1..])
  }

  readings.max_by(reading => urgency_of_start(table, reading)) else panic("there are readings")
}

const key_parameters = ascii_set("0123456789;:")

// Skips the usual form of an arrow or a function key, such as "[A" or "[15~".
fn after_sequence(text: Str) -> Str {
  rest = text.strip_prefix("[") else text.strip_prefix("O") else return text
  end = rest.skip(0, key_parameters)
  if rest.get(end) is some(last) and (last.is_letter() or last == '~') {
    rest[end + 1..]
  } else {
    text
  }
}

// Rates the phrase that the text begins with, in any language.
fn urgency_of_start(table: Table, text: Str) -> Int {
  message = words.split(text)
  if message.first()?.from != 0 { return 0 }
  found = table.languages.flat_map(language => table.phrases_at(message, language))
  found.map(phrase => urgency(phrase.term)).max() else 0
}

table urgency(term: Term) -> Int {
  :action(:stop)                       => 3
  :negation or :not_stop               => 2
  :action(_) or :noun(_) or :number(_) => 1
  :ignored                             => 0
}
