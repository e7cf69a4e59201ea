// The phrase table: which words have which meaning in each language. README.md gives its format.
import csv
import ./meaning { Action, Noun }
import ./seats { Name, Number }
import ./words { Word }

// What a row of the table means. `not_stop` is for the only phrases in which a stop word isn't a
// stop, if it comes after a command.
pub type Term = action(Action) | not_stop | negation | noun(Noun) | number(Number) | ignored

// The name of one of the table's columns.
pub type Language = Name

pub data Phrase { keys: List<Text>, language: Language, term: Term } where keys.size > 0

pub type Table {
  pub readonly languages: List<Language>,
  by_first_word: Map<Text, List<Phrase>> = Map(),
  wordings: Map<(Language, Term), Text> = Map(),  // The first phrase in each cell, as it's written.
}

pub data BadTable { problem: Text }

// ## Loading

const required_rows: List<Text> = ["stop", "not stop", "clear", "start", "not", "lift", "chair"]

pub fn parse(text: Str) -> Table fails BadTable {
  rows = csv.rows(text, ',') catch e { fail BadTable { problem: "{e}" } }
  header = rows.first() else fail BadTable { problem: "it's empty" }
  var table = Table { languages: parse_header(header) }
  for row in rows[1..] { table.add_row(row) }

  for label in required_rows {
    if not rows.any(row => row[0].trim() == label) {
      fail BadTable { problem: "it needs a row for '{label}'" }
    }
  }

  table
}

fn parse_header(cells: [Text]) -> List<Language> {
  if cells.size < 2 or cells[0].trim() != "meaning" {
    fail BadTable { problem: "its first row has to be 'meaning' and then the languages" }
  }

  var languages = List<Language>()
  for cell in cells[1..] {
    language = Language.of(cell.trim().lower_ascii())
      else fail BadTable { problem: "'{cell}' can't name a language" }
    if languages.has(language) {
      fail BadTable { problem: "it has two columns for {language}" }
    }

    languages.push(language)
  }

  languages
}

fn parse_term(label: Str) -> Term? {
  match label.words().list() {
    ["stop"] => :action(:stop)
    ["clear"] => :action(:clear)
    ["start"] => :action(:start)
    ["move", name] => :action(:move(name))
    ["task", name] => :action(:task(name))
    ["not", "stop"] => :not_stop
    ["not"] => :negation
    ["lift"] => :noun(:lift)
    ["chair"] => :noun(:chair)
    ["ignore"] => :ignored
    [digits] => :number(try Number.of(try digits.parse_digits(10)))
    else => none
  }
}

fn Table.add_row(edit self, row: [Text]) {
  label = row[0].trim()
  term = parse_term(label) else fail BadTable { problem: "'{label}' isn't a meaning" }
  if row.size != @languages.size + 1 {
    fail BadTable { problem: "'{label}' needs one cell for each language" }
  }

  for column, language in copy @languages {
    cell = row[column + 1]
    if cell.is_blank() and term is :number(_) | :ignored { continue }
    for wording in cell.split('|') { @add_phrase(label, language, term, wording.trim()) }
  }
}

fn Table.add_phrase(edit self, label: Str, language: Language, term: Term, wording: Str) {
  parts = words.split(wording)
  last = parts.last() else fail BadTable { problem: "'{label}' has an empty phrase in {language}" }

  // A phrase with a digit could hide a number from the say-back.
  if last.clause > 0 or wording.chars.any(c => words.is_numeral(c) or c.is_unsafe_to_print()) {
    fail BadTable { problem: "'{wording}' can't have digits or punctuation" }
  }

  keys = parts.map(word => word.key)
  edit similar = @by_first_word.get_or_insert(keys[0], [])
  if similar.any(
    other => other.language == language and other.keys == keys and other.term != term
  ) {
    fail BadTable { problem: "'{wording}' has two meanings in {language}" }
  }

  similar.push(Phrase { keys, language, term })
  if not @wordings.has((language, term)) { @wordings[(language, term)] = wording }
}

// ## Looking up

// Returns the phrases that `message` begins with. Trainees mix languages, so those of other
// languages count too, unless the speaker's own has the same words. Their numbers don't, since too
// many are ordinary words elsewhere, such as Italian's "due".
pub fn Table.phrases_at(self, message: [Word], language: Language) -> List<Phrase> {
  first = message.first() else return []
  found = (@by_first_word.get(first.key) else return []).filter(phrase => phrase.begins(message))
  found.filter(phrase => {
    is_overridden = found.any(own => own.language == language and own.keys == phrase.keys)
    phrase.language == language or not (is_overridden or phrase.term is :number(_))
  })
}

// Punctuation breaks a phrase, except before a negation's lone letter. There it's a slip for the
// apostrophe, as in "don;t".
fn Phrase.begins(self, message: [Word]) -> Bool {
  @keys.size <= message.size and every i in 0..@keys.size {
    message[i].key == @keys[i]
      and (i == 0
        or message[i].clause == message[i - 1].clause
        or (@term is :negation and @keys[i].size == 1))
  }
}

// Returns each language in which just those words have that meaning, whoever is speaking.
pub fn Table.languages_of(self, spoken: [Word], term: Term) -> List<Language> {
  keys = spoken.map(word => word.key)
  (@by_first_word.get(keys[0]) else return [])
    .filter(phrase => phrase.keys == keys and phrase.term == term)
    .map(phrase => phrase.language)
}

// Returns the usual way to say something. A language may have no word for a number.
pub fn Table.wording(self, term: Term, language: Language) -> Text? {
  @wordings.get((language, term))
}
