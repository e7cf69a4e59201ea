// The phrase table that comes with the relay, and other pieces of lines, for the other tests.
import random
import ./phrases

pub const table_file: [u8] = embed "../phrases.csv"

pub fn table() -> phrases.Table { phrases.parse(table_file.utf8_lossy()) }

// The same table, with its rows in the opposite order.
pub fn reversed_table() -> phrases.Table {
  text = table_file.utf8_lossy()
  lines = text.lines()
  phrases.parse(([lines[0]] + lines[1..].reversed()).join("\n"))
}

// The same table, with just one of its languages.
pub fn table_in(language: Str) -> phrases.Table {
  column = cells("meaning").find(language) else panic("the table has that language")
  phrases.parse(labels().map(label => "{label},{cells(label)[column]}").join("\n"))
}

// Returns a row's phrases in all languages, since each has to be understood from every speaker. It
// goes by the file, and not by the relay's lookups.
pub fn all_phrases(label: Str) -> List<Text> {
  cells(label).join("|").split('|').map(phrase => "{phrase}")
}

// Returns a row's phrases in one language.
pub fn phrases_in(label: Str, language: Str) -> List<Text> {
  column = cells("meaning").find(language) else panic("the table has that language")
  cells(label)[column].split('|').map(phrase => "{phrase}")
}

// Returns each row's first cell.
pub fn labels() -> List<Text> {
  text = table_file.utf8_lossy()
  text.lines().map(line => "{line.cut(',').0}")
}

fn cells(label: Str) -> List<Text> {
  text = table_file.utf8_lossy()
  row = text.lines().first_where(line => line.starts_with("{label},"))
    else panic("the table has that row")
  row.split(',').list()[1..].map(cell => "{cell}")
}

// ## What may stand around a phrase

pub const commands: List<Text> = [
  "", "SAY", "sya", "BACK", "BACK 1", "BACK 2", "BACK 9", "CLEAR 0", "CLEAR 7", "AGAIN 1",
  "WRONG 1", "CANCEL 1",
]

pub const clutter: List<Text> = [
  "", "", "", "lift 3", "lift 3", "lift 4", "chair", "chair 12", "2 people", "12a", "unload",
  "ramp", ",", "!", "?",
]

pub fn pick(edit rng: random.Rng, choices: [Text]) -> Text { choices[rng.below(choices.size)] }
