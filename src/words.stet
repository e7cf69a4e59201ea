// Splits a message into words that can be looked up in the phrase table.
import unicode

// `key` is the word without its case or accents, and `from..to` is where it stands in the message.
// Words have the same `clause` if there's no punctuation between them.
pub data Word { key: Text, from: Size, to: Size, clause: Size }

// Stands for something in a line that isn't text. Decoding gives it for bytes that aren't UTF-8.
pub const unreadable: Char = '\u{fffd}'

pub fn split(text: Str) -> List<Word> {
  var words = List<Word>(), clause = 0
  for (from, to) in runs(text) {
    key = key_of(part(text, from, to))
    if key.is_empty() { continue }
    if words.last() is some(last) and not joins_words(visible(text, last.to, from)) { clause += 1 }
    words.push(Word { key, from, to, clause })
  }

  words
}

pub fn part(text: Str, from: Size, to: Size) -> Str {
  text.slice(from, to) else panic("words begin and end between characters")
}

// Returns that part without its invisible characters.
pub fn visible(text: Str, from: Size, to: Size) -> Text {
  var seen = ""
  for c in part(text, from, to).chars {
    if not unicode.is_default_ignorable(c) { seen.push_char(c) }
  }

  seen
}

pub fn is_numeral(c: Char) -> Bool {
  unicode.category(c) is :decimal_number | :letter_number | :other_number
}

// Finds each run of letters and digits. A number can follow a word with no space, as in "lift3".
fn runs(text: Str) -> List<(Size, Size)> {
  var found = List<(Size, Size)>(), start: Size? = none, has_numeral = false
  for (at, c) in unicode.char_indices(text) {
    if start is some(from) and (not is_word_char(c) or (is_numeral(c) and not has_numeral)) {
      found.push((from, at))
      start = none
    }

    if start is none and is_word_char(c) {
      start = at
      has_numeral = is_numeral(c)
    }
  }

  if start is some(from) { found.push((from, text.size)) }
  found
}

// Keyboards and phones type any of these for an apostrophe.
fn is_apostrophe(c: Char) -> Bool {
  c is '\'' | '’' | '‘' | '‛' | 'ʼ' | 'ʻ' | 'ʹ' | '′' | '＇' | '`' | '´'
}

pub fn is_hyphen(c: Char) -> Bool { c is '-' | '\u{2010}' | '\u{2011}' | '\u{fe63}' | '\u{ff0d}' }

fn is_word_char(c: Char) -> Bool {
  if is_apostrophe(c) { return false }  // Unicode counts some of them as letters.
  is_mark = unicode.category(c) is :nonspacing_mark | :spacing_mark
  unicode.is_letter(c) or is_numeral(c) or is_mark or unicode.is_default_ignorable(c)
}

fn key_of(word: Str) -> Text {
  var key = ""
  for c in unicode.fold_full(unicode.nfkd(word)).chars {
    is_accent = c is '\u{300}'..='\u{36f}'
    if not is_accent and not unicode.is_default_ignorable(c) { key.push_char(c) }
  }

  key
}

// The gaps in "slow down", "don't" and "dix-sept" don't end a clause.
fn joins_words(gap: Str) -> Bool {
  unicode.trim(gap).is_empty()
    or (gap.char_count() == 1 and gap.chars.all(c => is_hyphen(c) or is_apostrophe(c)))
}

expect split("N’ARRÊTEZ pas").map(word => word.key) == ["n", "arretez", "pas"]

expect split("Dreißig, n\u{200b}ot lift3 12a").map(word => word.key)
  == ["dreissig", "not", "lift", "3", "12a"]

expect split("don't - all-clear. Go").map(word => word.clause) == [0, 0, 1, 1, 2]

test "words are in order, and don't overlap" (text: Text) {
  var end = 0
  for word in split(text) {
    expect end <= word.from < word.to and not part(text, word.from, word.to).contains(" ")
    end = word.to
  }
}
