import ./samples

const smallest = """
  meaning,en
  stop,stop
  not stop,do not stop
  clear,clear
  start,start
  not,not
  lift,lift
  chair,chair
  """

fn terms(text: Str, language: Language, table: Table = samples.table()) -> List<Term> {
  table.phrases_at(words.split(text), language).map(phrase => phrase.term)
}

test "a table with a mistake is refused, and says what's wrong" {
  expect parse("\u{feff}{smallest}\r\n\r\n7,\n").languages == ["en"]
  for (text, problem) in [
    ("", "it's empty"),
    ("meaning", "its first row has to be 'meaning' and then the languages"),
    ("meaning,en,EN", "it has two columns for en"),
    ("meaning,e n", "'e n' can't name a language"),
    (smallest.replace("\nnot,not", ""), "it needs a row for 'not'"),
    ("{smallest}\nslow,slow", "'slow' isn't a meaning"),
    ("{smallest}\n10000,lots", "'10000' isn't a meaning"),
    ("{smallest}\nmove slow,slow,lent", "'move slow' needs one cell for each language"),
    ("{smallest}\nmove slow,", "'move slow' has an empty phrase in en"),
    ("{smallest}\nmove slow,gear 1", "'gear 1' can't have digits or punctuation"),
    ("{smallest}\nmove slow,easy! now", "'easy! now' can't have digits or punctuation"),
    ("{smallest}\nignore,STOP", "'STOP' has two meanings in en"),
  ] {
    expect parse(text) fails BadTable { problem: found } and found == problem
  }
}

test "a phrase is found whatever its case and accents, but not across punctuation" {
  expect terms("ARRETEZ tout", "fr") == [:action(:stop)]
  expect terms("speed up", "en") == [:action(:move("faster"))]
  expect terms("speed, up", "en") == []
}

test "other languages count, apart from their numbers and words that the speaker's has too" {
  expect terms("nicht", "en") == [:negation]
  expect terms("due", "it") == [:number(2)]
  expect terms("due", "en") == []

  table = parse("{samples.table_file.utf8_lossy()}ignore,,alt,,\n")
  expect terms("alt", "it", table) == [:action(:stop)]
  expect terms("alt", "de", table) == [:ignored]
}
