// Puts a meaning into the phrase table's words, for a trainee who speaks that language.
import ./meaning { Meaning }
import ./phrases { Language, Table, Term }

pub fn gloss(table: Table, language: Language, meaning: Meaning) -> Text {
  var text = match (meaning.action, meaning.is_negated) {
    (:stop, true) => word(table, language, :not_stop)
    (action, true) => "{word(table, language, :negation)} {word(table, language, :action(action))}"
    (action, false) => word(table, language, :action(action))
  }

  if meaning.lift is some(lift) { text.add(", {word(table, language, :noun(:lift))} {lift}") }
  if meaning.chair is some(chair) { text.add(", {word(table, language, :noun(:chair))} {chair}") }
  text
}

fn word(table: Table, language: Language, term: Term) -> Text {
  table.wording(term, language)
    else panic("a table has each action and noun in all of its languages")
}
