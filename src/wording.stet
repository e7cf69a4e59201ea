// Puts a meaning into the phrase table's words, for a trainee who speaks that language.
import ./meaning { Meaning, Part }
import ./phrases { Language, Table, Term }

pub fn gloss(table: Table, language: Language, meaning: Meaning) -> Text {
  var text = match (meaning.action, meaning.is_negated) {
    (:stop, true) => word(table, language, :not_stop)
    (action, true) => "{word(table, language, :negation)} {word(table, language, :action(action))}"
    (action, false) => word(table, language, :action(action))
  }

  if meaning.lift is some(lift) { text.add(", {word(table, language, :noun(:lift))} {lift}") }
  if meaning.chair is some(chair) { text.add(", {word(table, language, :noun(:chair))} {chair}") }
  text
}

pub fn differences(table: Table, language: Language, sent: Meaning, said: Meaning) -> Text {
  meaning.differences(sent, said)
    .map(which => {
      (right, wrong) = (part(table, language, sent, which), part(table, language, said, which))
      "{which.name}: sent {right}, said back {wrong}"
    })
    .join("; ")
}

fn part(table: Table, language: Language, meaning: Meaning, which: Part) -> Text {
  match which {
    :action => word(table, language, :action(meaning.action))
    :negation => if meaning.is_negated { word(table, language, :negation) } else { "none" }
    :lift => if meaning.lift is some(lift) { "{lift}" } else { "none" }
    :chair => if meaning.chair is some(chair) { "{chair}" } else { "none" }
  }
}

fn word(table: Table, language: Language, term: Term) -> Text {
  table.wording(term, language)
    else panic("a table has each action and noun in all of its languages")
}
