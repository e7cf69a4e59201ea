import ./drill_record
import ./samples
import ./wording

fn read(table: Table, language: Language, text: Str) -> Meaning fails Refusal {
  Message(table, language, text).read()
}

fn find_stop(table: Table, language: Language, line: Str) -> Stop? {
  Line(table, language, line).find_stop()
}

fn is_warning(table: Table, language: Language, line: Str) -> Bool {
  Line(table, language, line).is_warning()
}

test "the same instruction is picked out of any wording" {
  table = samples.table()
  for (language, text) in [
    ("en", "Please slow down lift 3, there's a child on chair 12."),
    ("en", "chair number twelve, LIFT #3: slow, due to wind"),
    ("en", "slow lift3 chair 012, I repeat, slow chair 12"),
    ("de", "Lift drei langsamer, Sessel Nr. zwölf"),
    ("de", "slow Lift 3 chair zwoelf"),
    ("fr", "Ralentissez le télésiège numéro trois, siège douze"),
    ("it", "rallenta seggiovia ３, seggiola ١٢"),
  ] {
    expect read(table, language, text) == Meaning { action: :move("slow"), lift: 3, chair: 12 }
  }
}

test "a negation is picked out, even in another language than the speaker's" {
  table = samples.table()
  for (language, text) in [
    ("en", "do not slow lift 3"),
    ("en", "Don’t slow lift 3"),
    ("en", "I wouldn't slow lift 3"),
    ("en", "nicht langsam lift 3"),
    ("de", "Verlangsamen Sie Lift 3 nicht"),
    ("fr", "ne ralentissez pas le télésiège 3"),
    ("fr", "télésiège 3, ne pas ralentir"),
    ("it", "non rallentare seggiovia 3"),
  ] {
    expect read(table, language, text)
      == Meaning { action: :move("slow"), is_negated: true, lift: 3 }
  }

  expect read(table, "fr", "N'arrêtez pas") == Meaning { action: :stop, is_negated: true }
}

test "a negation counts, whichever apostrophe it's typed with" {
  table = samples.table()
  mark = each("'", "’", "‘", "‛", "ʼ", "ʻ", "ʹ", "′", "＇", "`", "´")
  expect read(table, "en", "don{mark}t load lift 3").is_negated
  expect read(table, "fr", "n{mark}embarquez télésiège 3").is_negated
  expect is_warning(table, "en", "lift 3 isn{mark}t clear")
  expect find_stop(table, "en", "SAY don{mark}t stop") is none
  expect find_stop(table, "en", "SAY don't {mark}stop{mark}") is not none
}

test "a hyphen inside a word doesn't end a clause, however it's typed" {
  table = samples.table()
  hyphen = each("-", "\u{2010}", "\u{2011}", "\u{fe63}", "\u{ff0d}")
  expect read(table, "en", "slow lift 3 no{hyphen}show on the ramp") fails :loose_negation
  expect read(table, "fr", "vérifiez siège dix{hyphen}sept").chair == 17
}

test "each negation with an apostrophe is still one with any slip there, and hides no stop" {
  table = samples.table()
  slip = each("", " ", "' ", " '", " ’ ", "''", "\"", ";", ",", ".", "#", "-")
  for right in samples.all_phrases("not").filter(phrase => phrase.contains("'")) {
    negation = right.replace("'", slip)
    expect read(table, "en", "{negation} load lift 3").is_negated
    expect read(table, "en", "load lift 3 {negation} rush") fails :loose_negation
    expect read(table, "en", "{negation}, load lift 3") fails :loose_negation
    expect is_warning(table, "en", "lift 3 {negation} clear")
    expect find_stop(table, "en", "SAY {negation}! stop") is not none
  }
}

// What can stand on either side of a message's action.
type Piece = negation | word | lift | comma

// Returns every row of up to `most` pieces.
fn rows_of_pieces(most: Int) -> List<List<Piece>> {
  if most == 0 { return [[]] }
  var rows: List<List<Piece>> = [[]]
  for shorter in rows_of_pieces(most - 1) {
    for piece in Piece.all { rows.push(shorter + [piece]) }
  }

  rows
}

// Whether the action is negated, by README.md's rule, or none if the message has to be refused.
fn expected_negation(before: [Piece], after: [Piece]) -> Bool? {
  clause = after[..after.find(:comma) else after.size]
  is_before = before.last() == :negation
  is_after = clause.first() == :negation or clause.last() == :negation
  in_place = [is_before, is_after].count(is_there => is_there)
  if (before + after).count(piece => piece is :negation) > in_place { none } else { in_place > 0 }
}

test "wherever a negation stands, it either counts or has the message refused" {
  (language, negation, action) = each(
    ("en", "not", "slow"),
    ("en", "don't", "slow down"),
    ("de", "nicht", "langsam"),
    ("fr", "ne pas", "ralentir"),
  )
  table = samples.table()
  rows = rows_of_pieces(3)
  var misread = List<Text>()
  for before in rows {
    for after in rows {
      text = "{spell(before, negation)} {action} {spell(after, negation)}"
      found: Bool? = read(table, language, text).is_negated catch :loose_negation { none }
      if found != expected_negation(before, after) { misread.push(text) }
    }
  }

  expect misread == []
}

fn spell(pieces: [Piece], negation: Str) -> Text {
  pieces
    .map(piece => match piece {
      :negation => "{negation}"
      :word => "ramp"
      :lift => "lift 3"
      :comma => ","
    })
    .join(" ")
}

test "each of the table's negations counts in its place, and is refused out of it" {
  table = each(samples.table(), samples.reversed_table())
  spoken = table.languages[each(0..4)]
  load = samples.phrases_in("task load", spoken)[0]
  for language in table.languages {
    for negation in samples.phrases_in("not", spoken) {
      for text in [
        "{negation} {load} lift 3",
        "{load} {negation} lift 3",
        "{load} lift 3 {negation}",
      ] {
        expect read(table, language, text).is_negated
      }

      for text in [
        "{negation} lift 3 {load}",
        "{load} lift 3 {negation} rush",
        "{load}, {negation}",
      ] {
        expect read(table, language, text) fails :loose_negation
      }
    }
  }
}

// Whether the text is read as negated, or none if it's refused for its negation.
fn negation_in(table: Table, language: Language, text: Str) -> Bool? {
  read(table, language, text).is_negated catch refusal {
    expect refusal.reason().starts_with("loose_negation ")
    none
  }
}

test "a negation counts just if the speaker's language has it, or one that has the action's phrase" {
  table = samples.table()
  speaker = table.languages[each(0..4)]
  label = each("start", "clear", "move slow", "move reverse", "task unload", "task assist")
  var misread = List<Text>()
  for negation in samples.all_phrases("not") {
    languages = table.languages.filter(each => samples.phrases_in("not", each).has(negation))
    for action in samples.all_phrases(label) {
      counts = languages.any(each => each == speaker or samples.phrases_in(label, each).has(action))
      for text in ["{negation} {action} lift 3", "{action} lift 3 {negation}"] {
        if negation_in(table, speaker, text) != (if counts { true } else { none }) {
          misread.push(text)
        }
      }
    }
  }

  expect misread == []
}

test "an action's phrase is in each language that lists it, even if the speaker's does too" {
  table = phrases.parse("{samples.table_file.utf8_lossy()}task check,check,check,a,b\n")
  expect negation_in(table, "de", "do not check Lift 3") == true
  expect negation_in(table, "de", "non check Lift 3") is none
}

test "a negation that a hyphen joins to another word is refused, but still makes a warning" {
  table = samples.table()
  language = table.languages[each(0..4)]
  var misread = List<Text>()
  for negation in samples.phrases_in("not", language) {
    for hyphen in ["-", "\u{2010}", "\u{2011}", "\u{fe63}", "\u{ff0d}", "\u{200e}-\u{200b}"] {
      for text in [
        "{negation}{hyphen}start lift 3",
        "start{hyphen}{negation} lift 3",
        "ramp{hyphen}{negation} start lift 3",
        "start {negation}{hyphen}ramp lift 3",
        "start lift 3 ramp{hyphen}{negation}",
        "start lift 3{hyphen}{negation}",
      ] {
        if negation_in(table, language, text) is not none or not is_warning(table, language, text) {
          misread.push(text)
        }
      }
    }

    // A hyphen with a space beside it joins nothing.
    expect negation_in(table, language, "lift 3 - {negation} start") == true
  }

  expect misread == []
}

test "neither a hyphen nor the speaker's language spoils a 'do not stop'" {
  table = samples.table()
  for language in table.languages {
    for phrase in samples.all_phrases("not stop") {
      for text in [phrase, "lift 3-{phrase.replace(" ", "-")}-now"] {
        expect find_stop(table, language, "SAY {text}") is none
        expect negation_in(table, language, text) == true
      }
    }
  }
}

test "the command CLEAR with a negation is a warning, in a table of any one language" {
  language: Language = each("en", "de", "fr", "it")
  table = samples.table_in(language)
  negation = table.wording(:negation, language) else panic("every table has one")
  for command in ["CLEAR 0", "clear 7", " Clear"] {
    expect is_warning(table, language, "{command} {negation}, ramp")
    expect not is_warning(table, language, "{command} ramp")
  }

  expect not is_warning(table, language, "BACK 1 {negation}, ramp")
}

test "a foreign negation is kept, whatever that word means in a third language" {
  text = samples.table_file.utf8_lossy()
  (header, rows) = text.cut('\n')
  row = "{each("lift", "chair", "task load", "ignore")},aaa,bbb,ccc,nie\n"
  table = phrases.parse(each("{header}\n{row}{rows else ""}", "{text}{row}"))
  expect read(table, "en", "nie beladen lift 3").is_negated
  expect read(table, "en", "nie load lift 3") fails :maybe_negation
  expect read(table, "en", "load lift 3 nie mind") fails :loose_negation
}

test "no phrase in the supplied table hides a negation, apart from 'do not stop' and 'Not-Aus'" {
  table = samples.table()
  text = samples.table_file.utf8_lossy()
  for row in text.lines()[1..] {
    cells = row.split(',').list()
    if cells[0] is "not" | "not stop" { continue }
    for column, language in table.languages {
      for phrase in cells[column + 1].split('|') {
        // Its "not" is no loss, since a line that has it is a stop.
        if cells[0] == "stop" and phrase == "not-aus" { continue }
        expect not is_warning(table, language, "start, {phrase}")
        if words.split(phrase).size == 1 { continue }
        for speaker in table.languages { expect not is_warning(table, speaker, "start, {phrase}") }
      }
    }
  }
}

test "a count in the next clause names no lift or chair, but a number on its own does" {
  table = samples.table()
  language = table.languages[each(0..4)]
  noun = each(Noun.all)
  for phrase in samples.all_phrases(noun.name) {
    for two in ["2", table.wording(:number(2), language) else panic("the table has it")] {
      for mark in [", ", ",", "; ", "! ", "!!", "... ", "… ", " - ", " — ", " (", ". "] {
        // That's how "Lift Nr. 2" is written.
        if mark == ". " and phrase.contains(" ") { continue }
        count = "{phrase}{mark}{two} people fell"
        expect find_stop(table, language, "stop {count}") == Stop { lifts: [], chair: none }
        expect read(table, language, "check {count}") fails :loose_number
        expect read(table, language, "check {phrase}{mark}{two}, please").number(noun) == 2
      }

      for mark in [" ", "-", " #", ": ", ": #", " № ", "° "] {
        expect read(table, language, "{phrase}{mark}{two} check").number(noun) == 2
      }
    }
  }

  expect read(table, language, "Lift Nr. 3 Sessel Nr.12 prüfen")
    == Meaning { action: :task("check"), lift: 3, chair: 12 }
  expect find_stop(table, language, "stop lift... 4!") == Stop { lifts: [4], chair: none }
}

test "a message that could be misunderstood is refused" {
  table = samples.table()
  for (text, refusal) in [
    ("", Refusal.no_action),
    ("roger, lift 3", :no_action),
    ("slow lift 3 and unload", :two_actions),
    ("unload lift 3 chair 12 and chair 14", :two_numbers),
    ("slow lift 3 and lift 4", :two_numbers),
    ("slow lift 3 for 5 minutes", :loose_number),
    ("unload the chair in 5", :loose_number),
    ("unload chair 12-14", :loose_number),
    ("unload chair 1.5", :loose_number),
    ("unload chair 12a", :loose_number),
    ("unload chair 12²", :loose_number),
    ("unload chair 10000", :loose_number),
    ("unload chair twenty one", :loose_number),
    ("unload chair two hundred", :loose_number),
    ("unload chair twelf", :no_chair),
    ("No, slow lift 3", :loose_negation),
    ("slow lift 3, the bar is not down", :loose_negation),
    ("don't not slow lift 3", :loose_negation),
    ("slow lift 3 do not slow", :loose_negation),
    ("never do not stop lift 3", :loose_negation),
    ("is lift 3 all clear?", :question),
  ] {
    expect read(table, "en", text) fails found and found == refusal
  }
}

test "whatever the relay puts into words, it reads back with the same meaning" (
  lift: Number?,
  chair: Number?,
) {
  table = samples.table()
  moves = ["slow", "faster", "reverse"].map(name => Action.move(name))
  chores = ["load", "unload", "check", "assist"].map(name => Action.task(name))
  for action in moves + chores + [:stop, :clear, :start] {
    for is_negated in [false, true] {
      meaning = Meaning { action, is_negated, lift, chair }
      for language in table.languages {
        expect read(table, language, wording.gloss(table, language, meaning)) == meaning
      }
    }
  }
}

test "a stop is found in any language, however it's put" {
  table = samples.table()
  command = each("", "SAY ")
  for text in [
    "STOP",
    "⚠️stop!!",
    "No! Stop!",
    "oh no stop",
    "Don't. Stop!",
    "why not stop?",
    "the bar is not down stop",
    "do not stop lift 3... no, stop",
    "slow and unload 12 or 13, halt",
    "ARRETEZ",
    "sofort anhalten",
    "Halten Sie den Lift an",
    "fermatevi",
    "ferma",
  ] {
    for language in table.languages {
      expect find_stop(table, language, "{command}{text}") is not none
    }
  }

  expect find_stop(table, "en", "stop lift four and lift 5, chair 12")
    == Stop { lifts: [4, 5], chair: 12 }
}

test "a stop gives the whole of a chair's number, or no chair" {
  table = samples.table()
  language = table.languages[each(0..4)]
  joiner = each(" ", "-", " and ", " et ", " e ")
  for number in 21..=199 {
    // It's said as 100, its tens and its ones, leaving out any zeros.
    parts = [number / 100 * 100, number / 10 % 10 * 10, number % 10].filter(part => part > 0)
    spoken = parts
      .map(part => table.wording(:number(Number(part)), language) else panic("the table has it"))
      .join(joiner)
    stop = find_stop(table, language, "stop chair {spoken} lift 3") else panic("it's a stop")
    expect stop.chair == number or (stop.chair is none and parts.size > 1)
    expect find_stop(table, language, "stop chair {number}, 2 people fell")?.chair == number
  }
}

// Returns each number that the table has in that language, with each of its spellings.
fn spelled_numbers(language: Str) -> List<(Int, Text)> {
  samples.labels()
    .filter_map(label => label.to_int())
    .flat_map(number => samples.phrases_in("{number}", language).map(phrase => (number, phrase)))
}

test "a number in words that runs on into an unknown word is refused, or is no stop's chair" {
  table = samples.table()
  language = table.languages[each(0..4)]
  foreign_number = if language == "it" { "four" } else { "due" }
  for (number, spelled) in spelled_numbers(language) {
    for word in "einundzwanzig ventuno oen et more down 几乎 {foreign_number}".words() {
      for gap in [" ", "-", "'", " \u{200b} "] {
        more = "{gap}{word}"
        for noun in Noun.all {
          expect read(table, language, "check {noun.name} {spelled}{more}") fails :run_on_number
          expect read(table, language, "check {noun.name} {number}{more}").number(noun) == number
        }

        line = "stop lift {spelled}{more} chair {spelled}{more}"
        expect find_stop(table, language, line) == Stop { lifts: [Number(number)], chair: none }
        expect Message(table, language, "not clear at chair {spelled}{more}").find_chair() is none
      }
    }
  }
}

test "a number in words counts at the end of its clause, and before any other kind of phrase" {
  table = samples.table()
  language = table.languages[each(0..4)]
  harmless = "on for an für au du pour della per please".words().map(word => " {word} ramp")
  others: List<Text> = ["", ", ramp", "! ramp", " - ramp", " (ramp)", " lift 3", " check", " not"]
  for (number, spelled) in spelled_numbers(language) {
    for rest in harmless + others {
      expect read(table, language, "check chair {spelled}{rest}").chair == number
      expect find_stop(table, language, "stop chair {spelled}{rest}")?.chair == number
    }
  }
}

test "after a command, a plain 'do not stop' isn't a stop, and nor is part of another word" {
  table = samples.table()
  for text in [
    "do not stop lift 3", "Don't stop", "nicht anhalten", "n'arrêtez pas", "it's unstoppable",
  ] {
    for language in table.languages { expect find_stop(table, language, "SAY {text}") is none }
  }
}

test "a longer phrase can't hide a stop" {
  table = phrases.parse("{samples.table_file.utf8_lossy()}task bar,check the stop bar,a,b,c\n")
  expect find_stop(table, "en", "check the stop bar") is not none
}

test "nothing that's said around a stop can undo it" (before: Text, after: Text) {
  for command in ["", "SAY "] {
    expect find_stop(samples.table(), "en", "{command}{before}. stop {after}") is not none
  }
}

test "a number is changed wherever it's given, and nothing else is" {
  table = samples.table()
  expect Message(table, "en", "Check lift 3 chair 3, yes chair three!").with_number(:chair, 4)
    == "Check lift 3 chair 4, yes chair four!"
  expect Message(table, "fr", "vérifiez siège dix-sept, merci").with_number(:chair, 71)
    == "vérifiez siège 71, merci"
}

test "a garbled message reads as the garbled meaning, in digits or in words" {
  table = samples.table()
  language = table.languages[each(0..4)]
  noun = each(Noun.all)
  for number in List.filled_by(121, i => Number(i)) + [1_000, 1_001, 9_999] {
    sent = Meaning { action: :task("load"), is_negated: true, lift: number, chair: number }
    garble = drill_record.garble(sent, noun) else panic("it has both numbers")
    in_digits = wording.gloss(table, language, sent)
    in_words =
      in_digits.replace("{number}", table.wording(:number(number), language) else "{number}")
    for text in [in_digits, in_words] {
      heard = Message(table, language, text).with_number(noun, garble.wrong)
      expect read(table, language, heard) == garble.applied_to(sent)
    }
  }
}

test "the misreadings that README.md warns of are as it says" {
  table = samples.table()
  expect find_stop(table, "en", "stop the lift one moment")?.lifts == [1]
  expect read(table, "en", "check chair 2 more times").chair == 2
  expect read(table, "en", "check chair twenty for").chair == 20
  expect read(table, "it", "controllare seggiola cento e ventuno").chair == 100
  expect read(table, "fr", "ralentissez le télésiège 3 au pas")
    == Meaning { action: :move("slow"), is_negated: true, lift: 3 }
}

test "capitals for the Turkish dotless i don't match, as README.md says" {
  table = phrases.parse(samples.table_file.utf8_lossy().replace("|estop", "|kapatın"))
  expect find_stop(table, "en", "kapatın") is not none
  expect find_stop(table, "en", "KAPATIN") is none
}

test "any text is read or refused" (text: Text) {
  _ = read(samples.table(), "en", "slow lift 3 {text}") catch _ { return }
}

test "a stop phrase in any language is an instructor's stop of every lift" {
  table = samples.table()
  for phrase in samples.all_phrases("stop") + samples.all_phrases("not stop") {
    expect read_order(table, "GARBLE 3 {phrase.upper_ascii()}!") == :stop(none)
  }
}

test "an instructor's stop word counts even if another language ignores it" {
  table = phrases.parse("{samples.table_file.utf8_lossy()}ignore,alt,alt,alt,\n")
  expect read_order(table, "Alt!") == :stop(none)
}

test "an instructor's STOP needs no such word in the table" {
  table = samples.table_in("it")
  expect read_order(table, "STOP 3") == :stop(3) and read_order(table, "STOP") == :stop(none)
}
