// Tries each of the table's phrases for a warning, an all-clear and a start.
import random
import ../samples { clutter, commands, pick }

// ## Warnings in any words

// Returns each negation with each phrase for start or all-clear, after a command and among clutter.
fn warnings(edit rng: random.Rng) -> List<Text> {
  negations = samples.all_phrases("not") + samples.all_phrases("not stop")
  go_aheads = samples.all_phrases("start") + samples.all_phrases("clear")
  var lines = List<Text>()
  for negation in negations {
    for go_ahead in go_aheads {
      var parts = [negation, go_ahead] + List.filled_by(3, _ => pick(edit rng, clutter))
      rng.shuffle(edit parts)
      lines.push("{pick(edit rng, commands)} {parts.join(" ")}")
    }
  }

  lines
}

fn is_bare_do_not_stop(line: Str) -> Bool {
  shouted = line.upper_ascii()
  has_command = match shouted.words().list() {
    ["SAY", ..] => true
    ["BACK" | "CLEAR", id, ..] => id.bytes.all(byte => byte.is_digit())
    else => false
  }

  not has_command and samples.all_phrases("not stop").any(phrase => line.contains(phrase))
}

test "any negation with any phrase for start or all-clear withdraws, unless it's said back" {
  table = samples.table()
  language = table.languages[each(0..4)]
  ready = ready_to_start(table, language)
  var tx = Tx.for_test(), rng = random.new(0), mishandled = List<Text>()
  for line in warnings(edit rng) {
    end = End.all[rng.below(2)]
    speaker = began_at(end)
    var state = copy ready
    state.obey(edit tx, table, speaker, line)
    if is_bare_do_not_stop(line) {
      for listener in End.all {
        expect state.events_at(listener) == ["STOP 3", "CANCELED 1", "CANCELED 2"]
      }

      continue
    }

    heard = state.stations.take_output(speaker.partner()).text
    is_passed_on = heard.starts_with("SAIDBACK ")
    withdrawal = "WITHDRAWN 0 {end.name}\nCANCELED 1\nCANCELED 2\n"
    outputs = [heard, state.stations.take_output(speaker).text]
    is_right = outputs.all(output => output.starts_with(withdrawal) != is_passed_on)
      and state.lifts.at(3).is_cleared_by(speaker.member) == is_passed_on
      and state.lifts.at(3).is_cleared_by(speaker.member.other())
    if not is_right { mishandled.push(line) }
  }

  expect mishandled == []
}

test "on a running lift, any such warning is a stop and nothing else, unless it's said back" {
  table = samples.table()
  language = table.languages[each(0..4)]
  var running = ready_to_start(table, language), tx = Tx.for_test()
  running.obey(edit tx, table, began_at(:top), "BACK 1 start lift 3")
  for end in End.all {
    expect running.events_at(end) == ["CONFIRMED 1", "RUNNING 3"]
  }

  var rng = random.new(0), mishandled = List<Text>()
  for line in warnings(edit rng) {
    end = End.all[rng.below(2)]
    speaker = began_at(end)
    var state = copy running
    state.obey(edit tx, table, speaker, line)
    (heard, answer) = (state.labels_at(end.other()), state.labels_at(end))
    is_right = if heard.first() == "SAIDBACK" {
      answer == ["DIFFERS"] and state.lifts.at(3).is_running
    } else {
      heard == ["STOP", "MEANS", "CANCELED"]
        and answer == heard
        and not state.lifts.at(3).is_running
    }

    if not is_right { mishandled.push(line) }
  }

  expect mishandled == []
}

test "a warning is no go-ahead, even if a longer phrase hides its negation" {
  (end, line) = each(
    (End.bottom, "CLEAR 0 lift 3 clear no problem"),
    (End.top, "BACK 1 start lift 3 no problem"),
  )
  table = phrases.parse("{samples.table_file.utf8_lossy()}ignore,no problem,,,\n")
  var state = ready_to_start(table, "en"), tx = Tx.for_test()
  state.obey(edit tx, table, began_at(end), line)
  expect state.output_at(end).text.lines()
    == ["WITHDRAWN 0 {end.name}", "CANCELED 1", "CANCELED 2", Refusal.loose_negation.line()]
}

test "CLEAR with a negation withdraws, even if the table doesn't have the word 'clear'" {
  table = phrases.parse(samples.table_file.utf8_lossy().replace("all clear|clear", "all clear"))
  speaker = began_at(:bottom)
  var state = ready_to_start(table, "en"), tx = Tx.for_test()
  state.obey(edit tx, table, speaker, "CLEAR 0 no, wait")
  expect state.events_at(:top) == ["WITHDRAWN 0 bottom", "CANCELED 1", "CANCELED 2"]
}

// ## Go-aheads in any words

// Returns each all-clear, start and said-back start that the table has for lift 3, with `extra` in
// each place between its phrases. They're for the top station, once it's `ready_to_start`.
fn go_aheads_with(extra: Str) -> List<Text> {
  var lines = List<Text>()
  for (command, label) in [("CLEAR 0", "clear"), ("SAY", "start"), ("BACK 1", "start")] {
    for action in samples.all_phrases(label) {
      lines.push("{command} {extra} lift 3 {action}")
      lines.push("{command} lift 3, {extra} {action}")
      lines.push("{command} {action} lift 3 {extra}")
    }
  }

  lines
}

test "a go-ahead with an unknown word anywhere is refused by that word, and changes nothing" {
  table = samples.table()
  language = table.languages[each(0..4)]
  ready = ready_to_start(table, language)
  speaker = began_at(:top)
  hedges = "almost Soon if maybe fast SPÄTER wenn presque bientôt si quasi dopo se 几乎"
  pieces_of_phrases = "down speed arrière thank"
  foreign_number = if language == "it" { "four" } else { "due" }
  var tx = Tx.for_test(), mishandled = List<Text>()
  for word in "{hedges} {pieces_of_phrases} {foreign_number}".words() {
    for line in go_aheads_with(word) {
      var state = copy ready
      state.obey(edit tx, table, speaker, "{line}, roughly")
      is_right = state.stations.take_output(speaker).text.lines() is [reply]
        and reply.starts_with("ERR unknown_word ")
        and reply.contains("'{word}'")
        and not state.stations.has_output(speaker.partner())
        and state.lifts.at(3) == ready.lifts.at(3)
      if not is_right { mishandled.push(line) }
    }
  }

  expect mishandled == []
}

test "a go-ahead is accepted with any harmless word anywhere" {
  table = samples.table()
  language = table.languages[each(0..4)]
  ready = ready_to_start(table, language)
  harmless = [
    "please", "thanks", "thank you", "over", "the", "is", "bitte", "danke", "Ende", "der", "ist",
    "s'il vous plaît", "merci", "à vous", "le", "est", "per favore", "grazie", "passo", "la", "è",
    "on", "for", "an", "für", "au", "du", "pour", "della", "per",
  ]
  var tx = Tx.for_test(), mishandled = List<Text>()
  for phrase in harmless {
    for line in go_aheads_with(phrase) {
      var state = copy ready
      state.obey(edit tx, table, began_at(:top), line)
      if not state.stations.has_output(began_at(:bottom)) { mishandled.push(line) }
    }
  }

  expect mishandled == []
}
