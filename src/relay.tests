// Plays long random exercises on the relay and on a plain model, which is written from the rules in
// NOTES.md. The model knows only the words that were typed, and calls none of the relay's code.
import random
import ./samples
import ./seats { End }

// An instruction's parts, with the action in English.
data Words { action: Text, is_negated: Bool, lift: Int, chair: Int? }

const german: Map<Text, Text> = Map.of_pairs([
  ("start", "starten"),
  ("slow", "langsamer"),
  ("check", "prüfen"),
  ("clear", "frei"),
])

// The bottom station speaks English, and the top German.
fn Words.spoken_at(self, end: End) -> Text {
  chair = if @chair is some(number) {
    "{if end is :top { "Sessel" } else { "chair" }} {number}"
  } else {
    ""
  }

  match end {
    :bottom => "{if @is_negated { "don't" } else { "please" }} {@action} lift {@lift} {chair}"
    :top => "{chair} Lift {@lift} {if @is_negated { "nicht" } else { "bitte" }} {german.get(@action) else ""}"
  }
}

fn Words.is_start(self) -> Bool { @action == "start" and not @is_negated }

data Waiting { id: Int, from: End, words: Words }

// Each method returns the events that both stations should be told of.
type Model {
  messages: Int = 0,
  latest_stop: Int = 0,
  is_running: Bool = false,
  all_clears: Set<End> = Set(),
  waiting: List<Waiting> = [],
}

fn Model.end_where(edit self, event: Str, matches: fn(Waiting) -> Bool) -> List<Text> {
  events = @waiting.filter(each => matches(each)).map(each => "{event} {each.id}")
  @waiting.retain(each => not matches(each))
  events
}

fn Model.stop(edit self) -> List<Text> {
  @messages += 1
  @latest_stop = @messages
  @is_running = false
  @all_clears = Set()
  ["STOP {@latest_stop}"] + @end_where("CANCELED", _ => true)
}

fn Model.clear(edit self, by: End, stop: Int) -> List<Text> {
  if @is_running or stop != @latest_stop { return [] }
  _ = @all_clears.add(by)
  ["CLEARED {stop}"]
}

fn Model.heed(edit self, from: End, words: Words) -> List<Text> {
  is_warning = words.is_negated and words.action is "start" | "clear"
  if not is_warning or @is_running or not @all_clears.has(from) { return [] }
  @all_clears.swap_remove(from)
  ["WITHDRAWN {@latest_stop}"] + @end_where("CANCELED", each => each.words.is_start())
}

fn Model.say(edit self, from: End, words: Words) -> List<Text> {
  events = @heed(from, words)
  is_allowed = words.is_negated or match words.action {
    "start" => @is_running or @all_clears.size == 2
    "slow" => @is_running
    "clear" => false
    else => true
  }

  if is_allowed and words.lift == 3 and @waiting.size < 20 {
    @messages += 1
    @waiting.push(Waiting { id: @messages, from, words })
  }

  events
}

fn Model.say_back(edit self, by: End, id: Int, words: Words) -> List<Text> {
  is_passed_on = @waiting.any(each => each.id == id and each.from != by)
  if not is_passed_on { return @heed(by, words) }

  var events = @end_where("CONFIRMED", each => each.id == id and each.words == words)
  if not events.is_empty() and words.is_start() and not @is_running {
    @is_running = true
    events.push("RUNNING 3")
  }

  events
}

fn any_words(edit rng: random.Rng) -> Words {
  Words {
    action: ["start", "start", "slow", "check", "clear"][rng.below(5)],
    is_negated: rng.below(5) == 0,
    lift: if rng.below(10) == 0 { 4 } else { 3 },
    chair: match rng.below(3) {
      0 => none
      1 => 12
      else => 21
    },
  }
}

// Usually the same words, and otherwise with one slip. A slip in a number is the one that a garble
// would make.
fn repeated(edit rng: random.Rng, words: Words) -> Words {
  match rng.below(8) {
    0 => Words { ..words, action: "check" }
    1 => Words { ..words, is_negated: not words.is_negated }
    2 => Words { ..words, lift: 4 }
    3 => Words { ..words, chair: if words.chair == 12 { 21 } else { 12 } }
    else => words
  }
}

// Takes a step in the model, and returns the line that takes it in the relay, with its events.
fn Model.random_step(edit self, edit rng: random.Rng, end: End) -> (Text, List<Text>) {
  earlier = Waiting { id: rng.below(@messages + 2), from: end, words: any_words(edit rng) }
  target = if rng.below(5) == 0 { earlier } else { copy rng.choice(@waiting) else earlier }
  id = target.id
  match rng.below(21) {
    0 => ("halt!", @stop())
    1 => ("CANCEL {id}", @end_where("CANCELED", each => each.id == id and each.from == end))
    2 => ("AGAIN {id}", [])
    3 => ("WRONG {id}", [])
    4..=7 => {
      stop = @latest_stop + [0, 0, 0, -1, 1][rng.below(5)]
      ("CLEAR {stop} lift 3 all clear", @clear(end, stop))
    }
    8..=12 => {
      words = any_words(edit rng)
      ("SAY {words.spoken_at(end)}", @say(end, words))
    }
    13 => {
      // The relay refuses each of these, but has to heed a warning in it.
      words = any_words(edit rng)
      command = ["", "SAY", "BACK {id}", "CANCEL {id}"][rng.below(4)]
      flaw = ["?", ", 2 people", ", unload"][rng.below(3)]
      ("{command} {words.spoken_at(end)}{flaw}", @heed(end, words))
    }
    else => {
      words = repeated(edit rng, target.words)
      ("BACK {id} {words.spoken_at(end)}", @say_back(end, id, words))
    }
  }
}

fn Relay.seat_trainee(edit self, edit tx: Tx, end: End) {
  language: phrases.Language = if end is :top { "de" } else { "en" }
  @join(edit tx, Seat { lift: 3, end }, Trainee { name: "trainee", language })
}

fn Relay.events_at(edit self, end: End) -> List<Text> {
  output = @stations.take_output(Seat { lift: 3, end })
  output.text.lines().filter_map(line => match line.words().list() {
    [word, id, ..]
      if word is "STOP" | "CANCELED" | "CONFIRMED" | "CLEARED" | "WITHDRAWN" | "RUNNING" =>
        "{word} {id}"
    else => none
  })
}

test "the relay agrees with the model, whatever is garbled" {
  table = samples.table()
  var state = Relay {}, model = Model {}, tx = Tx.for_test(), rng = random.new(each(0..4))
  for end in End.all { state.seat_trainee(edit tx, end) }
  for end in End.all { _ = state.events_at(end) }

  var restarts = 0
  for _ in 0..5_000 {
    end = End.all[rng.below(2)]
    match rng.below(100) {
      0 => {
        state.leave(edit tx, Seat { lift: 3, end })
        state.seat_trainee(edit tx, end)
        expect state.events_at(end.other()) == model.stop()
        expect state.events_at(end) == ["STOP {model.latest_stop}"]
      }
      1..=10 => state.order_garble(3, Noun.all[rng.below(2)])
      11..=12 => if state.next_hold() is some(hold) { state.end_hold(edit tx, table, hold) }
      else => {
        (line, events) = model.random_step(edit rng, end)
        state.obey(edit tx, table, Seat { lift: 3, end }, line)
        for listener in End.all { expect state.events_at(listener) == events }
        restarts += events.count(event => event == "RUNNING 3")
      }
    }
  }

  expect restarts >= 5  // Or the exercise would have tried very little.
}

test "a station that falls behind misses no stop before it's told BYE, and its partner none at all" {
  table = samples.table()
  (speaker, laggard) = (Seat { lift: 3, end: :bottom }, Seat { lift: 3, end: :top })
  var state = Relay {}, tx = Tx.for_test()
  for end in End.all { state.seat_trainee(edit tx, end) }
  for end in End.all { _ = state.events_at(end) }

  for id in 1..=100 {
    state.obey(edit tx, table, speaker, "stop{"!".repeat(1_000)}")
    expect state.events_at(speaker.end) == ["STOP {id}"]
  }

  var snapshot = copy state
  outbox = snapshot.stations.take_output(laggard)
  expect outbox.is_last and outbox.text.ends_with("\nBYE you fell too far behind\n")
  expect state.events_at(laggard.end) == List.filled_by(62, i => "STOP {i + 1}")  // That's 64 KB.
}

// ## Warnings in any words

const commands: List<Text> = [
  "", "SAY", "sya", "BACK", "BACK 1", "BACK 2", "BACK 9", "CLEAR 0", "CLEAR 7", "AGAIN 1",
  "WRONG 1", "CANCEL 1",
]

const clutter: List<Text> = [
  "", "", "", "lift 3", "lift 3", "lift 4", "chair", "chair 12", "2 people", "12a", "unload",
  "ramp", ",", "!", "?",
]

fn pick(edit rng: random.Rng, choices: [Text]) -> Text { choices[rng.below(choices.size)] }

// Both stations have cleared stop 0, and each has sent a start.
fn ready_to_start(table: phrases.Table, language: phrases.Language) -> Relay {
  var state = Relay {}, tx = Tx.for_test()
  for end in End.all {
    state.join(edit tx, Seat { lift: 3, end }, Trainee { name: "trainee", language })
  }

  for line in ["CLEAR 0 lift 3 all clear", "SAY start lift 3"] {
    for end in End.all { state.obey(edit tx, table, Seat { lift: 3, end }, line) }
  }

  for end in End.all { _ = state.events_at(end) }
  state
}

test "any negation with any phrase for start or all-clear withdraws, unless it's said back" {
  table = samples.table()
  language = table.languages[each(0..4)]
  negations = samples.understood("not", language) + samples.understood("not stop", language)
  go_aheads = samples.understood("start", language) + samples.understood("clear", language)
  ready = ready_to_start(table, language)
  var tx = Tx.for_test(), rng = random.new(0), mishandled = List<Text>()
  for negation in negations {
    for go_ahead in go_aheads {
      var parts = [negation, go_ahead] + List.filled_by(3, _ => pick(edit rng, clutter))
      rng.shuffle(edit parts)
      line = "{pick(edit rng, commands)} {parts.join(" ")}"
      speaker = Seat { lift: 3, end: End.all[rng.below(2)] }

      var state = copy ready
      state.obey(edit tx, table, speaker, line)
      heard = state.stations.take_output(speaker.opposite()).text
      is_passed_on = heard.starts_with("SAIDBACK ")
      withdrawal = "WITHDRAWN 0 {speaker.end.name}\nCANCELED 1\nCANCELED 2\n"
      outputs = [heard, state.stations.take_output(speaker).text]
      is_right = outputs.all(output => output.starts_with(withdrawal) != is_passed_on)
        and state.lifts.at(3).has_cleared(speaker.end) == is_passed_on
        and state.lifts.at(3).has_cleared(speaker.end.other())
      if not is_right { mishandled.push(line) }
    }
  }

  expect mishandled == []
}

test "a warning is no go-ahead, even if a longer phrase hides its negation" {
  (end, line) = each(
    (End.bottom, "CLEAR 0 lift 3 clear no problem"),
    (End.top, "BACK 1 start lift 3 no problem"),
  )
  table = phrases.parse("{samples.table_file.utf8_lossy()}ignore,no problem,,,\n")
  var state = ready_to_start(table, "en"), tx = Tx.for_test()
  state.obey(edit tx, table, Seat { lift: 3, end }, line)
  expect state.stations.take_output(Seat { lift: 3, end }).text.lines()
    == ["WITHDRAWN 0 {end.name}", "CANCELED 1", "CANCELED 2", Refusal.loose_negation.line()]
}
