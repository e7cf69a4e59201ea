// Plays long random exercises on the relay and on a plain model, which is written from the rules in
// NOTES.md. The model knows only the words that were typed, and calls none of the relay's code.
// It knows each trainee by the end where they began, and `end_of` says where they are now.
import random
import ./feeds { FeedId }
import ./samples
import ./seats { End, Name }

// An instruction's parts, with the action in English.
data Words { action: Text, is_negated: Bool, lift: Int, chair: Int? }

const german: Map<Text, Text> = Map.of_pairs([
  ("start", "starten"),
  ("slow", "langsamer"),
  ("check", "prüfen"),
  ("clear", "frei"),
])

// The trainee who began at the bottom speaks English, and the other German.
fn Words.spoken_at(self, end: End) -> Text {
  chair = if @chair is some(number) {
    "{if end is :top { "Sessel" } else { "chair" }} {number}"
  } else {
    ""
  }

  match end {
    :bottom => "{if @is_negated { "don't" } else { "please" }} {@action} lift {@lift} {chair}"
    :top => "{chair} Lift {@lift} {if @is_negated { "nicht" } else { "bitte" }} {german.get(@action) else ""}"
  }
}

fn Words.is_start(self) -> Bool { @action == "start" and not @is_negated }

fn Words.is_warning(self) -> Bool { @is_negated and @action is "start" | "clear" }

data Waiting { id: Int, from: End, words: Words }

// An all-clear or a warning: who gave it, and where they were.
data Report { trainee: End, place: End }

// A garbled instruction. `outcome` is the review's word for whoever caught it.
data Mishap {
  sent: Waiting,
  noun: Text,
  heard: Words,
  sender: Text,
  receiver: Text,
  was_repeated: Bool = false,
  outcome: Text? = none,
}

fn Words.number(self, noun: Str) -> Int? {
  if noun == "lift" { @lift } else { @chair }
}

fn Mishap.catcher(self) -> Text? {
  match try @outcome {
    "sender" => @sender
    "receiver" => @receiver
    else => "the relay"
  }
}

// Each method returns the events that both stations should be told of.
type Model {
  messages: Int = 0,
  latest_stop: Int = 0,
  is_running: Bool = false,
  all_clears: List<Report> = [],
  asked_to_swap: Set<End> = Set(),
  swaps: Int = 0,
  waiting: List<Waiting> = [],
  names: Map<End, Text> = Map(),
  noun_to_garble: Text? = none,
  mishaps: List<Mishap> = [],
  held_verdicts: Deque<Int> = Deque(),
  last_heard: Map<Int, Words> = Map(),
  may_be_false_alarms: Set<Int> = Set(),
  scores: Map<Text, Map<Text, Int>> = Map(),
}

fn Model.seat(edit self, end: End, name: Str) {
  @names[end] = name
  if not @scores.has(name) { @scores[name] = Map.of(counts, count => (count, 0)) }
}

const counts: List<Text> = ["agreed", "slips", "caught", "missed", "false_alarms"]

fn Model.score(edit self, end: End, count: Str) { @scores[@names[end]][count] += 1 }

fn Model.score_lines(self) -> List<Text> {
  ["SCORES {@scores.size}"] + @scores.map((name, score) => {
    "SCORE {name} {score.map((count, value) => "{count}={value}").join(" ")}"
  })
}

fn Model.garble(edit self, sent: Waiting) {
  noun = copy @noun_to_garble else return
  if sent.words.number(noun) is none { return }
  heard = if noun == "lift" {
    Words { ..sent.words, lift: 4 }
  } else {
    Words { ..sent.words, chair: if sent.words.chair == 12 { 21 } else { 12 } }
  }

  if @mishaps.size == 100 {
    _ = @mishaps.remove(
      @mishaps.find_where(each => not @waiting.has(each.sent)) else panic("20 can wait")
    )
  }

  (sender, receiver) = (@names[sent.from], @names[sent.from.other()])
  @mishaps.push(Mishap { sent, noun, heard, sender, receiver })
  @noun_to_garble = none
  @last_heard[sent.id] = heard
  @may_be_false_alarms.swap_remove(sent.id)
}

// Finds an instruction's garble, if it can still be caught.
fn Model.uncaught(self, id: Int) -> Mishap? {
  @mishaps.first_where(
    each => each.sent.id == id and each.outcome is none and @waiting.has(each.sent)
  )
}

fn Model.credit_if(edit self, id: Int, outcome: Str, deserves: fn(Mishap) -> Bool) -> List<Text> {
  if not (@uncaught(id) is some(found) and deserves(found)) { return [] }
  edit mishap = @mishaps.first_where(each => each.sent.id == id) else panic("it was found")
  mishap.outcome = outcome
  @last_heard[id] = mishap.sent.words
  if outcome == "sender" { @scores[mishap.sender]["caught"] += 1 }
  if outcome == "receiver" { @scores[mishap.receiver]["caught"] += 1 }
  ["GARBLED {id} {mishap.catcher() else panic("it's caught")}"]
}

fn Model.object(edit self, by: End, id: Int) -> List<Text> {
  @credit_if(id, "sender", mishap => mishap.sent.from == by and mishap.was_repeated)
}

fn Model.cancel(edit self, by: End, id: Int) -> List<Text> {
  caught = @object(by, id)
  caught + @end_where("CANCELED", each => each.id == id and each.from == by)
}

fn Model.ask_again(edit self, by: End, id: Int) -> List<Text> {
  if @waiting.any(each => each.id == id and each.from != by) and @may_be_false_alarms.has(id) {
    @may_be_false_alarms.swap_remove(id)
    @score(by, "false_alarms")
  }

  @credit_if(id, "receiver", mishap => mishap.sent.from != by and not mishap.was_repeated)
}

fn Model.hear_say_back(edit self, id: Int, words: Words) -> List<Text> {
  mishap = @uncaught(id) else return []
  is_right = words.number(mishap.noun) == mishap.sent.words.number(mishap.noun)
  if not is_right { @scores[mishap.receiver]["missed"] += 1 }
  if words != mishap.heard {
    return @credit_if(id, if is_right { "receiver" } else { "relay" }, _ => true)
  }

  @held_verdicts.push_back(id)
  for edit each in @mishaps {
    if each.sent.id == id { each.was_repeated = true }
  }

  []
}

fn Model.end_hold(edit self) -> List<Text> {
  id = @held_verdicts.pop_front() else return []
  if @uncaught(id) is some(mishap) { @scores[mishap.sender]["missed"] += 1 }
  @credit_if(id, "relay", _ => true)
}

fn Model.outcome(self, mishap: Mishap) -> Text {
  mishap.outcome else if @waiting.has(mishap.sent) { "open" } else { "nobody" }
}

const outcomes: List<Text> = ["receiver", "sender", "relay", "nobody", "open"]

fn Model.review(self) -> List<Text> {
  totals = outcomes.map(word => "{word}={@mishaps.count(each => @outcome(each) == word)}")
  var lines: List<Text> = ["REVIEW 3 drills={@mishaps.size} {totals.join(" ")}"]
  for mishap in @mishaps {
    right = mishap.sent.words.number(mishap.noun) else panic("it has that number")
    wrong = mishap.heard.number(mishap.noun) else panic("it has that number")
    ending = match @outcome(mishap) {
      "open" => "not caught yet"
      "nobody" => "canceled before anyone caught it"
      else => "caught by {mishap.catcher() else panic("it's caught")}"
    }

    who = "{@outcome(mishap)} {mishap.sender} to {mishap.receiver}"
    lines.push("DRILL {mishap.sent.id} {who}: {mishap.noun} {right} arrived as {wrong}, {ending}")
  }

  lines
}

fn Model.end_where(edit self, event: Str, matches: fn(Waiting) -> Bool) -> List<Text> {
  events = @waiting.filter(each => matches(each)).map(each => "{event} {each.id}")
  @waiting.retain(each => not matches(each))
  events
}

fn Model.stop(edit self) -> List<Text> {
  @messages += 1
  @latest_stop = @messages
  @is_running = false
  @all_clears = []
  @asked_to_swap = Set()
  ["STOP {@latest_stop}"] + @end_where("CANCELED", _ => true)
}

fn Model.end_of(self, trainee: End) -> End {
  if @swaps % 2 == 0 { trainee } else { trainee.other() }
}

fn Model.swap(edit self, by: End) -> List<Text> {
  _ = @asked_to_swap.add(by)
  if @asked_to_swap.size < 2 { return ["SWAPPING {@names[by]}"] }
  @asked_to_swap = Set()
  @swaps += 1
  ["SWAPPED 3"]
}

fn Model.status(self) -> Text {
  ends = Map.of(End.all, trainee => (@end_of(trainee), @names[trainee]))
  "{if @is_running { "running" } else { "stopped" }} bottom={ends[:bottom]} top={ends[:top]}"
}

fn Model.clear(edit self, by: End, stop: Int) -> List<Text> {
  if @is_running or stop != @latest_stop { return [] }
  @all_clears.push(Report { trainee: by, place: @end_of(by) })
  ["CLEARED {stop}"]
}

fn Model.heed(edit self, from: End, words: Words) -> List<Text> {
  if words.is_warning() and @is_running { return @stop() }
  taken_back = @all_clears.filter(each => each.trainee == from or each.place == @end_of(from))
  if not words.is_warning() or taken_back.is_empty() { return [] }
  @all_clears.retain(each => not taken_back.has(each))
  places = End.all.filter(place => taken_back.any(each => each.place == place))
  places.map(place => "WITHDRAWN {@latest_stop} {place.name}")
    + @end_where("CANCELED", each => each.words.is_start())
}

fn are_enough(all_clears: [Report]) -> Bool {
  Set.of(all_clears.map(each => each.trainee)).size == 2
    and Set.of(all_clears.map(each => each.place)).size == 2
}

fn Model.say(edit self, from: End, words: Words) -> List<Text> {
  if words.is_warning() and @is_running { return @stop() }
  events = @heed(from, words)
  is_allowed = words.is_negated or match words.action {
    "start" => @is_running or are_enough(@all_clears)
    "slow" => @is_running
    "clear" => false
    else => true
  }

  if is_allowed and words.lift == 3 and @waiting.size < 20 {
    @messages += 1
    sent = Waiting { id: @messages, from, words }
    @waiting.push(sent)
    @last_heard[sent.id] = words
    _ = @may_be_false_alarms.add(sent.id)
    @garble(sent)
  }

  events
}

fn Model.say_back(edit self, by: End, id: Int, words: Words) -> List<Text> {
  is_held = @uncaught(id) is some(mishap) and mishap.was_repeated
  is_passed_on = not is_held and @waiting.any(each => each.id == id and each.from != by)
  if not is_passed_on { return @heed(by, words) }

  @may_be_false_alarms.swap_remove(id)
  if words != @last_heard[id] and @waiting.any(each => each.id == id and each.words != words) {
    @score(by, "slips")
  }

  caught = @hear_say_back(id, words)
  var events = @end_where("CONFIRMED", each => each.id == id and each.words == words)
  if not events.is_empty() { @score(by, "agreed") }
  if not events.is_empty() and words.is_start() and not @is_running {
    @is_running = true
    events.push("RUNNING 3")
  }

  caught + events
}

fn any_words(edit rng: random.Rng) -> Words {
  Words {
    action: ["start", "start", "slow", "check", "clear"][rng.below(5)],
    is_negated: rng.below(5) == 0,
    lift: if rng.below(10) == 0 { 4 } else { 3 },
    chair: match rng.below(3) {
      0 => none
      1 => 12
      else => 21
    },
  }
}

// Usually the same words, and otherwise with one slip. A slip in a number is the one that a garble
// would make.
fn repeated(edit rng: random.Rng, words: Words) -> Words {
  match rng.below(8) {
    0 => Words { ..words, action: "check" }
    1 => Words { ..words, is_negated: not words.is_negated }
    2 => Words { ..words, lift: 4 }
    3 => Words { ..words, chair: if words.chair == 12 { 21 } else { 12 } }
    else => words
  }
}

// A step that's about one garble. By chance alone, a sender would hardly ever get to object.
fn Model.drill_step(
  edit self,
  edit rng: random.Rng,
  end: End,
  mishap: Mishap,
) -> (Text, List<Text>) {
  id = mishap.sent.id
  match rng.below(9) {
    0 => ("CANCEL {id}", @cancel(end, id))
    1 => ("AGAIN {id}", @ask_again(end, id))
    2 | 3 => ("WRONG {id}", @object(end, id))
    4 => ("BACK {id} {mishap.sent.words.spoken_at(end)}", @say_back(end, id, mishap.sent.words))
    else => ("BACK {id} {mishap.heard.spoken_at(end)}", @say_back(end, id, mishap.heard))
  }
}

// Takes a step in the model, and returns the line that takes it in the relay, with its events.
fn Model.random_step(edit self, edit rng: random.Rng, end: End) -> (Text, List<Text>) {
  earlier = Waiting { id: rng.below(@messages + 2), from: end, words: any_words(edit rng) }
  target = if rng.below(5) == 0 { earlier } else { copy rng.choice(@waiting) else earlier }
  id = target.id
  if @uncaught(id) is some(mishap) and rng.below(2) == 0 {
    return @drill_step(edit rng, end, mishap)
  }

  match rng.below(23) {
    0 => ("halt!", @stop())
    1 => ("CANCEL {id}", @cancel(end, id))
    2 => ("AGAIN {id}", @ask_again(end, id))
    3 => ("WRONG {id}", @object(end, id))
    4..=7 => {
      stop = @latest_stop + [0, 0, 0, -1, 1][rng.below(5)]
      ("CLEAR {stop} lift 3 all clear", @clear(end, stop))
    }
    8..=12 => {
      words = any_words(edit rng)
      ("SAY {words.spoken_at(end)}", @say(end, words))
    }
    13 => {
      // The relay refuses each of these, but has to heed a warning in it.
      words = any_words(edit rng)
      command = ["", "SAY", "BACK {id}", "CANCEL {id}"][rng.below(4)]
      flaw = ["?", ", 2 people", ", unload"][rng.below(3)]
      ("{command} {words.spoken_at(end)}{flaw}", @heed(end, words))
    }
    14 => {
      // A word that the table lacks has a go-ahead refused, and is otherwise passed over.
      words = repeated(edit rng, target.words)
      text = "maybe {words.spoken_at(end)}"
      match rng.below(3) {
        0 => ("CLEAR {@latest_stop} lift 3 maybe clear", [])
        1 => ("SAY {text}", if words.is_start() { [] } else { @say(end, words) })
        else => ("BACK {id} {text}", if words.is_start() { [] } else { @say_back(end, id, words) })
      }
    }
    15 => ("SWAP", @swap(end))
    else => {
      words = repeated(edit rng, target.words)
      ("BACK {id} {words.spoken_at(end)}", @say_back(end, id, words))
    }
  }
}

// Finds the seat of the trainee who began at that end, as their connection would.
fn Relay.seat_now(self, home: End) -> Seat { @seat_of(Link { lift: 3, home }) }

fn Relay.seat_trainee(edit self, edit tx: Tx, end: End, name: Name = "trainee") {
  language: phrases.Language = if end is :top { "de" } else { "en" }
  @join(edit tx, @seat_now(end), Trainee { name, language })
}

fn Relay.events_at(edit self, end: End) -> List<Text> {
  output = @stations.take_output(Seat { lift: 3, end })
  output.text.lines().filter_map(line => match line.words().list() {
    [word, id, ..] if word is "STOP" | "CANCELED" | "CONFIRMED" | "CLEARED" | "RUNNING" =>
      "{word} {id}"
    ["WITHDRAWN", ..] => "{line}"
    [word, subject, ..] if word is "SWAPPING" | "SWAPPED" => "{word} {subject}"
    ["GARBLED", id, ..] => "GARBLED {id} {line.cut_text("caught by ").1 else ""}"
    else => none
  })
}

fn Relay.labels_at(edit self, end: End) -> List<Text> {
  output = @stations.take_output(Seat { lift: 3, end })
  output.text.lines().map(line => "{line.cut(' ').0}")
}

type Step =
  | type_line(Text)
  | rejoin(Name)
  | garble(Noun)
  | end_hold
  | instructor_stop(lift: Number?)

fn Relay.take_step(edit self, edit tx: Tx, table: phrases.Table, end: End, step: Step) {
  match step {
    :type_line(line) => @obey(edit tx, table, @seat_now(end), line)
    :rejoin(name) => {
      @leave(edit tx, @seat_now(end))
      @seat_trainee(edit tx, end, name)
    }
    :garble(noun) => @order_garble(3, noun)
    :end_hold => if @next_hold() is some(hold) { @end_hold(edit tx, table, hold) }
    :instructor_stop(lift) => _ = @order_stop(edit tx, table, "ida", "Halt!", lift)
  }
}

// The model only serves to choose lines that make sense.
fn Model.choose_step(edit self, edit rng: random.Rng, end: End) -> Step {
  match rng.below(100) {
    0 | 1 => {
      _ = @stop()
      if rng.below(2) == 0 { :rejoin("trainee") } else { :instructor_stop(none) }
    }
    2..=11 => {
      @noun_to_garble = "chair"
      :garble(:chair)
    }
    12..=14 => {
      _ = @end_hold()
      :end_hold
    }
    else => :type_line(@random_step(edit rng, end).0)
  }
}

test "the relay agrees with the model, on what's confirmed, who caught each garble and the scores" {
  table = samples.table()
  var state = Relay {}, model = Model {}, tx = Tx.for_test(), rng = random.new(each(0..4))
  for end in End.all {
    state.seat_trainee(edit tx, end, "{end.name}")
    model.seat(end, end.name)
  }

  for end in End.all { _ = state.events_at(end) }

  var restarts = 0, reviewed = Set<Text>()
  for turn in 0..15_000 {
    end = End.all[rng.below(2)]
    (step, events) = match rng.below(100) {
      0 => {
        model.seat(end, "{end.name}{turn}")
        (Step.rejoin("{end.name}{turn}"), model.stop())
      }
      1..=10 => {
        noun = Noun.all[rng.below(2)]
        model.noun_to_garble = "{noun.name}"
        (Step.garble(noun), List<Text>())
      }
      11..=12 => (Step.end_hold, model.end_hold())
      13 if turn % 2 == 0 => (Step.instructor_stop(Number.of(3 + rng.below(2))), model.stop())
      else => {
        (line, expected) = model.random_step(edit rng, end)
        (Step.type_line(line), expected)
      }
    }

    state.take_step(edit tx, table, end, step)
    expect state.events_at(model.end_of(end.other())) == events
    expect state.events_at(model.end_of(end))
      == if step is :rejoin(_) { ["STOP {model.latest_stop}"] } else { events }
    restarts += events.count(event => event == "RUNNING 3")

    expect state.status(3) == model.status()
    if turn % 100 == 99 {
      expect state.review(3) == model.review().join("\n")
      expect state.scores.report() == model.score_lines().join("\n")
      reviewed.extend(model.mishaps.map(mishap => model.outcome(mishap)))
    }
  }

  // Or the exercise would have tried very little.
  expect restarts >= 5 and reviewed == Set.of(outcomes) and model.mishaps.size == 100
  expect model.swaps >= 50
}

test "a station that falls behind misses no stop before it's told BYE, and its partner none at all" {
  table = samples.table()
  (speaker, laggard) = (Seat { lift: 3, end: :bottom }, Seat { lift: 3, end: :top })
  var state = Relay {}, tx = Tx.for_test()
  for end in End.all { state.seat_trainee(edit tx, end) }
  for end in End.all { _ = state.events_at(end) }

  for id in 1..=100 {
    state.obey(edit tx, table, speaker, "stop{"!".repeat(1_000)}")
    expect state.events_at(speaker.end) == ["STOP {id}"]
  }

  var snapshot = copy state
  outbox = snapshot.stations.take_output(laggard)
  expect outbox.is_last and outbox.text.ends_with("\nBYE you fell too far behind\n")
  expect state.events_at(laggard.end) == List.filled_by(62, i => "STOP {i + 1}")  // That's 64 KB.
}

// ## Watching

fn Relay.add_watcher(edit self) -> FeedId {
  feed = @stations.feeds.open()
  @stations.feeds.watch(feed, 3)
  feed
}

fn Relay.shown_to(edit self, edit tx: Tx, feed: FeedId) -> List<Text> {
  var output = @stations.feeds.take_output(edit tx, feed), lines = List<Text>()
  while output.take_piece() is some(piece) { lines.append(piece.lines().map(line => "{line}")) }
  lines
}

// Returns the text that a watcher's lines say was sent to that station.
fn told(shown: [Text], end: End) -> Text {
  shown
    .filter_map(line => line.strip_prefix("TOLD 3 {end.name} trainee ").map(rest => "{rest}\n"))
    .join("")
}

test "watchers who read, stall or leave change nothing, and one who reads sees every line" {
  table = samples.table()
  var watched = Relay {}, model = Model {}, tx = Tx.for_test(), rng = random.new(each(0..2))
  for end in End.all {
    watched.seat_trainee(edit tx, end)
    model.seat(end, "trainee")
  }

  for end in End.all { _ = watched.events_at(end) }

  var alone = copy watched, visitor = watched.add_watcher()
  (reader, stalled) = (watched.add_watcher(), watched.add_watcher())
  for _ in 0..4_000 {
    end = End.all[rng.below(2)]
    place = model.end_of(end)
    step = model.choose_step(edit rng, end)
    alone.take_step(edit tx, table, end, step)
    watched.take_step(edit tx, table, end, step)

    shown = watched.shown_to(edit tx, reader)
    causes: List<Text> = match step {
      :type_line(line) => ["TYPED 3 {place.name} trainee {line}"]
      :rejoin(_) => ["GONE 3 {place.name} trainee"]
      else => []
    }

    expect shown.first_items(causes.size) == causes
    expect shown[causes.size..].all(line => line.starts_with("TOLD "))
    for listener in End.all {
      output = alone.stations.take_output(Seat { lift: 3, end: listener })
      expect watched.stations.take_output(Seat { lift: 3, end: listener }) == output
      expect told(shown, listener) == output.text
    }

    if rng.below(50) == 0 {
      watched.stations.feeds.close(edit tx, visitor)
      visitor = watched.add_watcher()
    }
  }

  expect watched.review(3) == alone.review(3) and watched.scores.report() == alone.scores.report()
  expect watched.shown_to(edit tx, stalled).last() == "BYE you fell too far behind"
}

test "a watcher isn't shown the lines that a station fell too far behind to be sent" {
  table = samples.table()
  var state = Relay {}, tx = Tx.for_test(), shown = List<Text>()
  watcher = state.add_watcher()
  state.seat_trainee(edit tx, :top)
  for _ in 0..100 {
    _ = state.order_stop(edit tx, table, "ida", "stop{"!".repeat(1_000)}", none)
    shown.append(state.shown_to(edit tx, watcher))
  }

  expect state.stations.take_output(Seat { lift: 3, end: :top }).text
    == "{told(shown, :top)}BYE you fell too far behind\n"
}

// ## Swapping ends

// Takes a trainee's lines, without those about swaps or the names of ends.
fn Relay.lines_for(edit self, home: End) -> List<Text> {
  output = @stations.take_output(@seat_now(home))
  output.text.lines()
    .filter(line => not line.starts_with("SWAP"))
    .map(line => "{line.trim_suffix(" bottom").trim_suffix(" top")}")
}

test "trainees who swap with lines unread get the same lines and credit as two who never swap" {
  table = samples.table()
  var swapping = Relay {}, model = Model {}, tx = Tx.for_test(), rng = random.new(each(0..2))
  for end in End.all {
    swapping.seat_trainee(edit tx, end)
    model.seat(end, "trainee")
  }

  var staying = copy swapping
  for _ in 0..4_000 {
    end = End.all[rng.below(2)]
    step = model.choose_step(edit rng, end)
    if step is :type_line("SWAP") { continue }
    staying.take_step(edit tx, table, end, step)
    swapping.take_step(edit tx, table, end, step)

    // On a stopped lift with an all-clear, a swap does change what follows, and the model's test
    // covers that. So there they swap and swap back.
    lift = staying.lifts.at(3)
    if rng.below(2) == 0 {
      has_all_clear = not lift.is_running and not lift.all_clears.is_empty()
      askers = if has_all_clear { End.all[..] + End.all } else { [End.all[rng.below(2)]] }
      for asker in askers {
        swapping.take_step(edit tx, table, asker, :type_line("SWAP"))
      }
    }

    if rng.below(10) == 0 { expect swapping.lines_for(end) == staying.lines_for(end) }
  }

  for end in End.all { expect swapping.lines_for(end) == staying.lines_for(end) }
  expect swapping.review(3) == staying.review(3)
}

// Each trainee is known by the end where they began.
type Move = clear(End) | warn(End) | swap

const moves: List<Move> = [:clear(:bottom), :clear(:top), :warn(:bottom), :warn(:top), :swap]

// Returns the all-clears after which no warning has come from the same trainee or the same end.
fn standing_after(history: [Move]) -> List<Report> {
  var standing = List<Report>(), warnings = List<Report>()
  for at, move in reverse history {
    (:clear(trainee) | :warn(trainee)) = move else continue
    is_swapped = history[..at].count(earlier => earlier is :swap) % 2 == 1
    report = Report { trainee, place: if is_swapped { trainee.other() } else { trainee } }
    if move is :warn(_) {
      warnings.push(report)
    } else if warnings.all(later => later.trainee != trainee and later.place != report.place) {
      standing.push(report)
    }
  }

  standing
}

// Tries to start the lift after `history`, and after each way to add up to `more` moves to it.
fn Relay.try_starts(self, table: phrases.Table, history: [Move], more: Int) {
  var starting = copy self, tx = Tx.for_test()
  starting.take_step(edit tx, table, :bottom, :type_line("SAY start lift 3"))
  starting.take_step(edit tx, table, :top, :type_line("BACK 1 start lift 3"))
  expect (history, starting.lifts.at(3).is_running)
    == (history, are_enough(standing_after(history)))

  if more == 0 { return }
  for move in moves {
    var next = copy self
    match move {
      :clear(trainee) => next.take_step(edit tx, table, trainee, :type_line("CLEAR 0 lift 3 clear"))
      :warn(trainee) => next.take_step(edit tx, table, trainee, :type_line("not clear"))
      :swap => for trainee in End.all {
        next.take_step(edit tx, table, trainee, :type_line("SWAP"))
      }
    }

    next.try_starts(table, history + [move], more - 1)
  }
}

test "however they clear, warn and swap, a lift starts just when enough all-clears still stand" {
  var state = Relay {}, tx = Tx.for_test()
  for end in End.all { state.seat_trainee(edit tx, end) }
  state.try_starts(samples.table(), [], 6)
}

// ## Warnings in any words

const commands: List<Text> = [
  "", "SAY", "sya", "BACK", "BACK 1", "BACK 2", "BACK 9", "CLEAR 0", "CLEAR 7", "AGAIN 1",
  "WRONG 1", "CANCEL 1",
]

const clutter: List<Text> = [
  "", "", "", "lift 3", "lift 3", "lift 4", "chair", "chair 12", "2 people", "12a", "unload",
  "ramp", ",", "!", "?",
]

fn pick(edit rng: random.Rng, choices: [Text]) -> Text { choices[rng.below(choices.size)] }

// Both stations have cleared stop 0, and each has sent a start.
fn ready_to_start(table: phrases.Table, language: phrases.Language) -> Relay {
  var state = Relay {}, tx = Tx.for_test()
  for end in End.all {
    state.join(edit tx, Seat { lift: 3, end }, Trainee { name: "trainee", language })
  }

  for line in ["CLEAR 0 lift 3 all clear", "SAY start lift 3"] {
    for end in End.all { state.obey(edit tx, table, Seat { lift: 3, end }, line) }
  }

  for end in End.all { _ = state.events_at(end) }
  state
}

// Returns each negation with each phrase for start or all-clear, after a command and among clutter.
fn warnings(edit rng: random.Rng) -> List<Text> {
  negations = samples.all_phrases("not") + samples.all_phrases("not stop")
  go_aheads = samples.all_phrases("start") + samples.all_phrases("clear")
  var lines = List<Text>()
  for negation in negations {
    for go_ahead in go_aheads {
      var parts = [negation, go_ahead] + List.filled_by(3, _ => pick(edit rng, clutter))
      rng.shuffle(edit parts)
      lines.push("{pick(edit rng, commands)} {parts.join(" ")}")
    }
  }

  lines
}

fn is_bare_do_not_stop(line: Str) -> Bool {
  shouted = line.upper_ascii()
  has_command = match shouted.words().list() {
    ["SAY", ..] => true
    ["BACK" | "CLEAR", id, ..] => id.bytes.all(byte => byte.is_digit())
    else => false
  }

  not has_command and samples.all_phrases("not stop").any(phrase => line.contains(phrase))
}

test "any negation with any phrase for start or all-clear withdraws, unless it's said back" {
  table = samples.table()
  language = table.languages[each(0..4)]
  ready = ready_to_start(table, language)
  var tx = Tx.for_test(), rng = random.new(0), mishandled = List<Text>()
  for line in warnings(edit rng) {
    speaker = Seat { lift: 3, end: End.all[rng.below(2)] }
    var state = copy ready
    state.obey(edit tx, table, speaker, line)
    if is_bare_do_not_stop(line) {
      for end in End.all {
        expect state.events_at(end) == ["STOP 3", "CANCELED 1", "CANCELED 2"]
      }

      continue
    }

    heard = state.stations.take_output(speaker.opposite()).text
    is_passed_on = heard.starts_with("SAIDBACK ")
    withdrawal = "WITHDRAWN 0 {speaker.end.name}\nCANCELED 1\nCANCELED 2\n"
    outputs = [heard, state.stations.take_output(speaker).text]
    is_right = outputs.all(output => output.starts_with(withdrawal) != is_passed_on)
      and state.lifts.at(3).has_cleared(speaker.end) == is_passed_on
      and state.lifts.at(3).has_cleared(speaker.end.other())
    if not is_right { mishandled.push(line) }
  }

  expect mishandled == []
}

test "on a running lift, any such warning is a stop and nothing else, unless it's said back" {
  table = samples.table()
  language = table.languages[each(0..4)]
  var running = ready_to_start(table, language), tx = Tx.for_test()
  running.obey(edit tx, table, Seat { lift: 3, end: :top }, "BACK 1 start lift 3")
  for end in End.all {
    expect running.events_at(end) == ["CONFIRMED 1", "RUNNING 3"]
  }

  var rng = random.new(0), mishandled = List<Text>()
  for line in warnings(edit rng) {
    speaker = Seat { lift: 3, end: End.all[rng.below(2)] }
    var state = copy running
    state.obey(edit tx, table, speaker, line)
    (heard, answer) = (state.labels_at(speaker.end.other()), state.labels_at(speaker.end))
    is_right = if heard.first() == "SAIDBACK" {
      answer == ["DIFFERS"] and state.lifts.at(3).is_running
    } else {
      heard == ["STOP", "MEANS", "CANCELED"]
        and answer == heard
        and not state.lifts.at(3).is_running
    }

    if not is_right { mishandled.push(line) }
  }

  expect mishandled == []
}

test "a warning is no go-ahead, even if a longer phrase hides its negation" {
  (end, line) = each(
    (End.bottom, "CLEAR 0 lift 3 clear no problem"),
    (End.top, "BACK 1 start lift 3 no problem"),
  )
  table = phrases.parse("{samples.table_file.utf8_lossy()}ignore,no problem,,,\n")
  var state = ready_to_start(table, "en"), tx = Tx.for_test()
  state.obey(edit tx, table, Seat { lift: 3, end }, line)
  expect state.stations.take_output(Seat { lift: 3, end }).text.lines()
    == ["WITHDRAWN 0 {end.name}", "CANCELED 1", "CANCELED 2", Refusal.loose_negation.line()]
}

test "CLEAR with a negation withdraws, even if the table doesn't have the word 'clear'" {
  table = phrases.parse(samples.table_file.utf8_lossy().replace("all clear|clear", "all clear"))
  speaker = Seat { lift: 3, end: :bottom }
  var state = ready_to_start(table, "en"), tx = Tx.for_test()
  state.obey(edit tx, table, speaker, "CLEAR 0 no, wait")
  expect state.events_at(:top) == ["WITHDRAWN 0 bottom", "CANCELED 1", "CANCELED 2"]
}

// ## Go-aheads in any words

// Returns each all-clear, start and said-back start that the table has for lift 3, with `extra` in
// each place between its phrases. They're for the top station, once it's `ready_to_start`.
fn go_aheads_with(extra: Str) -> List<Text> {
  var lines = List<Text>()
  for (command, label) in [("CLEAR 0", "clear"), ("SAY", "start"), ("BACK 1", "start")] {
    for action in samples.all_phrases(label) {
      lines.push("{command} {extra} lift 3 {action}")
      lines.push("{command} lift 3, {extra} {action}")
      lines.push("{command} {action} lift 3 {extra}")
    }
  }

  lines
}

test "a go-ahead with an unknown word anywhere is refused by that word, and changes nothing" {
  table = samples.table()
  language = table.languages[each(0..4)]
  ready = ready_to_start(table, language)
  speaker = Seat { lift: 3, end: :top }
  hedges = "almost Soon if maybe fast SPÄTER wenn presque bientôt si quasi dopo se 几乎"
  pieces_of_phrases = "down speed arrière thank"
  foreign_number = if language == "it" { "four" } else { "due" }
  var tx = Tx.for_test(), mishandled = List<Text>()
  for word in "{hedges} {pieces_of_phrases} {foreign_number}".words() {
    for line in go_aheads_with(word) {
      var state = copy ready
      state.obey(edit tx, table, speaker, "{line}, roughly")
      is_right = state.stations.take_output(speaker).text.lines() is [reply]
        and reply.starts_with("ERR unknown_word ")
        and reply.contains("'{word}'")
        and not state.stations.has_output(speaker.opposite())
        and state.lifts.at(3) == ready.lifts.at(3)
      if not is_right { mishandled.push(line) }
    }
  }

  expect mishandled == []
}

test "a go-ahead is accepted with any harmless word anywhere" {
  table = samples.table()
  language = table.languages[each(0..4)]
  ready = ready_to_start(table, language)
  harmless = [
    "please", "thanks", "thank you", "over", "the", "is", "bitte", "danke", "Ende", "der", "ist",
    "s'il vous plaît", "merci", "à vous", "le", "est", "per favore", "grazie", "passo", "la", "è",
    "on", "for", "an", "für", "au", "du", "pour", "della", "per",
  ]
  var tx = Tx.for_test(), mishandled = List<Text>()
  for phrase in harmless {
    for line in go_aheads_with(phrase) {
      var state = copy ready
      state.obey(edit tx, table, Seat { lift: 3, end: :top }, line)
      if not state.stations.has_output(Seat { lift: 3, end: :bottom }) { mishandled.push(line) }
    }
  }

  expect mishandled == []
}

// ## Stops in any words

test "each of the table's stop phrases is a stop, after any command and among any clutter" {
  table = samples.table()
  language = table.languages[each(0..4)]
  ready = ready_to_start(table, language)
  var tx = Tx.for_test(), rng = random.new(0), mishandled = List<Text>()
  for stop in samples.all_phrases("stop") {
    for command in commands {
      line = "{command} {pick(edit rng, clutter)} {stop} {pick(edit rng, clutter)}"
      var state = copy ready
      state.obey(edit tx, table, Seat { lift: 3, end: End.all[rng.below(2)] }, line)
      for end in End.all {
        if state.events_at(end) != ["STOP 3", "CANCELED 1", "CANCELED 2"] { mishandled.push(line) }
      }
    }
  }

  expect mishandled == []
}

test "each way to say 'do not stop' is a stop exactly when the line isn't a well-formed command" {
  table = samples.table()
  language = table.languages[each(0..4)]
  ready = ready_to_start(table, language)
  var tx = Tx.for_test(), rng = random.new(0), mishandled = List<Text>()
  for phrase in samples.all_phrases("not stop") {
    for command in commands {
      line = "{command} {pick(edit rng, clutter)} {phrase} {pick(edit rng, clutter)}"
      var state = copy ready
      state.obey(edit tx, table, Seat { lift: 3, end: End.all[rng.below(2)] }, line)
      for end in End.all {
        is_stop = state.events_at(end) == ["STOP 3", "CANCELED 1", "CANCELED 2"]
        if is_stop != (command is "" | "sya" | "BACK" | "AGAIN 1" | "WRONG 1" | "CANCEL 1") {
          mishandled.push(line)
        }
      }
    }
  }

  expect mishandled == []
}

test "a stop reaches as many lifts as a line can name, and no others" {
  table = samples.table()
  var state = Relay {}, tx = Tx.for_test()
  for lift in 0..200 {
    state.join(edit tx, Seat { lift, end: :top }, Trainee { name: "trainee", language: "en" })
  }

  named = List.filled_by(100, i => "lift {2 * i}")
  state.obey(edit tx, table, Seat { lift: 1, end: :top }, "stop {named.join(" ")} chair 3")
  for lift in 0..200 {
    is_told = state.stations.take_output(Seat { lift, end: :top }).text.contains("\nSTOP 1 ")
    expect is_told == (lift == 1 or lift % 2 == 0)
  }
}
