// A plain model of one lift, written from the rules in README.md and NOTES.md, which relay.tests
// compares with the relay. It knows only the words that were typed, and calls none of the relay's
// code. It knows each trainee by the end where they began, and `end_of` says where they are now.
import random
import ./seats { End }

// An instruction's parts, with the action in English.
data Words { action: Text, is_negated: Bool, lift: Int, chair: Int? }

const german: Map<Text, Text> = Map.of_pairs([
  ("start", "starten"),
  ("slow", "langsamer"),
  ("check", "prüfen"),
  ("clear", "frei"),
])

// The trainee who began at the bottom speaks English, and the other German.
fn Words.spoken_at(self, end: End) -> Text {
  chair = if @chair is some(number) {
    "{if end is :top { "Sessel" } else { "chair" }} {number}"
  } else {
    ""
  }

  match end {
    :bottom => "{if @is_negated { "don't" } else { "please" }} {@action} lift {@lift} {chair}"
    :top => "{chair} Lift {@lift} {if @is_negated { "nicht" } else { "bitte" }} {german.get(@action) else ""}"
  }
}

fn Words.is_start(self) -> Bool { @action == "start" and not @is_negated }

fn Words.is_warning(self) -> Bool { @is_negated and @action is "start" | "clear" }

data Waiting { id: Int, from: End, words: Words }

// An all-clear or a warning: who gave it, and where they were.
pub data Report { trainee: End, place: End }

// A garbled instruction. `outcome` is the review's word for whoever caught it.
pub data Mishap {
  sent: Waiting,
  noun: Text,
  heard: Words,
  sender: Text,
  receiver: Text,
  was_repeated: Bool = false,
  outcome: Text? = none,
}

fn Words.number(self, noun: Str) -> Int? {
  if noun == "lift" { @lift } else { @chair }
}

fn Mishap.catcher(self) -> Text? {
  match try @outcome {
    "sender" => @sender
    "receiver" => @receiver
    else => "the relay"
  }
}

// Each method returns the events that both stations should be told of.
pub data Model {
  messages: Int = 0,
  latest_stop: Int = 0,
  is_running: Bool = false,
  all_clears: List<Report> = [],
  asked_to_swap: Set<End> = Set(),
  swaps: Int = 0,
  waiting: List<Waiting> = [],
  names: Map<End, Text> = Map(),
  noun_to_garble: Text? = none,
  mishaps: List<Mishap> = [],
  held_verdicts: Deque<Int> = Deque(),
  last_heard: Map<Int, Words> = Map(),
  may_be_false_alarms: Set<Int> = Set(),
  scores: Map<Text, Map<Text, Int>> = Map(),
}

pub fn Model.seat(edit self, end: End, name: Str) {
  @names[end] = name
  if not @scores.has(name) { @scores[name] = Map.of(counts, count => (count, 0)) }
}

const counts: List<Text> = ["agreed", "slips", "caught", "missed", "false_alarms"]

fn Model.score(edit self, end: End, count: Str) { @scores[@names[end]][count] += 1 }

pub fn Model.score_lines(self) -> List<Text> {
  ["SCORES {@scores.size}"] + @scores.map((name, score) => {
    "SCORE {name} {score.map((count, value) => "{count}={value}").join(" ")}"
  })
}

fn Model.garble(edit self, sent: Waiting) {
  noun = copy @noun_to_garble else return
  if sent.words.number(noun) is none { return }
  heard = if noun == "lift" {
    Words { ..sent.words, lift: 4 }
  } else {
    Words { ..sent.words, chair: if sent.words.chair == 12 { 21 } else { 12 } }
  }

  if @mishaps.size == 100 {
    _ = @mishaps.remove(
      @mishaps.find_where(each => not @waiting.has(each.sent)) else panic("20 can wait")
    )
  }

  (sender, receiver) = (@names[sent.from], @names[sent.from.other()])
  @mishaps.push(Mishap { sent, noun, heard, sender, receiver })
  @noun_to_garble = none
  @last_heard[sent.id] = heard
  @may_be_false_alarms.swap_remove(sent.id)
}

// Finds an instruction's garble, if it can still be caught.
fn Model.uncaught(self, id: Int) -> Mishap? {
  @mishaps.first_where(
    each => each.sent.id == id and each.outcome is none and @waiting.has(each.sent)
  )
}

fn Model.credit_if(edit self, id: Int, outcome: Str, deserves: fn(Mishap) -> Bool) -> List<Text> {
  if not (@uncaught(id) is some(found) and deserves(found)) { return [] }
  edit mishap = @mishaps.first_where(each => each.sent.id == id) else panic("it was found")
  mishap.outcome = outcome
  @last_heard[id] = mishap.sent.words
  if outcome == "sender" { @scores[mishap.sender]["caught"] += 1 }
  if outcome == "receiver" { @scores[mishap.receiver]["caught"] += 1 }
  ["GARBLED {id} {mishap.catcher() else panic("it's caught")}"]
}

fn Model.object(edit self, by: End, id: Int) -> List<Text> {
  @credit_if(id, "sender", mishap => mishap.sent.from == by and mishap.was_repeated)
}

fn Model.cancel(edit self, by: End, id: Int) -> List<Text> {
  caught = @object(by, id)
  caught + @end_where("CANCELED", each => each.id == id and each.from == by)
}

fn Model.ask_again(edit self, by: End, id: Int) -> List<Text> {
  if @waiting.any(each => each.id == id and each.from != by) and @may_be_false_alarms.has(id) {
    @may_be_false_alarms.swap_remove(id)
    @score(by, "false_alarms")
  }

  @credit_if(id, "receiver", mishap => mishap.sent.from != by and not mishap.was_repeated)
}

fn Model.hear_say_back(edit self, id: Int, words: Words) -> List<Text> {
  mishap = @uncaught(id) else return []
  is_right = words.number(mishap.noun) == mishap.sent.words.number(mishap.noun)
  if not is_right { @scores[mishap.receiver]["missed"] += 1 }
  if words != mishap.heard {
    return @credit_if(id, if is_right { "receiver" } else { "relay" }, _ => true)
  }

  @held_verdicts.push_back(id)
  for edit each in @mishaps {
    if each.sent.id == id { each.was_repeated = true }
  }

  []
}

pub fn Model.end_hold(edit self) -> List<Text> {
  id = @held_verdicts.pop_front() else return []
  if @uncaught(id) is some(mishap) { @scores[mishap.sender]["missed"] += 1 }
  @credit_if(id, "relay", _ => true)
}

pub fn Model.outcome(self, mishap: Mishap) -> Text {
  mishap.outcome else if @waiting.has(mishap.sent) { "open" } else { "nobody" }
}

pub const outcomes: List<Text> = ["receiver", "sender", "relay", "nobody", "open"]

pub fn Model.review(self) -> List<Text> {
  totals = outcomes.map(word => "{word}={@mishaps.count(each => @outcome(each) == word)}")
  var lines: List<Text> = ["REVIEW 3 drills={@mishaps.size} {totals.join(" ")}"]
  for mishap in @mishaps {
    right = mishap.sent.words.number(mishap.noun) else panic("it has that number")
    wrong = mishap.heard.number(mishap.noun) else panic("it has that number")
    ending = match @outcome(mishap) {
      "open" => "not caught yet"
      "nobody" => "canceled before anyone caught it"
      else => "caught by {mishap.catcher() else panic("it's caught")}"
    }

    who = "{@outcome(mishap)} {mishap.sender} to {mishap.receiver}"
    lines.push("DRILL {mishap.sent.id} {who}: {mishap.noun} {right} arrived as {wrong}, {ending}")
  }

  lines
}

fn Model.end_where(edit self, event: Str, matches: fn(Waiting) -> Bool) -> List<Text> {
  events = @waiting.filter(each => matches(each)).map(each => "{event} {each.id}")
  @waiting.retain(each => not matches(each))
  events
}

pub fn Model.stop(edit self) -> List<Text> {
  @messages += 1
  @latest_stop = @messages
  @is_running = false
  @all_clears = []
  @asked_to_swap = Set()
  ["STOP {@latest_stop}"] + @end_where("CANCELED", _ => true)
}

pub fn Model.end_of(self, trainee: End) -> End {
  if @swaps % 2 == 0 { trainee } else { trainee.other() }
}

fn Model.swap(edit self, by: End) -> List<Text> {
  _ = @asked_to_swap.add(by)
  if @asked_to_swap.size < 2 { return ["SWAPPING {@names[by]}"] }
  @asked_to_swap = Set()
  @swaps += 1
  ["SWAPPED 3"]
}

pub fn Model.status(self) -> Text {
  ends = Map.of(End.all, trainee => (@end_of(trainee), @names[trainee]))
  "{if @is_running { "running" } else { "stopped" }} bottom={ends[:bottom]} top={ends[:top]}"
}

fn Model.clear(edit self, by: End, stop: Int) -> List<Text> {
  if @is_running or stop != @latest_stop { return [] }
  @all_clears.push(Report { trainee: by, place: @end_of(by) })
  ["CLEARED {stop}"]
}

fn Model.heed(edit self, from: End, words: Words) -> List<Text> {
  if words.is_warning() and @is_running { return @stop() }
  taken_back = @all_clears.filter(each => each.trainee == from or each.place == @end_of(from))
  if not words.is_warning() or taken_back.is_empty() { return [] }
  @all_clears.retain(each => not taken_back.has(each))
  places = End.all.filter(place => taken_back.any(each => each.place == place))
  places.map(place => "WITHDRAWN {@latest_stop} {place.name}")
    + @end_where("CANCELED", each => each.words.is_start())
}

pub fn are_enough(all_clears: [Report]) -> Bool {
  Set.of(all_clears.map(each => each.trainee)).size == 2
    and Set.of(all_clears.map(each => each.place)).size == 2
}

fn Model.say(edit self, from: End, words: Words) -> List<Text> {
  if words.is_warning() and @is_running { return @stop() }
  events = @heed(from, words)
  is_allowed = words.is_negated or match words.action {
    "start" => @is_running or are_enough(@all_clears)
    "slow" => @is_running
    "clear" => false
    else => true
  }

  if is_allowed and words.lift == 3 and @waiting.size < 20 {
    @messages += 1
    sent = Waiting { id: @messages, from, words }
    @waiting.push(sent)
    @last_heard[sent.id] = words
    _ = @may_be_false_alarms.add(sent.id)
    @garble(sent)
  }

  events
}

fn Model.say_back(edit self, by: End, id: Int, words: Words) -> List<Text> {
  is_held = @uncaught(id) is some(mishap) and mishap.was_repeated
  is_passed_on = not is_held and @waiting.any(each => each.id == id and each.from != by)
  if not is_passed_on { return @heed(by, words) }

  @may_be_false_alarms.swap_remove(id)
  if words != @last_heard[id] and @waiting.any(each => each.id == id and each.words != words) {
    @score(by, "slips")
  }

  caught = @hear_say_back(id, words)
  var events = @end_where("CONFIRMED", each => each.id == id and each.words == words)
  if not events.is_empty() { @score(by, "agreed") }
  if not events.is_empty() and words.is_start() and not @is_running {
    @is_running = true
    events.push("RUNNING 3")
  }

  caught + events
}

fn any_words(edit rng: random.Rng) -> Words {
  Words {
    action: ["start", "start", "slow", "check", "clear"][rng.below(5)],
    is_negated: rng.below(5) == 0,
    lift: if rng.below(10) == 0 { 4 } else { 3 },
    chair: match rng.below(3) {
      0 => none
      1 => 12
      else => 21
    },
  }
}

// Usually the same words, and otherwise with one slip. A slip in a number is the one that a garble
// would make.
fn repeated(edit rng: random.Rng, words: Words) -> Words {
  match rng.below(8) {
    0 => Words { ..words, action: "check" }
    1 => Words { ..words, is_negated: not words.is_negated }
    2 => Words { ..words, lift: 4 }
    3 => Words { ..words, chair: if words.chair == 12 { 21 } else { 12 } }
    else => words
  }
}

// A step that's about one garble. By chance alone, a sender would hardly ever get to object.
fn Model.drill_step(
  edit self,
  edit rng: random.Rng,
  end: End,
  mishap: Mishap,
) -> (Text, List<Text>) {
  id = mishap.sent.id
  match rng.below(9) {
    0 => ("CANCEL {id}", @cancel(end, id))
    1 => ("AGAIN {id}", @ask_again(end, id))
    2 | 3 => ("WRONG {id}", @object(end, id))
    4 => ("BACK {id} {mishap.sent.words.spoken_at(end)}", @say_back(end, id, mishap.sent.words))
    else => ("BACK {id} {mishap.heard.spoken_at(end)}", @say_back(end, id, mishap.heard))
  }
}

// Takes a step in the model, and returns the line that takes it in the relay, with its events.
pub fn Model.random_step(edit self, edit rng: random.Rng, end: End) -> (Text, List<Text>) {
  earlier = Waiting { id: rng.below(@messages + 2), from: end, words: any_words(edit rng) }
  target = if rng.below(5) == 0 { earlier } else { copy rng.choice(@waiting) else earlier }
  id = target.id
  if @uncaught(id) is some(mishap) and rng.below(2) == 0 {
    return @drill_step(edit rng, end, mishap)
  }

  match rng.below(23) {
    0 => ("halt!", @stop())
    1 => ("CANCEL {id}", @cancel(end, id))
    2 => ("AGAIN {id}", @ask_again(end, id))
    3 => ("WRONG {id}", @object(end, id))
    4..=7 => {
      stop = @latest_stop + [0, 0, 0, -1, 1][rng.below(5)]
      ("CLEAR {stop} lift 3 all clear", @clear(end, stop))
    }
    8..=12 => {
      words = any_words(edit rng)
      ("SAY {words.spoken_at(end)}", @say(end, words))
    }
    13 => {
      // The relay refuses each of these, but has to heed a warning in it.
      words = any_words(edit rng)
      command = ["", "SAY", "BACK {id}", "CANCEL {id}"][rng.below(4)]
      flaw = ["?", ", 2 people", ", unload"][rng.below(3)]
      ("{command} {words.spoken_at(end)}{flaw}", @heed(end, words))
    }
    14 => {
      // A word that the table lacks has a go-ahead refused, and is otherwise passed over.
      words = repeated(edit rng, target.words)
      text = "maybe {words.spoken_at(end)}"
      match rng.below(3) {
        0 => ("CLEAR {@latest_stop} lift 3 maybe clear", [])
        1 => ("SAY {text}", if words.is_start() { [] } else { @say(end, words) })
        else => ("BACK {id} {text}", if words.is_start() { [] } else { @say_back(end, id, words) })
      }
    }
    15 => ("SWAP", @swap(end))
    else => {
      words = repeated(edit rng, target.words)
      ("BACK {id} {words.spoken_at(end)}", @say_back(end, id, words))
    }
  }
}
