// Drives the relay directly, with no connections. The tests here play long random exercises, and
// those in relay/ use the same helpers to sweep the phrase table and the histories of a swap.
import random
import ./feeds { FeedId }
import ./model { Model, outcomes }
import ./samples
import ./seats { End, Name }
import ./stations { Outbox }

// ## Helpers

// The trainee who began at that end, which is how the model knows them.
fn began_at(end: End) -> TraineeId {
  TraineeId { lift: 3, member: if end is :bottom { :first } else { :second } }
}

// Takes the lines for whoever is now at that end.
fn Relay.output_at(edit self, end: End) -> Outbox {
  @stations.take_output(@stations.seating.id_at(Seat { lift: 3, end }))
}

fn Relay.seat_trainee(edit self, edit tx: Tx, end: End, name: Name = "trainee") {
  language: phrases.Language = if end is :top { "de" } else { "en" }
  _ = @join(edit tx, @stations.seating.seat_of(began_at(end)), Trainee { name, language })
}

fn Relay.events_at(edit self, end: End) -> List<Text> {
  output = @output_at(end)
  output.text.lines().filter_map(line => match line.words().list() {
    [word, id, ..] if word is "STOP" | "CANCELED" | "CONFIRMED" | "CLEARED" | "RUNNING" =>
      "{word} {id}"
    ["WITHDRAWN", ..] => "{line}"
    [word, subject, ..] if word is "SWAPPING" | "SWAPPED" => "{word} {subject}"
    ["GARBLED", id, ..] => "GARBLED {id} {line.cut_text("caught by ").1 else ""}"
    else => none
  })
}

fn Relay.labels_at(edit self, end: End) -> List<Text> {
  output = @output_at(end)
  output.text.lines().map(line => "{line.cut(' ').0}")
}

// Both stations have cleared stop 0, and each has sent a start.
fn ready_to_start(table: phrases.Table, language: phrases.Language) -> Relay {
  var state = Relay {}, tx = Tx.for_test()
  for end in End.all {
    _ = state.join(edit tx, Seat { lift: 3, end }, Trainee { name: "trainee", language })
  }

  for line in ["CLEAR 0 lift 3 all clear", "SAY start lift 3"] {
    for end in End.all { state.obey(edit tx, table, began_at(end), line) }
  }

  for end in End.all { _ = state.events_at(end) }
  state
}

type Step =
  | type_line(Text)
  | rejoin(Name)
  | garble(Noun)
  | end_hold
  | instructor_stop(lift: Number?)

fn Relay.take_step(edit self, edit tx: Tx, table: phrases.Table, end: End, step: Step) {
  match step {
    :type_line(line) => @obey(edit tx, table, began_at(end), line)
    :rejoin(name) => {
      @leave(edit tx, began_at(end))
      @seat_trainee(edit tx, end, name)
    }
    :garble(noun) => @order_garble(3, noun)
    :end_hold => if @next_held_verdict() is some(hold) { @end_hold(edit tx, table, hold) }
    :instructor_stop(lift) => _ = @order_stop(edit tx, table, "ida", "Halt!", lift)
  }
}

// The model only serves to choose lines that make sense.
fn Model.choose_step(edit self, edit rng: random.Rng, end: End) -> Step {
  match rng.below(100) {
    0 | 1 => {
      _ = @stop()
      if rng.below(2) == 0 { :rejoin("trainee") } else { :instructor_stop(none) }
    }
    2..=11 => {
      @noun_to_garble = "chair"
      :garble(:chair)
    }
    12..=14 => {
      _ = @end_hold()
      :end_hold
    }
    else => :type_line(@random_step(edit rng, end).0)
  }
}

// ## Exercises

test "the relay agrees with the model, on what's confirmed, who caught each garble and the scores" {
  table = samples.table()
  var state = Relay {}, model = Model {}, tx = Tx.for_test(), rng = random.new(each(0..4))
  for end in End.all {
    state.seat_trainee(edit tx, end, "{end.name}")
    model.seat(end, end.name)
  }

  for end in End.all { _ = state.events_at(end) }

  var restarts = 0, reviewed = Set<Text>()
  for turn in 0..15_000 {
    end = End.all[rng.below(2)]
    (step, events) = match rng.below(100) {
      0 => {
        model.seat(end, "{end.name}{turn}")
        (Step.rejoin("{end.name}{turn}"), model.stop())
      }
      1..=10 => {
        noun = Noun.all[rng.below(2)]
        model.noun_to_garble = "{noun.name}"
        (Step.garble(noun), List<Text>())
      }
      11..=12 => (Step.end_hold, model.end_hold())
      13 if turn % 2 == 0 => (Step.instructor_stop(Number.of(3 + rng.below(2))), model.stop())
      else => {
        (line, expected) = model.random_step(edit rng, end)
        (Step.type_line(line), expected)
      }
    }

    state.take_step(edit tx, table, end, step)
    expect state.events_at(model.end_of(end.other())) == events
    expect state.events_at(model.end_of(end))
      == if step is :rejoin(_) { ["STOP {model.latest_stop}"] } else { events }
    restarts += events.count(event => event == "RUNNING 3")

    expect state.status(3) == model.status()
    if turn % 100 == 99 {
      expect state.review(3) == model.review().join("\n")
      expect state.scores.report() == model.score_lines().join("\n")
      reviewed.extend(model.mishaps.map(mishap => model.outcome(mishap)))
    }
  }

  // Or the exercise would have tried very little.
  expect restarts >= 5 and reviewed == Set.of(outcomes) and model.mishaps.size == 100
  expect model.swaps >= 50
}

test "a station that falls behind misses no stop before it's told BYE, and its partner none at all" {
  table = samples.table()
  (speaker, laggard) = (End.bottom, End.top)
  var state = Relay {}, tx = Tx.for_test()
  for end in End.all { state.seat_trainee(edit tx, end) }
  for end in End.all { _ = state.events_at(end) }

  for id in 1..=100 {
    state.obey(edit tx, table, began_at(speaker), "stop{"!".repeat(1_000)}")
    expect state.events_at(speaker) == ["STOP {id}"]
  }

  var snapshot = copy state
  outbox = snapshot.output_at(laggard)
  expect outbox.is_last and outbox.text.ends_with("\nBYE you fell too far behind\n")
  expect state.events_at(laggard) == List.filled_by(62, i => "STOP {i + 1}")  // That's 64 KB.
}

// ## Watching

fn Relay.add_watcher(edit self) -> FeedId {
  feed = @stations.feeds.open()
  @stations.feeds.watch(feed, 3)
  feed
}

fn Relay.shown_to(edit self, edit tx: Tx, feed: FeedId) -> List<Text> {
  var output = @stations.feeds.take_output(edit tx, feed), lines = List<Text>()
  while output.take_piece() is some(piece) { lines.append(piece.lines().map(line => "{line}")) }
  lines
}

// Returns the text that a watcher's lines say was sent to that station.
fn told(shown: [Text], end: End) -> Text {
  shown
    .filter_map(line => line.strip_prefix("TOLD 3 {end.name} trainee ").map(rest => "{rest}\n"))
    .join("")
}

test "watchers who read, stall or leave change nothing, and one who reads sees every line" {
  table = samples.table()
  var watched = Relay {}, model = Model {}, tx = Tx.for_test(), rng = random.new(each(0..2))
  for end in End.all {
    watched.seat_trainee(edit tx, end)
    model.seat(end, "trainee")
  }

  for end in End.all { _ = watched.events_at(end) }

  var alone = copy watched, visitor = watched.add_watcher()
  (reader, stalled) = (watched.add_watcher(), watched.add_watcher())
  for _ in 0..4_000 {
    end = End.all[rng.below(2)]
    place = model.end_of(end)
    step = model.choose_step(edit rng, end)
    alone.take_step(edit tx, table, end, step)
    watched.take_step(edit tx, table, end, step)

    shown = watched.shown_to(edit tx, reader)
    causes: List<Text> = match step {
      :type_line(line) => ["TYPED 3 {place.name} trainee {line}"]
      :rejoin(_) => ["GONE 3 {place.name} trainee"]
      else => []
    }

    expect shown.first_items(causes.size) == causes
    expect shown[causes.size..].all(line => line.starts_with("TOLD "))
    for listener in End.all {
      output = alone.output_at(listener)
      expect watched.output_at(listener) == output
      expect told(shown, listener) == output.text
    }

    if rng.below(50) == 0 {
      watched.stations.feeds.close(edit tx, visitor)
      visitor = watched.add_watcher()
    }
  }

  expect watched.review(3) == alone.review(3) and watched.scores.report() == alone.scores.report()
  expect watched.shown_to(edit tx, stalled).last() == "BYE you fell too far behind"
}

test "a watcher isn't shown the lines that a station fell too far behind to be sent" {
  table = samples.table()
  var state = Relay {}, tx = Tx.for_test(), shown = List<Text>()
  watcher = state.add_watcher()
  state.seat_trainee(edit tx, :top)
  for _ in 0..100 {
    _ = state.order_stop(edit tx, table, "ida", "stop{"!".repeat(1_000)}", none)
    shown.append(state.shown_to(edit tx, watcher))
  }

  expect state.output_at(:top).text == "{told(shown, :top)}BYE you fell too far behind\n"
}
