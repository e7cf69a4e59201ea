// Tries each of the table's phrases for a stop.
import random
import ../samples { clutter, commands, pick }

test "each of the table's stop phrases is a stop, after any command and among any clutter" {
  table = samples.table()
  language = table.languages[each(0..4)]
  ready = ready_to_start(table, language)
  var tx = Tx.for_test(), rng = random.new(0), mishandled = List<Text>()
  for stop in samples.all_phrases("stop") {
    for command in commands {
      line = "{command} {pick(edit rng, clutter)} {stop} {pick(edit rng, clutter)}"
      var state = copy ready
      state.obey(edit tx, table, began_at(End.all[rng.below(2)]), line)
      for end in End.all {
        if state.events_at(end) != ["STOP 3", "CANCELED 1", "CANCELED 2"] { mishandled.push(line) }
      }
    }
  }

  expect mishandled == []
}

test "each way to say 'do not stop' is a stop exactly when the line isn't a well-formed command" {
  table = samples.table()
  language = table.languages[each(0..4)]
  ready = ready_to_start(table, language)
  var tx = Tx.for_test(), rng = random.new(0), mishandled = List<Text>()
  for phrase in samples.all_phrases("not stop") {
    for command in commands {
      line = "{command} {pick(edit rng, clutter)} {phrase} {pick(edit rng, clutter)}"
      var state = copy ready
      state.obey(edit tx, table, began_at(End.all[rng.below(2)]), line)
      for end in End.all {
        is_stop = state.events_at(end) == ["STOP 3", "CANCELED 1", "CANCELED 2"]
        if is_stop != (command is "" | "sya" | "BACK" | "AGAIN 1" | "WRONG 1" | "CANCEL 1") {
          mishandled.push(line)
        }
      }
    }
  }

  expect mishandled == []
}

test "a stop reaches as many lifts as a line can name, and no others" {
  table = samples.table()
  var state = Relay {}, tx = Tx.for_test()
  trainees = List.filled_by(200, i => {
    seat = Seat { lift: Number(i), end: :top }
    state.join(edit tx, seat, Trainee { name: "trainee", language: "en" })
  })

  named = List.filled_by(100, i => "lift {2 * i}")
  state.obey(edit tx, table, trainees[1], "stop {named.join(" ")} chair 3")
  for lift in 0..200 {
    is_told = state.stations.take_output(trainees[lift]).text.contains("\nSTOP 1 ")
    expect is_told == (lift == 1 or lift % 2 == 0)
  }
}
