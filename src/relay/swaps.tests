// Tries swaps in random exercises, and in every short history of all-clears and warnings.
import random
import ../model { Model, Report, are_enough }
import ../samples

// Takes a trainee's lines, without those about swaps or the names of ends.
fn Relay.lines_for(edit self, end: End) -> List<Text> {
  output = @stations.take_output(began_at(end))
  output.text.lines()
    .filter(line => not line.starts_with("SWAP"))
    .map(line => "{line.trim_suffix(" bottom").trim_suffix(" top")}")
}

test "trainees who swap with lines unread get the same lines and credit as two who never swap" {
  table = samples.table()
  var swapping = Relay {}, model = Model {}, tx = Tx.for_test(), rng = random.new(each(0..2))
  for end in End.all {
    swapping.seat_trainee(edit tx, end)
    model.seat(end, "trainee")
  }

  var staying = copy swapping
  for _ in 0..4_000 {
    end = End.all[rng.below(2)]
    step = model.choose_step(edit rng, end)
    if step is :type_line("SWAP") { continue }
    staying.take_step(edit tx, table, end, step)
    swapping.take_step(edit tx, table, end, step)

    // On a stopped lift with an all-clear, a swap does change what follows, and the model's test
    // covers that. So there they swap and swap back.
    lift = staying.lifts.at(3)
    if rng.below(2) == 0 {
      has_all_clear = not lift.is_running and not lift.all_clears.is_empty()
      askers = if has_all_clear { End.all[..] + End.all } else { [End.all[rng.below(2)]] }
      for asker in askers {
        swapping.take_step(edit tx, table, asker, :type_line("SWAP"))
      }
    }

    if rng.below(10) == 0 { expect swapping.lines_for(end) == staying.lines_for(end) }
  }

  for end in End.all { expect swapping.lines_for(end) == staying.lines_for(end) }
  expect swapping.review(3) == staying.review(3)
}

// Each trainee is known by the end where they began.
type Move = clear(End) | warn(End) | swap

const moves: List<Move> = [:clear(:bottom), :clear(:top), :warn(:bottom), :warn(:top), :swap]

// Returns the all-clears after which no warning has come from the same trainee or the same end.
fn standing_after(history: [Move]) -> List<Report> {
  var standing = List<Report>(), warnings = List<Report>()
  for at, move in reverse history {
    (:clear(trainee) | :warn(trainee)) = move else continue
    is_swapped = history[..at].count(earlier => earlier is :swap) % 2 == 1
    report = Report { trainee, place: if is_swapped { trainee.other() } else { trainee } }
    if move is :warn(_) {
      warnings.push(report)
    } else if warnings.all(later => later.trainee != trainee and later.place != report.place) {
      standing.push(report)
    }
  }

  standing
}

// Tries to start the lift after `history`, and after each way to add up to `more` moves to it.
fn Relay.try_starts(self, table: phrases.Table, history: [Move], more: Int) {
  var starting = copy self, tx = Tx.for_test()
  starting.take_step(edit tx, table, :bottom, :type_line("SAY start lift 3"))
  starting.take_step(edit tx, table, :top, :type_line("BACK 1 start lift 3"))
  expect (history, starting.lifts.at(3).is_running)
    == (history, are_enough(standing_after(history)))

  if more == 0 { return }
  for move in moves {
    var next = copy self
    match move {
      :clear(trainee) => next.take_step(edit tx, table, trainee, :type_line("CLEAR 0 lift 3 clear"))
      :warn(trainee) => next.take_step(edit tx, table, trainee, :type_line("not clear"))
      :swap => for trainee in End.all {
        next.take_step(edit tx, table, trainee, :type_line("SWAP"))
      }
    }

    next.try_starts(table, history + [move], more - 1)
  }
}

test "however they clear, warn and swap, a lift starts just when enough all-clears still stand" {
  var state = Relay {}, tx = Tx.for_test()
  for end in End.all { state.seat_trainee(edit tx, end) }
  state.try_starts(samples.table(), [], 6)
}
