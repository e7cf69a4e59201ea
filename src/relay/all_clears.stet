// Giving an all-clear, and taking it back with a warning.
part of relay

spec fn Relay.is_warned(self, seat: Seat, line: Line) -> Bool {
  @lifts.has(seat.lift) and @stations.trainee(seat) is not none and line.is_warning()
}

// Whether the lift is stopped, with no start waiting and no all-clear from that trainee.
spec fn Relay.needs_all_clear_from(self, seat: Seat) -> Bool {
  @lifts.get(seat.lift) is some(lift)
    and not lift.is_running
    and not lift.has_cleared(seat.end)
    and every _, waiting in lift.unconfirmed { not waiting.meaning.is_restart() }
}

spec fn Relay.is_cleared_at(self, seat: Seat) -> Bool {
  @lifts.get(seat.lift) is some(lift) and lift.is_cleared_at(seat.end)
}

// Whether each all-clear that was needed then is still needed.
spec fn Relay.still_needs_all_clears(self, earlier: Relay) -> Bool {
  every trainee: Seat {
    if earlier.needs_all_clear_from(trainee) { @needs_all_clear_from(trainee) }
  }
}

fn Relay.give_all_clear(edit self, edit tx: Tx, seat: Seat, stop: Id, line: Line) {
  // The lift is given the speaker's own words, and the stop that they quoted.
  claim before Lift.give_all_clear(_, by, answered, said) {
    by == seat.end and answered == stop and Message.read(line.message) returned said
  }

  // No all-clear counts if it's a warning, or has a word that the table lacks.
  claim if (old self).is_warned(seat, line) { fails }
  claim if succeeds { line.message.has_only_known_words() }

  claim every trainee: Seat {
    if (old self).needs_all_clear_from(trainee) and trainee != seat {
      @needs_all_clear_from(trainee)
    }
  }

  said = line.read_reply()
  if said.is_all_clear() { line.message.check_words() }
  if @stations.trainee(seat.opposite()) is none { fail Refusal.alone }
  @lifts.at_to_edit(seat.lift).give_all_clear(seat.end, stop, said)
  @stations.tell_both(edit tx, seat.lift, :cleared, _ => "{stop} {seat.end.name}")
}

// If the line is a warning, this stops the speaker's lift, or else takes back their all-clears and
// their end's. Returns true for a stop, which is all the answer that the line gets.
fn Relay.heed_warning(
  edit self,
  edit tx: Tx,
  table: phrases.Table,
  seat: Seat,
  line: Line,
) -> Bool {
  claim if (old self).is_warned(seat, line) {
    @needs_all_clear_from(seat) and not @is_cleared_at(seat)
  }

  claim result == ((old self).is_warned(seat, line) and not (old self).is_stopped(seat.lift))
  claim if result { @has_passed(old self, seat, Stop { lifts: [], chair: none }) }
  claim if not (old self).is_warned(seat, line) { identical(self, old self) }
  claim @still_needs_all_clears(old self)

  // A running lift has all its all-clears, and a stopped one may have none to take back.
  lift = @lifts.at(seat.lift)
  if lift.all_clears.is_empty() or not line.is_warning() { return false }

  if lift.is_running {
    own_lift_only = Stop { lifts: [], chair: line.message.find_chair() }
    @pass_stop(edit tx, table, seat, line.message.text, own_lift_only)
    return true
  }

  stop = lift.last_stop
  withdrawal = @lifts.at_to_edit(seat.lift).withdraw_all_clears(seat.end)
  for end in withdrawal.ends {
    @stations.tell_both(edit tx, seat.lift, :withdrawn, _ => "{stop} {end.name}")
  }

  @tell_canceled(edit tx, seat.lift, withdrawal.canceled)
  false
}
