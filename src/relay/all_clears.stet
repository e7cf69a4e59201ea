// Giving an all-clear, and taking it back with a warning.
part of relay

// Whether the lift is stopped, with no start waiting and no all-clear from that trainee.
spec fn Relay.needs_all_clear_from(self, who: TraineeId) -> Bool {
  @lifts.get(who.lift) is some(lift)
    and not lift.is_running
    and not lift.is_cleared_by(who.member)
    and every _, waiting in lift.unconfirmed { not waiting.meaning.is_restart() }
}

spec fn Relay.is_cleared_at(self, seat: Seat) -> Bool {
  @lifts.get(seat.lift) is some(lift) and lift.is_cleared_at(seat.end)
}

spec fn Relay.has_same_ends_cleared(self, earlier: Relay) -> Bool {
  every seat: Seat { @is_cleared_at(seat) == earlier.is_cleared_at(seat) }
}

// Whether each all-clear that was needed then is still needed.
spec fn Relay.still_needs_all_clears(self, earlier: Relay) -> Bool {
  every who: TraineeId {
    if earlier.needs_all_clear_from(who) { @needs_all_clear_from(who) }
  }
}

fn Relay.give_all_clear(edit self, edit tx: Tx, speaker: TraineeId, stop: Id, line: Line) {
  // The lift is given the speaker's own words, and the stop that they quoted.
  claim before Lift.give_all_clear(_, by, at, answered, said) {
    by == speaker.member
      and at == (old @stations).seating.seat_of(speaker).end
      and answered == stop
      and Message.read(line.message) returned said
  }

  // No all-clear counts if it's a warning, or has a word that the table lacks.
  claim if line.is_warning() { fails }
  claim before Lift.give_all_clear(_, _, _, _, said) {
    if said.is_all_clear() { not line.is_warning() }
  }

  claim if succeeds { line.message.has_only_known_words() }

  claim every who: TraineeId {
    if (old self).needs_all_clear_from(who) and who != speaker { @needs_all_clear_from(who) }
  }

  said = line.read_reply()
  if said.is_all_clear() { line.message.check_words() }
  if @stations.trainee(speaker.partner()) is none { fail Refusal.alone }

  end = @stations.seating.seat_of(speaker).end
  @lifts.at_to_edit(speaker.lift).give_all_clear(speaker.member, end, stop, said)
  @stations.tell_both(edit tx, speaker.lift, :cleared, _ => "{stop} {end.name}")
}

// If the line is a warning, this stops the speaker's lift, or else takes back their all-clears and
// their end's. Returns true for a stop, which is all the answer that the line gets.
fn Relay.heed_warning(
  edit self,
  edit tx: Tx,
  table: phrases.Table,
  speaker: TraineeId,
  line: Line,
) -> Bool {
  claim if line.is_warning() {
    @needs_all_clear_from(speaker) and not @is_cleared_at(@stations.seating.seat_of(speaker))
  }

  claim result == (line.is_warning() and not (old self).is_stopped(speaker.lift))
  claim if result {
    @has_passed(old self, speaker, Stop { lifts: [], chair: none })
  }

  claim if not line.is_warning() { identical(self, old self) }
  claim @still_needs_all_clears(old self)

  // A running lift has all its all-clears, and a stopped one may have none to take back.
  lift = @lifts.at(speaker.lift)
  if lift.all_clears.is_empty() or not line.is_warning() { return false }

  if lift.is_running {
    own_lift_only = Stop { lifts: [], chair: line.message.find_chair() }
    @pass_stop(edit tx, table, speaker, line.message.text, own_lift_only)
    return true
  }

  (stop, seat) = (lift.last_stop, @stations.seating.seat_of(speaker))
  withdrawal = @lifts.at_to_edit(speaker.lift).withdraw_all_clears(speaker.member, seat.end)
  for end in withdrawal.ends {
    @stations.tell_both(edit tx, speaker.lift, :withdrawn, _ => "{stop} {end.name}")
  }

  @tell_canceled(edit tx, speaker.lift, withdrawal.canceled)
  false
}
