// Giving an all-clear, and taking it back with a warning.
part of relay

spec fn Relay.is_warned(self, table: phrases.Table, seat: Seat, line: Str) -> Bool {
  @lifts.has(seat.lift)
    and @stations.trainee(seat) is some(speaker)
    and reading.is_warning(table, speaker.language, line)
}

spec fn was_no_warning(table: phrases.Table, speaker: Trainee, line: Str) -> Bool {
  reading.is_warning(table, speaker.language, line) returned false
}

// Whether the lift is stopped, with no start waiting and no all-clear from that trainee.
spec fn Relay.needs_all_clear_from(self, seat: Seat) -> Bool {
  @lifts.get(seat.lift) is some(lift)
    and not lift.is_running
    and not lift.has_cleared(seat.end)
    and every _, waiting in lift.unconfirmed { not waiting.meaning.is_restart() }
}

spec fn Relay.is_cleared_at(self, seat: Seat) -> Bool {
  @lifts.get(seat.lift) is some(lift) and lift.is_cleared_at(seat.end)
}

// Whether each all-clear that was needed then is still needed.
spec fn Relay.still_needs_all_clears(self, earlier: Relay) -> Bool {
  every trainee: Seat {
    if earlier.needs_all_clear_from(trainee) { @needs_all_clear_from(trainee) }
  }
}

fn Relay.give_all_clear(
  edit self,
  edit tx: Tx,
  table: phrases.Table,
  seat: Seat,
  stop: Id,
  line: Str,
  text: Str,
) {
  // The lift is given the speaker's own words, and the stop that they quoted.
  claim before Lift.give_all_clear(_, by, answered, said) {
    by == seat.end
      and answered == stop
      and Message.read(Message(table, (old self).trainee(seat).language, text)) returned said
  }

  // No all-clear counts if it's a warning, or has a word that the table lacks.
  claim if (old self).is_warned(table, seat, line) { fails }
  claim if succeeds {
    Message(table, (old self).trainee(seat).language, text).has_only_known_words()
  }

  claim every trainee: Seat {
    if (old self).needs_all_clear_from(trainee) and trainee != seat {
      @needs_all_clear_from(trainee)
    }
  }

  message = Message(table, @trainee(seat).language, text)
  said = message.read_reply(line)
  if said.is_all_clear() { message.check_words() }
  if @stations.trainee(seat.opposite()) is none { fail Refusal.alone }
  @lifts.at_to_edit(seat.lift).give_all_clear(seat.end, stop, said)
  @stations.tell_both(edit tx, seat.lift, :cleared, _ => "{stop} {seat.end.name}")
}

// If the line is a warning, this stops the speaker's lift, or else takes back their all-clears and
// their end's. Returns true for a stop, which is all the answer that the line gets.
fn Relay.heed_warning(edit self, edit tx: Tx, table: phrases.Table, seat: Seat, line: Str) -> Bool {
  claim if (old self).is_warned(table, seat, line) {
    @needs_all_clear_from(seat) and not @is_cleared_at(seat)
  }

  claim result == ((old self).is_warned(table, seat, line) and not (old self).is_stopped(seat.lift))
  claim if result { @has_passed(old self, seat, Stop { lifts: [], chair: none }) }
  claim if not (old self).is_warned(table, seat, line) { identical(self, old self) }
  claim @still_needs_all_clears(old self)

  // A running lift has all its all-clears, and a stopped one may have none to take back.
  (lift, language) = (@lifts.at(seat.lift), @trainee(seat).language)
  if lift.all_clears.is_empty() or not reading.is_warning(table, language, line) { return false }

  if lift.is_running {
    spoken = protocol.spoken_part(line)
    chair = Message(table, language, spoken).find_chair()
    @pass_stop(edit tx, table, seat, spoken, Stop { lifts: [], chair })
    return true
  }

  stop = lift.last_stop
  withdrawal = @lifts.at_to_edit(seat.lift).withdraw_all_clears(seat.end)
  for end in withdrawal.ends {
    @stations.tell_both(edit tx, seat.lift, :withdrawn, _ => "{stop} {end.name}")
  }

  @tell_canceled(edit tx, seat.lift, withdrawal.canceled)
  false
}
