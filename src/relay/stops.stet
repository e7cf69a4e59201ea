// Stopping lifts, for a trainee or an instructor.
part of relay

spec fn Relay.is_stopped(self, number: Number) -> Bool {
  @lifts.get(number) is some(lift) and not lift.is_running
}

spec fn Relay.is_stopped_with_nothing_waiting(self, number: Number) -> Bool {
  @lifts.get(number) is some(lift) and not lift.is_running and lift.unconfirmed.is_empty()
}

// Whether the lift has had a new stop, which nobody has answered and no offer has outlasted.
spec fn Relay.has_stopped_since(self, earlier: Relay, number: Number) -> Bool {
  @is_stopped_with_nothing_waiting(number)
    and @lifts.get(number) is some(lift)
    and earlier.lifts.get(number) is some(earlier_lift)
    and lift.last_stop > earlier_lift.last_id
    and lift.all_clears.is_empty()
    and lift.swap_offered_by is none
}

// Whether a stop has reached the lifts that it should, and no others.
spec fn Relay.has_passed(self, earlier: Relay, from: TraineeId, stop: Stop) -> Bool {
  every number: Number {
    if number == from.lift or (stop.lifts.has(number) and earlier.lifts.has(number)) {
      @has_stopped_since(earlier, number) and @stations.have_been_told(number, :stop)
    } else {
      identical(@lifts.get(number), earlier.lifts.get(number))
    }
  }
}

// Stops the speaker's own lift, and any others that the stop names.
fn Relay.pass_stop(
  edit self,
  edit tx: Tx,
  table: phrases.Table,
  speaker: TraineeId,
  text: Str,
  stop: Stop,
) {
  claim @is_stopped_with_nothing_waiting(speaker.lift)
    and @needs_all_clear_from(speaker)
    and not @is_cleared_at(@stations.seating.seat_of(speaker))
  claim @has_passed(old self, speaker, stop)
  claim @still_needs_all_clears(old self)

  name = @trainee(speaker).name
  named = Set.of(stop.lifts).keys()
  prove every number: Number { named.has(number) == stop.lifts.has(number) }
  for at, lift in named {
    invariant @still_needs_all_clears(old self)
    invariant every number: Number {
      if number != speaker.lift and named[..at].has(number) and (old @lifts).has(number) {
        @has_stopped_since(old self, number)
      } else {
        identical(@lifts.get(number), (old @lifts).get(number))
      }
    }

    // This is kept apart since it mentions calls, and callers need a proof without those.
    invariant every number in named[..at] {
      if number != speaker.lift and (old @lifts).has(number) {
        @stations.have_been_told(number, :stop)
      }
    }

    // A lift that nobody has joined has never run.
    if lift == speaker.lift or not @lifts.has(lift) { continue }
    @stop_for(edit tx, table, lift, "{name} at lift {speaker.lift}: {text}", stop.chair)
  }

  @stop_for(edit tx, table, speaker.lift, "{name}: {text}", stop.chair)
}

// Stops the named lift if anyone has joined it, and returns its number. Otherwise this stops every
// lift, since a wrong number in a panic shouldn't leave the right one running.
pub fn Relay.order_stop(
  edit self,
  edit tx: Tx,
  table: phrases.Table,
  instructor: Str,
  line: Str,
  named: Number?,
) -> Number? {
  claim succeeds
    and result == if named is some(lift) and (old @lifts).has(lift) { named } else { none }
  claim every number: Number {
    if (old @lifts).has(number) and (result is none or result == number) {
      @has_stopped_since(old self, number) and @stations.have_been_told(number, :stop)
    } else {
      identical(@lifts.get(number), (old @lifts).get(number))
    }
  }

  message = "instructor {instructor}: {line.trim()}"
  if named is some(lift) and @lifts.has(lift) {
    @stop_for(edit tx, table, lift, message, none)
    return lift
  }

  joined = @lifts.keys().sorted()
  prove every number: Number { joined.has(number) == @lifts.has(number) }
  for at, lift in joined {
    invariant every number: Number {
      if joined[..at].has(number) {
        @has_stopped_since(old self, number) and @stations.have_been_told(number, :stop)
      } else {
        identical(@lifts.get(number), (old @lifts).get(number))
      }
    }

    @stop_for(edit tx, table, lift, message, none)
  }

  none
}

fn Relay.stop_for(
  edit self,
  edit tx: Tx,
  table: phrases.Table,
  lift: Number,
  message: Str,
  chair: Number?,
) {
  claim @has_stopped_since(old self, lift)
  claim @stations.have_been_told(lift, :stop)
  claim every other: Number {
    other == lift or identical(@lifts.get(other), (old @lifts).get(other))
  }

  canceled = @stop_lift(edit tx, lift, message)
  (id, meaning) = (@lifts.at(lift).last_stop, Meaning { action: :stop, lift, chair })
  @stations.tell_both(
    edit tx,
    lift,
    :means,
    language => "{id} {wording.gloss(table, language, meaning)}",
  )
  @tell_canceled(edit tx, lift, canceled)
}

// Returns the instructions that it canceled.
fn Relay.stop_lift(edit self, edit tx: Tx, lift: Number, message: Str) -> List<Id> {
  claim @has_stopped_since(old self, lift)
  claim @stations.have_been_told(lift, :stop)
  claim @still_needs_all_clears(old self)

  canceled = @lifts.at_to_edit(lift).stop()
  id = @lifts.at(lift).last_stop
  @stations.tell_both(edit tx, lift, :stop, _ => "{id} {message}")
  canceled
}

fn Relay.tell_canceled(edit self, edit tx: Tx, lift: Number, ids: [Id]) {
  for id in ids { @stations.tell_both(edit tx, lift, :canceled, _ => "{id}") }
}
