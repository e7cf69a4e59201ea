// The state that all connections share, and what each command does to it. A command makes all of
// its checks before it changes anything, since a refusal undoes nothing.
part garbling, scoring, swapping

import shared_state { Queue, SharedState, Table, Tx, Visitor }
import tasks
import ./drills { Catcher, Drill, Garble }
import ./lifts { Id, Instruction, Lift }
import ./meaning { Meaning, Noun }
import ./phrases
import ./protocol { Command }
import ./reading { Stop }
import ./refusal { Refusal, UnknownWord }
import ./review
import ./scores { Mark, Scores }
import ./seats { End, Link, Name, Number, Seat }
import ./stations { Label, Stations, Trainee }
import ./wording

pub shared port Shared = SharedState<Relay>

pub type Relay {
  pub stations: Stations = Stations(),
  lifts: Table<Number, Lift> = Table(),
  garble_orders: Table<Number, Noun> = Table(),
  drills: Table<Number, List<Drill>> = Table(),
  holds: Queue<Hold> = Queue(),
  pub readonly scores: Scores = Scores(),
  // The waiting instructions that have been said back or asked for again.
  answered: Table<Number, Set<Id>> = Table(),
}
  // No lift is forgotten or set back, so an instruction keeps its first meaning while it waits, and
  // one that a stop has canceled never returns.
  claim every method {
    every number: Number {
      if (old @lifts).get(number) is some(earlier) {
        @lifts.get(number) is some(lift) and lift.follows(earlier)
      }
    }
  }
  // An order to garble comes about in only one way.
  claim every method except [order_garble] {
    every lift: Number {
      not @garble_orders.has(lift) or @garble_orders.get(lift) == (old @garble_orders).get(lift)
    }
  }
  // Only a station's line moves anyone.
  claim every method except [obey, carry_out, ask_to_swap] {
    every lift: Number {
      (@lifts.get(lift)?.is_swapped == true) == ((old @lifts).get(lift)?.is_swapped == true)
    }
  }
  // **Scores.** No count ever goes down.
  claim every method { @scores.follows(old @scores) }

fn Relay.visit_tables(edit self, edit visitor: Visitor) {
  @stations.visit_tables(edit visitor)
  @lifts.visit(edit visitor)
  @garble_orders.visit(edit visitor)
  @drills.visit(edit visitor)
  @holds.visit(edit visitor)
  @scores.visit_tables(edit visitor)
  @answered.visit(edit visitor)
}

pub fn new() -> SharedState<Relay> { shared_state.new(Relay {}, Relay.visit_tables) }

// ## Pairing

pub fn Relay.join(edit self, edit tx: Tx, seat: Seat, trainee: Trainee) {
  // Joining changes no lift, and a new one begins stopped.
  claim every number: Number {
    identical(@lifts.get(number), (old @lifts).get(number))
      or (not (old @lifts).has(number)
        and @is_held_by(Seat { lift: number, end: :bottom })
        and @is_held_by(Seat { lift: number, end: :top }))
  }

  if @stations.trainee(seat) is not none { fail Refusal.taken }
  @stations.seat(seat, trainee)
  @scores.enroll(trainee.name)
  if not @lifts.has(seat.lift) { @lifts.put(seat.lift, Lift(seat.lift)) }
  @stations.tell(edit tx, seat, :joined, "{seat.lift} {seat.end.name}")
  @stations.tell(edit tx, seat, :stop, "{@lifts.at(seat.lift).last_stop} (the lift is stopped)")

  partner = @stations.trainee(seat.opposite()) else return
  @stations.tell(edit tx, seat, :paired, "{partner.language} {partner.name}")
  @stations.tell(edit tx, seat.opposite(), :paired, "{trainee.language} {trainee.name}")
}

// A lift mustn't run with a station empty, and a newcomer mustn't take over what was half agreed.
pub fn Relay.leave(edit self, edit tx: Tx, seat: Seat) {
  claim @has_stopped_since(old self, seat.lift) and @stations.have_been_told(seat.lift, :stop)
  claim @keeps_holds_of(old self)

  name = @trainee(seat).name
  @stations.vacate(edit tx, seat)
  @stations.tell(edit tx, seat.opposite(), :left, "{name}")
  canceled = @stop_lift(edit tx, seat.lift, "({name} left)")
  @tell_canceled(edit tx, seat.lift, canceled)
}

fn Relay.trainee(self, seat: Seat) -> Trainee {
  @stations.trainee(seat) else panic("someone is in that seat")
}

// Says whether a lift is running, and who is at each end.
pub fn Relay.status(self, lift: Number) -> Text {
  var text = if @lifts.get(lift)?.is_running == true { "running" } else { "stopped" }
  for end in End.all {
    text.add(" {end.name}=")
    if @stations.trainee(Seat { lift, end }) is some(trainee) { text.add(trainee.name) }
  }

  text
}

// ## Instructions

// Acts on a line from the trainee in that seat.
pub fn Relay.obey(edit self, edit tx: Tx, table: phrases.Table, seat: Seat, line: Str) {
  // A line in which a stop is found is never refused, and leaves the speaker's lift stopped.
  claim if reading.find_stop(table, (old self).trainee(seat).language, line) is not none {
    succeeds and @is_halted(seat.lift)
  }

  claim before Stations.tell(_, _, _, label, _) {
    if label is :refused { was_no_stop(table, (old self).trainee(seat), line) }
  }

  // It stops every other lift that it names too, and each one's stations are told.
  claim if reading.find_stop(table, (old self).trainee(seat).language, line) is some(stop) {
    @has_passed(old self, seat, stop)
  }

  // Nothing is garbled unless an instructor has ordered it on this lift, and a stop never is.
  claim before drills.garble(_, noun) {
    (old @garble_orders).get(seat.lift) == noun
      and was_no_stop(table, (old self).trainee(seat), line)
  }

  // **Warnings.** After "not clear" or "do not start", other than in a say-back that's passed on, a
  // lift is stopped, has no start waiting, and needs a new all-clear from the speaker.
  claim if (old self).is_warned(table, seat, line) {
    succeeds and (@is_held_by(@seat_since(old self, seat)) or Relay.say_back returned _)
  }

  // The end where they said it needs a new all-clear too, whoever had cleared it.
  claim if (old self).is_warned(table, seat, line) {
    not @is_cleared_at(seat) or Relay.say_back returned _
  }

  // If it was running, that's a stop that both stations are told of, and it changes no other lift.
  claim if (old self).is_warned(table, seat, line)
      and not (old self).is_stopped(seat.lift)
      and reading.find_stop(table, (old self).trainee(seat).language, line) is none {
    @has_passed(old self, seat, Stop { lifts: [], chair: none }) or Relay.say_back returned _
  }

  // No warning is taken for an all-clear, or confirms a start, so none sets the lift running.
  claim if (old self).is_warned(table, seat, line) and (old self).is_stopped(seat.lift) {
    @is_stopped(seat.lift)
  }

  claim before Lift.give_all_clear(_, _, _, said) {
    if said.action is :clear and not said.is_negated {
      was_no_warning(table, (old self).trainee(seat), line)
    }
  }

  claim before Lift.say_back(_, _, _, said) {
    if said.is_restart() { was_no_warning(table, (old self).trainee(seat), line) }
  }

  // A trainee holds their lift until they give an all-clear themselves, whatever anyone else says
  // and whichever end they move to.
  claim every holder: Seat {
    if (old self).is_held_by(holder) {
      @is_held_by(@seat_since(old self, holder))
        or (holder == seat and Lift.give_all_clear returned _)
    }
  }

  @stations.show_typed(edit tx, seat, line)
  if reading.find_stop(table, @trainee(seat).language, line) is some(stop) {
    return @pass_stop(edit tx, table, seat, protocol.spoken_part(line), stop)
  }

  // A say-back that's passed on is only compared, so it's heeded only once it has failed.
  if not protocol.is_say_back(line) and @heed_warning(edit tx, table, seat, line) { return }
  prove @keeps_holds_of(old self)
  prove @seat_since(old self, seat) == seat
  @carry_out(edit tx, table, seat, line) catch e {
    prove @keeps_holds_of(old self)
    prove @seat_since(old self, seat) == seat
    if @heed_warning(edit tx, table, seat, line) { return }
    match e {
      Refusal(refusal) => @stations.tell(edit tx, seat, :refused, refusal.reason())
      UnknownWord(unknown) => @stations.tell(edit tx, seat, :refused, unknown.reason())
      StillHeld(held) => @stations.tell(edit tx, seat, :wait, "{held.id}")
    }
  }
}

fn Relay.carry_out(edit self, edit tx: Tx, table: phrases.Table, seat: Seat, line: Str) {
  // A command that fails changes no lift, and sends nothing.
  claim if fails {
    identical(@stations, old @stations)
      and every number: Number { identical(@lifts.get(number), (old @lifts).get(number)) }
  }

  claim every holder: Seat {
    if (old self).is_held_by(holder) {
      @is_held_by(@seat_since(old self, holder))
        or (holder == seat and Lift.give_all_clear returned _)
    }
  }

  claim if (old self).is_held_by(seat) and (old self).is_warned(table, seat, line) {
    @is_held_by(@seat_since(old self, seat))
  }

  claim if (old self).is_warned(table, seat, line) and (old self).is_stopped(seat.lift) {
    @is_stopped(seat.lift)
  }

  claim if (old self).is_warned(table, seat, line) and not (old self).is_cleared_at(seat) {
    not @is_cleared_at(seat)
  }

  claim if succeeds and protocol.is_say_back(line) { Relay.say_back returned _ }

  // **Credit.** A trainee is only credited for their own line, and the sender only once the garble
  // has been said back.
  claim before Drill.credit(drill, catcher) {
    (old self).waiting(seat.lift, drill.id) is some(sent)
      and (catcher is :sender) == (sent.from == seat.end)
      and (catcher is not :sender or drill.was_repeated)
  }

  // Only a trainee's own SWAP counts as their asking.
  claim before Lift.ask_to_swap(lift, by) {
    identical(lift, (old @lifts).at(seat.lift))
      and by == seat.end
      and protocol.parse_command(line) is :swap
  }

  match protocol.parse_command(line) {
    :say(text) => @say(edit tx, table, seat, text)
    :say_back(id, text) => @say_back(edit tx, table, seat, id, line, text)
    :clear(stop, text) => @give_all_clear(edit tx, table, seat, stop, line, text)
    :again(id) => @ask_again(edit tx, table, seat, id)
    :wrong(id) => @object(edit tx, table, seat, id)
    :cancel(id) => @cancel(edit tx, seat, id)
    :swap => @ask_to_swap(edit tx, seat)
  }
}

spec fn Relay.waiting(self, lift: Number, id: Id) -> Instruction? {
  (try @lifts.get(lift)).unconfirmed.get(id)
}

fn Relay.say(edit self, edit tx: Tx, table: phrases.Table, seat: Seat, text: Str) {
  // The lift keeps the sender's own words and their meaning, whatever the receiver hears.
  claim if succeeds {
    any Lift.instruct(_, _) returned id {
      @waiting(seat.lift, id) is some(kept)
        and kept.from == seat.end
        and kept.text == text
        and kept.meaning == reading.read(table, (old self).trainee(seat).language, text)
    }
  }

  // No start is passed on if it has a word that the table lacks.
  claim before Lift.instruct(_, instruction) {
    if instruction.meaning.is_restart() {
      reading.has_only_known_words(table, (old self).trainee(seat).language, text)
    }
  }

  claim @is_stopped(seat.lift) == (old self).is_stopped(seat.lift)
  claim @is_cleared_at(seat) == (old self).is_cleared_at(seat)
  claim @keeps_holds_of(old self)

  language = @trainee(seat).language
  meaning = reading.read(table, language, text)
  if meaning.is_restart() { reading.check_words(table, language, text) }
  if @stations.trainee(seat.opposite()) is none { fail Refusal.alone }
  id = @lifts.at_to_edit(seat.lift).instruct(Instruction { from: seat.end, text, meaning })
  @stations.tell(edit tx, seat, :sent, "{id} {wording.gloss(table, language, meaning)}")
  @deliver(edit tx, table, seat, id, text, meaning)
}

fn Relay.say_back(
  edit self,
  edit tx: Tx,
  table: phrases.Table,
  seat: Seat,
  id: Id,
  line: Str,
  text: Str,
) {
  // The speaker's words are compared with what their lift has kept.
  claim before Lift.say_back(lift, by, number, said) {
    identical(lift, (old @lifts).at(seat.lift))
      and by == seat.end
      and number == id
      and reading.read(table, (old self).trainee(seat).language, text) returned said
  }

  // No start is confirmed by a warning, or by a say-back that has a word that the table lacks.
  claim before Lift.say_back(_, _, _, said) {
    if said.is_restart() {
      was_no_warning(table, (old self).trainee(seat), line)
        and reading.has_only_known_words(table, (old self).trainee(seat).language, text)
    }
  }

  // One that's accepted is passed on, and if it repeats a garble, the drill keeps note of that.
  claim if succeeds {
    Relay.pass_on(to: seat.opposite(), label: :said_back, text: text) returned _
  }

  claim after Lift.say_back(_, _, _, said) returned _ {
    if (old self).repeats_garble(seat.lift, id, said) { @awaits_sender(seat.lift, id) }
  }

  // Nobody is blamed for a slip that was the relay's garble.
  claim before Scores.add(_, _, mark) {
    every Lift.say_back(_, _, _, said) returned _ {
      if mark is :slips { not (old self).repeats_garble(seat.lift, id, said) }
    }
  }

  // CONFIRMED is only sent once the lift has confirmed, and it gives what was first sent.
  claim before Stations.tell(_, _, to, label, rest) {
    if label is :confirmed {
      to.lift == seat.lift
        and Lift.say_back returned :confirmed
        and any wording.gloss(_, _, meaning) returned words {
          meaning == (old self).waiting(seat.lift, id)?.meaning and rest == "{id} {words}"
        }
    }
  }

  // RUNNING is only sent once that has started the lift.
  claim before Stations.tell(_, _, to, label, _) {
    if label is :running {
      to.lift == seat.lift
        and (old self).is_stopped(seat.lift)
        and any Lift.say_back(lift, _, _, _) returned :confirmed { lift.is_running }
    }
  }

  // This is the part of those two that main's rule on agreement relies on.
  claim before Stations.tell(_, _, _, label, _) {
    if label is :confirmed | :running { Lift.say_back returned :confirmed }
  }

  // Nothing is agreed, and no lift starts, without both stations being told.
  claim after Lift.say_back(_, _, _, _) returned :confirmed {
    @stations.have_been_told(seat.lift, :confirmed)
  }

  claim if (old self).is_stopped(seat.lift) and not @is_stopped(seat.lift) {
    succeeds and @stations.have_been_told(seat.lift, :running)
  }

  claim @is_cleared_at(seat) == (old self).is_cleared_at(seat)
  claim @keeps_holds_of(old self)
  claim if fails {
    identical(@stations, old @stations)
      and every number: Number { identical(@lifts.get(number), (old @lifts).get(number)) }
  }

  claim if (old self).is_warned(table, seat, line) and (old self).is_stopped(seat.lift) {
    @is_stopped(seat.lift)
  }

  Instruction { from, meaning: sent, .. } = @lifts.at(seat.lift).instruction(id)
  said = reading.read_reply(table, @trainee(seat).language, line, text)
  if said.is_restart() { reading.check_words(table, @trainee(seat).language, text) }
  if from != seat.end and @awaits_sender(seat.lift, id) { fail StillHeld { id } }

  was_running = @lifts.at(seat.lift).is_running
  verdict = @lifts.at_to_edit(seat.lift).say_back(seat.end, id, said)
  @pass_on(edit tx, table, seat.opposite(), :said_back, id, text, said)
  @score_say_back(seat, id, sent, said)

  var is_revealed = false
  if @drill(seat.lift, id) is some(drill) and drill.caught_by is none {
    catcher = drill.catcher_of(sent, said) else return @hold_verdict(edit tx, seat, id)
    is_revealed = @reveal_garble(edit tx, seat.lift, id, catcher)
  }

  match verdict {
    :confirmed => {
      @stations.tell_both(
        edit tx,
        seat.lift,
        :confirmed,
        language => "{id} {wording.gloss(table, language, sent)}",
      )
      if @lifts.at(seat.lift).is_running and not was_running {
        @stations.tell_both(edit tx, seat.lift, :running, _ => "{seat.lift}")
      }
    }
    :differs => {
      @tell_differences(edit tx, table, seat.lift, id, sent, said)
      if is_revealed { @repeat(edit tx, table, seat.lift, id) }
    }
  }
}

fn Relay.tell_differences(
  edit self,
  edit tx: Tx,
  table: phrases.Table,
  lift: Number,
  id: Id,
  sent: Meaning,
  said: Meaning,
) {
  @stations.tell_both(
    edit tx,
    lift,
    :differs,
    language => "{id} {wording.differences(table, language, sent, said)}",
  )
}

fn Relay.cancel(edit self, edit tx: Tx, seat: Seat, id: Id) {
  claim @is_stopped(seat.lift) == (old self).is_stopped(seat.lift)
  claim @is_cleared_at(seat) == (old self).is_cleared_at(seat)
  claim @keeps_holds_of(old self)

  @lifts.at_to_edit(seat.lift).cancel(seat.end, id)

  // Calling it off on hearing the wrong number is as good as objecting.
  if @awaits_sender(seat.lift, id) { _ = @reveal_garble(edit tx, seat.lift, id, :sender) }
  @tell_canceled(edit tx, seat.lift, [id])
}

fn Relay.ask_again(edit self, edit tx: Tx, table: phrases.Table, seat: Seat, id: Id) {
  // Nobody is blamed for asking about an instruction that was garbled.
  claim before Scores.add(_, name, mark) {
    if mark is :false_alarms {
      name == (old self).trainee(seat).name and (old self).drill(seat.lift, id) is none
    }
  }

  if @lifts.at(seat.lift).instruction(id).from == seat.end { fail Refusal.not_receiver }
  if @awaits_sender(seat.lift, id) { fail StillHeld { id } }
  @score_asking_again(seat, id)
  _ = @reveal_garble(edit tx, seat.lift, id, :receiver)
  @repeat(edit tx, table, seat.lift, id)
}

// Delivers a waiting instruction again, as it was sent.
fn Relay.repeat(edit self, edit tx: Tx, table: phrases.Table, lift: Number, id: Id) {
  sent = @lifts.at(lift).unconfirmed.get(id) else panic("the instruction is waiting")
  @pass_on(
    edit tx,
    table,
    Seat { lift, end: sent.from.other() },
    :hear,
    id,
    sent.text,
    sent.meaning,
  )
}

// Sends a station the other's words as they were typed, and then their meaning in its own language.
fn Relay.pass_on(
  edit self,
  edit tx: Tx,
  table: phrases.Table,
  to: Seat,
  label: Label,
  id: Id,
  text: Str,
  meaning: Meaning,
) {
  listener = @stations.trainee(to) else return
  @stations.tell(edit tx, to, label, "{id} {text}")
  @stations.tell(edit tx, to, :means, "{id} {wording.gloss(table, listener.language, meaning)}")
}

// ## Stops

spec fn Relay.is_stopped(self, number: Number) -> Bool {
  @lifts.get(number) is some(lift) and not lift.is_running
}

spec fn Relay.is_halted(self, number: Number) -> Bool {
  @lifts.get(number) is some(lift) and not lift.is_running and lift.unconfirmed.is_empty()
}

spec fn was_no_stop(table: phrases.Table, speaker: Trainee, line: Str) -> Bool {
  reading.find_stop(table, speaker.language, line) returned none
}

// Whether the lift has had a new stop, which nobody has answered and no offer has outlasted.
spec fn Relay.has_stopped_since(self, earlier: Relay, number: Number) -> Bool {
  @is_halted(number)
    and @lifts.get(number) is some(lift)
    and earlier.lifts.get(number) is some(earlier_lift)
    and lift.last_stop > earlier_lift.last_id
    and lift.all_clears.is_empty()
    and lift.swap_offered_by is none
}

// Whether a stop has reached the lifts that it should, and no others.
spec fn Relay.has_passed(self, earlier: Relay, from: Seat, stop: Stop) -> Bool {
  every number: Number {
    if number == from.lift or (stop.lifts.has(number) and earlier.lifts.has(number)) {
      @has_stopped_since(earlier, number) and @stations.have_been_told(number, :stop)
    } else {
      identical(@lifts.get(number), earlier.lifts.get(number))
    }
  }
}

// Stops the speaker's own lift, and any others that the stop names.
fn Relay.pass_stop(
  edit self,
  edit tx: Tx,
  table: phrases.Table,
  seat: Seat,
  text: Str,
  stop: Stop,
) {
  claim @is_halted(seat.lift) and @is_held_by(seat) and not @is_cleared_at(seat)
  claim @has_passed(old self, seat, stop)
  claim @keeps_holds_of(old self)

  name = @trainee(seat).name
  named = Set.of(stop.lifts).keys()
  prove every number: Number { named.has(number) == stop.lifts.has(number) }
  for at, lift in named {
    invariant @keeps_holds_of(old self)
    invariant every number: Number {
      if number != seat.lift and named[..at].has(number) and (old @lifts).has(number) {
        @has_stopped_since(old self, number)
      } else {
        identical(@lifts.get(number), (old @lifts).get(number))
      }
    }

    // This is kept apart since it mentions calls, and callers need a proof without those.
    invariant every number in named[..at] {
      if number != seat.lift and (old @lifts).has(number) {
        @stations.have_been_told(number, :stop)
      }
    }

    // A lift that nobody has joined has never run.
    if lift == seat.lift or not @lifts.has(lift) { continue }
    @stop_for(edit tx, table, lift, "{name} at lift {seat.lift}: {text}", stop.chair)
  }

  @stop_for(edit tx, table, seat.lift, "{name}: {text}", stop.chair)
}

// Stops the named lift if anyone has joined it, and returns its number. Otherwise this stops every
// lift, since a wrong number in a panic shouldn't leave the right one running.
pub fn Relay.order_stop(
  edit self,
  edit tx: Tx,
  table: phrases.Table,
  instructor: Str,
  line: Str,
  named: Number?,
) -> Number? {
  claim succeeds
    and result == if named is some(lift) and (old @lifts).has(lift) { named } else { none }
  claim every number: Number {
    if (old @lifts).has(number) and (result is none or result == number) {
      @has_stopped_since(old self, number) and @stations.have_been_told(number, :stop)
    } else {
      identical(@lifts.get(number), (old @lifts).get(number))
    }
  }

  message = "instructor {instructor}: {line.trim()}"
  if named is some(lift) and @lifts.has(lift) {
    @stop_for(edit tx, table, lift, message, none)
    return lift
  }

  joined = @lifts.keys().sorted()
  prove every number: Number { joined.has(number) == @lifts.has(number) }
  for at, lift in joined {
    invariant every number: Number {
      if joined[..at].has(number) {
        @has_stopped_since(old self, number) and @stations.have_been_told(number, :stop)
      } else {
        identical(@lifts.get(number), (old @lifts).get(number))
      }
    }

    @stop_for(edit tx, table, lift, message, none)
  }

  none
}

fn Relay.stop_for(
  edit self,
  edit tx: Tx,
  table: phrases.Table,
  lift: Number,
  message: Str,
  chair: Number?,
) {
  claim @has_stopped_since(old self, lift)
  claim @stations.have_been_told(lift, :stop)
  claim every other: Number {
    other == lift or identical(@lifts.get(other), (old @lifts).get(other))
  }

  canceled = @stop_lift(edit tx, lift, message)
  (id, meaning) = (@lifts.at(lift).last_stop, Meaning { action: :stop, lift, chair })
  @stations.tell_both(
    edit tx,
    lift,
    :means,
    language => "{id} {wording.gloss(table, language, meaning)}",
  )
  @tell_canceled(edit tx, lift, canceled)
}

// Returns the instructions that it canceled.
fn Relay.stop_lift(edit self, edit tx: Tx, lift: Number, message: Str) -> List<Id> {
  claim @has_stopped_since(old self, lift)
  claim @stations.have_been_told(lift, :stop)
  claim @keeps_holds_of(old self)

  canceled = @lifts.at_to_edit(lift).stop()
  id = @lifts.at(lift).last_stop
  @stations.tell_both(edit tx, lift, :stop, _ => "{id} {message}")
  canceled
}

fn Relay.tell_canceled(edit self, edit tx: Tx, lift: Number, ids: [Id]) {
  for id in ids { @stations.tell_both(edit tx, lift, :canceled, _ => "{id}") }
}

// ## All-clears

spec fn Relay.is_warned(self, table: phrases.Table, seat: Seat, line: Str) -> Bool {
  @lifts.has(seat.lift)
    and @stations.trainee(seat) is some(speaker)
    and reading.is_warning(table, speaker.language, line)
}

spec fn was_no_warning(table: phrases.Table, speaker: Trainee, line: Str) -> Bool {
  reading.is_warning(table, speaker.language, line) returned false
}

spec fn Relay.is_held_by(self, seat: Seat) -> Bool {
  @lifts.get(seat.lift) is some(lift)
    and not lift.is_running
    and not lift.has_cleared(seat.end)
    and every _, waiting in lift.unconfirmed { not waiting.meaning.is_restart() }
}

spec fn Relay.is_cleared_at(self, seat: Seat) -> Bool {
  @lifts.get(seat.lift) is some(lift) and lift.is_cleared_at(seat.end)
}

spec fn Relay.keeps_holds_of(self, earlier: Relay) -> Bool {
  every holder: Seat {
    if earlier.is_held_by(holder) { @is_held_by(holder) }
  }
}

fn Relay.give_all_clear(
  edit self,
  edit tx: Tx,
  table: phrases.Table,
  seat: Seat,
  stop: Id,
  line: Str,
  text: Str,
) {
  // The lift is given the speaker's own words, and the stop that they quoted.
  claim before Lift.give_all_clear(_, by, answered, said) {
    by == seat.end
      and answered == stop
      and reading.read(table, (old self).trainee(seat).language, text) returned said
  }

  // No all-clear counts if it's a warning, or has a word that the table lacks.
  claim if (old self).is_warned(table, seat, line) { fails }
  claim if succeeds {
    reading.has_only_known_words(table, (old self).trainee(seat).language, text)
  }

  claim every holder: Seat {
    if (old self).is_held_by(holder) and holder != seat { @is_held_by(holder) }
  }

  said = reading.read_reply(table, @trainee(seat).language, line, text)
  if said.is_all_clear() { reading.check_words(table, @trainee(seat).language, text) }
  if @stations.trainee(seat.opposite()) is none { fail Refusal.alone }
  @lifts.at_to_edit(seat.lift).give_all_clear(seat.end, stop, said)
  @stations.tell_both(edit tx, seat.lift, :cleared, _ => "{stop} {seat.end.name}")
}

// If the line is a warning, this stops the speaker's lift, or else takes back their all-clears and
// their end's. Returns true for a stop, which is all the answer that the line gets.
fn Relay.heed_warning(edit self, edit tx: Tx, table: phrases.Table, seat: Seat, line: Str) -> Bool {
  claim if (old self).is_warned(table, seat, line) {
    @is_held_by(seat) and not @is_cleared_at(seat)
  }

  claim result == ((old self).is_warned(table, seat, line) and not (old self).is_stopped(seat.lift))
  claim if result { @has_passed(old self, seat, Stop { lifts: [], chair: none }) }
  claim if not (old self).is_warned(table, seat, line) { identical(self, old self) }
  claim @keeps_holds_of(old self)

  // A running lift has all its all-clears, and a stopped one may have none to take back.
  (lift, language) = (@lifts.at(seat.lift), @trainee(seat).language)
  if lift.all_clears.is_empty() or not reading.is_warning(table, language, line) { return false }

  if lift.is_running {
    spoken = protocol.spoken_part(line)
    chair = reading.find_chair(table, language, spoken)
    @pass_stop(edit tx, table, seat, spoken, Stop { lifts: [], chair })
    return true
  }

  stop = lift.last_stop
  withdrawal = @lifts.at_to_edit(seat.lift).withdraw_all_clears(seat.end)
  for end in withdrawal.ends {
    @stations.tell_both(edit tx, seat.lift, :withdrawn, _ => "{stop} {end.name}")
  }

  @tell_canceled(edit tx, seat.lift, withdrawal.canceled)
  false
}
