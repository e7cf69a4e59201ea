// The state that all connections share, and what each command does to it. A command makes all of
// its checks before it changes anything, since a refusal undoes nothing.
part relay/instructions, relay/say_backs, relay/stops, relay/all_clears
part relay/drill_steps, relay/scoring_rules, relay/swaps

import shared_state { Queue, SharedState, Table, Tx, Visitor }
import tasks
import ./drill_record { Catcher, Drill, Garble }
import ./lifts { Id, Instruction, Lift, Verdict }
import ./meaning { Meaning, Noun }
import ./phrases
import ./reading { Line, Message, Stop }
import ./refusal { Refusal }
import ./review
import ./scoreboard { Mark, Scores }
import ./seats { End, Name, Number, Seat, TraineeId }
import ./stations { Label, Stations, Trainee }
import ./wording

pub shared port Shared = SharedState<Relay>

pub type Relay {
  pub stations: Stations = Stations(),
  lifts: Table<Number, Lift> = Table(),
  garble_orders: Table<Number, Noun> = Table(),
  drills: Table<Number, List<Drill>> = Table(),
  held_verdicts: Queue<HeldVerdict> = Queue(),
  pub readonly scores: Scores = Scores(),
  // The waiting instructions that have been said back or asked for again.
  answered: Table<Number, Set<Id>> = Table(),
}
  // No lift is forgotten or set back, so an instruction keeps its first meaning while it waits, and
  // one that a stop has canceled never returns.
  claim every method {
    every number: Number {
      if (old @lifts).get(number) is some(earlier) {
        @lifts.get(number) is some(lift) and lift.follows(earlier)
      }
    }
  }
  // The drills agree with their lifts at first, as `Relay.new` claims, and so they always do. As a
  // plain claim of the type, this would have to be proved again inside each rule about calls.
  claim every method {
    if drills_agree(old @drills, old @lifts) { drills_agree(@drills, @lifts) }
  }
  // An order to garble comes about in only one way.
  claim every method except [order_garble] {
    every lift: Number {
      not @garble_orders.has(lift) or @garble_orders.get(lift) == (old @garble_orders).get(lift)
    }
  }
  // **Scores.** No count ever goes down.
  claim every method { @scores.follows(old @scores) }

fn Relay.visit_tables(edit self, edit visitor: Visitor) {
  @stations.visit_tables(edit visitor)
  @lifts.visit(edit visitor)
  @garble_orders.visit(edit visitor)
  @drills.visit(edit visitor)
  @held_verdicts.visit(edit visitor)
  @scores.visit_tables(edit visitor)
  @answered.visit(edit visitor)
}

fn Relay.new() -> Relay {
  claim drills_agree(result.drills, result.lifts)

  Relay {}
}

pub fn new() -> SharedState<Relay> { shared_state.new(Relay(), Relay.visit_tables) }

// ## Pairing

pub fn Relay.join(edit self, edit tx: Tx, seat: Seat, trainee: Trainee) -> TraineeId {
  claim if succeeds { @stations.seating.seat_of(result) == seat }

  // Joining changes no lift, and a new one begins stopped.
  claim every number: Number {
    identical(@lifts.get(number), (old @lifts).get(number))
      or (not (old @lifts).has(number)
        and @needs_all_clear_from(TraineeId { lift: number, member: :first })
        and @needs_all_clear_from(TraineeId { lift: number, member: :second }))
  }

  who = @stations.seating.id_at(seat)
  if @stations.trainee(who) is not none { fail Refusal.taken }
  @stations.seat(who, trainee)
  @scores.enroll(trainee.name)
  if not @lifts.has(seat.lift) { @lifts.put(seat.lift, Lift(seat.lift)) }
  @stations.tell(edit tx, who, :joined, "{seat.lift} {seat.end.name}")
  @stations.tell(edit tx, who, :stop, "{@lifts.at(seat.lift).last_stop} (the lift is stopped)")

  if @stations.trainee(who.partner()) is some(partner) {
    @stations.tell(edit tx, who, :paired, "{partner.language} {partner.name}")
    @stations.tell(edit tx, who.partner(), :paired, "{trainee.language} {trainee.name}")
  }

  who
}

// A lift mustn't run with a station empty, and a newcomer mustn't take over what was half agreed.
pub fn Relay.leave(edit self, edit tx: Tx, who: TraineeId) {
  claim @has_stopped_since(old self, who.lift) and @stations.have_been_told(who.lift, :stop)
  claim @still_needs_all_clears(old self)

  name = @trainee(who).name
  @stations.vacate(edit tx, who)
  @stations.tell(edit tx, who.partner(), :left, "{name}")
  canceled = @stop_lift(edit tx, who.lift, "({name} left)")
  @tell_canceled(edit tx, who.lift, canceled)
}

fn Relay.trainee(self, who: TraineeId) -> Trainee {
  @stations.trainee(who) else panic("someone is in that who")
}

// Says whether a lift is running, and who is at each end.
pub fn Relay.status(self, lift: Number) -> Text {
  var text = if @lifts.get(lift)?.is_running == true { "running" } else { "stopped" }
  for end in End.all {
    text.add(" {end.name}=")
    who = @stations.seating.id_at(Seat { lift, end })
    if @stations.trainee(who) is some(trainee) { text.add(trainee.name) }
  }

  text
}

// ## A trainee's line

// Acts on a trainee's line: first as a stop, then as a warning, and last as a command.
pub fn Relay.obey(edit self, edit tx: Tx, table: phrases.Table, speaker: TraineeId, text: Str) {
  spec typed = Line(table, (old self).trainee(speaker).language, text)

  // The command that's carried out is the speaker's, and is read in their language.
  claim before Relay.carry_out(_, _, _, by, obeyed) { by == speaker and identical(obeyed, typed) }

  // A line in which a stop is found is never refused, and leaves the speaker's lift stopped.
  claim if typed.find_stop() is not none {
    succeeds and @is_stopped_with_nothing_waiting(speaker.lift)
  }

  claim before Stations.tell(_, _, _, label, _) {
    if label is :refused { typed.find_stop() is none }
  }

  // It stops every other lift that it names too, and each one's stations are told.
  claim if typed.find_stop() is some(stop) { @has_passed(old self, speaker, stop) }

  // Nothing is garbled unless an instructor has ordered it on this lift, and a stop never is.
  claim before drill_record.garble(_, noun) {
    (old @garble_orders).get(speaker.lift) == noun and typed.find_stop() is none
  }

  // **Warnings.** After "not clear" or "do not start", other than in a say-back that's passed on, a
  // lift is stopped, has no start waiting, and needs a new all-clear from the speaker.
  claim if typed.is_warning() {
    succeeds and (@needs_all_clear_from(speaker) or Relay.say_back returned _)
  }

  // The end where they said it needs a new all-clear too, whoever had cleared it.
  claim if typed.is_warning() {
    not @is_cleared_at((old @stations).seating.seat_of(speaker)) or Relay.say_back returned _
  }

  // If it was running, that's a stop that both stations are told of, and it changes no other lift.
  claim if typed.is_warning()
      and not (old self).is_stopped(speaker.lift)
      and typed.find_stop() is none {
    @has_passed(old self, speaker, Stop { lifts: [], chair: none }) or Relay.say_back returned _
  }

  // No warning is taken for an all-clear, or confirms a start, so none sets the lift running.
  claim if typed.is_warning() and (old self).is_stopped(speaker.lift) { @is_stopped(speaker.lift) }

  claim before Lift.give_all_clear(_, _, _, _, said) {
    if said.action is :clear and not said.is_negated { not typed.is_warning() }
  }

  claim before Lift.say_back(_, _, _, said) {
    if said.is_restart() { not typed.is_warning() }
  }

  // A lift that needs a trainee's all-clear stays stopped until they give it themselves, whatever
  // anyone else says and whichever end they move to.
  claim every who: TraineeId {
    if (old self).needs_all_clear_from(who) {
      @needs_all_clear_from(who) or (who == speaker and Lift.give_all_clear returned _)
    }
  }

  @stations.show_typed(edit tx, speaker, text)
  line = Line(table, @trainee(speaker).language, text)
  if line.find_stop() is some(stop) {
    return @pass_stop(edit tx, table, speaker, line.message.text, stop)
  }

  // A say-back that's passed on is only compared, so it's heeded only once it has failed.
  is_say_back = line.command is :say_back(_)
  if not is_say_back and @heed_warning(edit tx, table, speaker, line) { return }
  @carry_out(edit tx, table, speaker, line) catch e {
    if is_say_back and @heed_warning(edit tx, table, speaker, line) { return }
    match e {
      Refusal(refusal) => @stations.tell(edit tx, speaker, :refused, refusal.reason())
      VerdictIsHeld(held) => @stations.tell(edit tx, speaker, :wait, "{held.id}")
    }
  }
}

fn Relay.carry_out(edit self, edit tx: Tx, table: phrases.Table, speaker: TraineeId, line: Line) {
  // A command that fails changes no lift, and sends nothing.
  claim if fails { @has_same_lifts_and_stations(old self) }

  claim every who: TraineeId {
    if (old self).needs_all_clear_from(who) {
      @needs_all_clear_from(who) or (who == speaker and Lift.give_all_clear returned _)
    }
  }

  claim if (old self).needs_all_clear_from(speaker) and line.is_warning() {
    @needs_all_clear_from(speaker)
  }

  claim if line.is_warning() and (old self).is_stopped(speaker.lift) { @is_stopped(speaker.lift) }

  spec seat = (old @stations).seating.seat_of(speaker)
  claim if line.is_warning() and not (old self).is_cleared_at(seat) { not @is_cleared_at(seat) }

  claim if succeeds and line.command is :say_back(_) { Relay.say_back returned _ }
  claim before drill_record.garble(_, noun) { (old @garble_orders).get(speaker.lift) == noun }

  // **Credit.** A trainee is only credited for their own line, and the sender only once the garble
  // has been said back.
  claim before Drill.credit(drill, catcher) {
    (old self).waiting(speaker.lift, drill.id) is some(sent)
      and (catcher is :sender) == (sent.from == speaker.member)
      and (catcher is not :sender or drill.was_repeated)
  }

  // Only a trainee's own SWAP counts as their asking.
  claim before Lift.ask_to_swap(lift, by) {
    identical(lift, (old @lifts).at(speaker.lift))
      and by == speaker.member
      and line.command is :swap
  }

  match line.command {
    :say => @say(edit tx, table, speaker, line.message)
    :say_back(id) => @say_back(edit tx, table, speaker, id, line)
    :clear(stop) => @give_all_clear(edit tx, speaker, stop, line)
    :again(id) => @ask_again(edit tx, table, speaker, id)
    :wrong(id) => @object(edit tx, table, speaker, id)
    :cancel(id) => @cancel(edit tx, speaker, id)
    :swap => @ask_to_swap(edit tx, speaker)
    :malformed(refusal) => fail refusal
  }
}

spec fn Relay.has_same_lifts_and_stations(self, earlier: Relay) -> Bool {
  identical(@stations, earlier.stations)
    and every number: Number { identical(@lifts.get(number), earlier.lifts.get(number)) }
}
