// The state that all connections share, and what each command does to it. A change runs on a draft,
// so a command that's refused leaves the state as it was and sends nothing.
import shared_state { SharedState, Table, Tx, Visitor }
import ./lifts { Id, Instruction, Lift }
import ./meaning { Meaning, Part }
import ./phrases
import ./protocol { Command }
import ./reading
import ./refusal { Refusal }
import ./seats { Number, Seat }
import ./stations { Stations, Trainee }
import ./wording

pub shared port Shared = SharedState<Relay>

pub type Relay { pub stations: Stations = Stations(), lifts: Table<Number, Lift> = Table() }

fn Relay.visit_tables(edit self, edit visitor: Visitor) {
  @stations.visit_tables(edit visitor)
  @lifts.visit(edit visitor)
}

pub fn new() -> SharedState<Relay> { shared_state.new(Relay {}, Relay.visit_tables) }

// ## Pairing

pub fn Relay.join(edit self, edit tx: Tx, seat: Seat, trainee: Trainee) {
  if @stations.trainee(seat) is not none { fail Refusal.taken }
  @stations.seat(seat, trainee)
  if not @lifts.has(seat.lift) { @lifts.put(seat.lift, Lift(seat.lift)) }
  @stations.tell(edit tx, seat, "JOINED {seat.lift} {seat.end.name}")

  partner = @stations.trainee(seat.opposite()) else return
  @stations.tell(edit tx, seat, "PAIRED {partner.language} {partner.name}")
  @stations.tell(edit tx, seat.opposite(), "PAIRED {trainee.language} {trainee.name}")
}

pub fn Relay.leave(edit self, edit tx: Tx, seat: Seat) {
  name = @trainee(seat).name
  @stations.vacate(seat)
  @stations.tell(edit tx, seat.opposite(), "LEFT {name}")
}

fn Relay.trainee(self, seat: Seat) -> Trainee {
  @stations.trainee(seat) else panic("someone is in that seat")
}

// ## Instructions

// Acts on a line from the trainee in that seat.
pub fn Relay.obey(edit self, edit tx: Tx, table: phrases.Table, seat: Seat, line: Str) {
  match protocol.parse_command(line) {
    :say(text) => @say(edit tx, table, seat, text)
    :say_back(id, text) => @say_back(edit tx, table, seat, id, text)
    :cancel(id) => {
      @lifts.at_to_edit(seat.lift).cancel(seat.end, id)
      @stations.tell_both(edit tx, seat.lift, _ => "CANCELED {id}")
    }
  }
}

fn Relay.say(edit self, edit tx: Tx, table: phrases.Table, seat: Seat, text: Str) {
  language = @trainee(seat).language
  meaning = reading.read(table, language, text)
  if @stations.trainee(seat.opposite()) is none { fail Refusal.alone }
  id = @lifts.at_to_edit(seat.lift).instruct(Instruction { from: seat.end, meaning })
  @stations.tell(edit tx, seat, "SENT {id} {wording.gloss(table, language, meaning)}")
  @pass_on(edit tx, table, seat.opposite(), "HEAR", id, text, meaning)
}

fn Relay.say_back(edit self, edit tx: Tx, table: phrases.Table, seat: Seat, id: Id, text: Str) {
  sent = @lifts.at(seat.lift).instruction(id).meaning
  said = reading.read(table, @trainee(seat).language, text)
  verdict = @lifts.at_to_edit(seat.lift).say_back(seat.end, id, said)
  @pass_on(edit tx, table, seat.opposite(), "SAIDBACK", id, text, said)
  match verdict {
    :confirmed => @stations.tell_both(
      edit tx,
      seat.lift,
      language => "CONFIRMED {id} {wording.gloss(table, language, sent)}",
    )
    :differs(parts) => @stations.tell_both(
      edit tx,
      seat.lift,
      language => "DIFFERS {id} {wording.differences(table, language, sent, said, parts)}",
    )
  }
}

// Sends a station the other's words as they were typed, and then their meaning in its own language.
fn Relay.pass_on(
  edit self,
  edit tx: Tx,
  table: phrases.Table,
  to: Seat,
  label: Str,
  id: Id,
  text: Str,
  meaning: Meaning,
) {
  listener = @stations.trainee(to) else return
  @stations.tell(edit tx, to, "{label} {id} {text}")
  @stations.tell(edit tx, to, "MEANS {id} {wording.gloss(table, listener.language, meaning)}")
}
