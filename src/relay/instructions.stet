// Sending an instruction, hearing it again and calling it off.
part of relay

spec fn Relay.waiting(self, lift: Number, id: Id) -> Instruction? {
  (try @lifts.get(lift)).unconfirmed.get(id)
}

fn Relay.say(edit self, edit tx: Tx, table: phrases.Table, seat: Seat, message: Message) {
  // The lift keeps the sender's own words and their meaning, whatever the receiver hears.
  claim if succeeds {
    any Lift.instruct(_, _) returned id {
      @waiting(seat.lift, id) is some(kept)
        and kept.from == seat.end
        and kept.text == message.text
        and kept.meaning == message.read()
    }
  }

  // No start is passed on if it has a word that the table lacks.
  claim before Lift.instruct(_, instruction) {
    if instruction.meaning.is_restart() { message.has_only_known_words() }
  }

  claim @is_stopped(seat.lift) == (old self).is_stopped(seat.lift)
  claim @is_cleared_at(seat) == (old self).is_cleared_at(seat)
  claim @still_needs_all_clears(old self)

  meaning = message.read()
  if meaning.is_restart() { message.check_words() }
  if @stations.trainee(seat.opposite()) is none { fail Refusal.alone }

  instruction = Instruction { from: seat.end, text: message.text, meaning }
  id = @lifts.at_to_edit(seat.lift).instruct(instruction)
  language = @trainee(seat).language
  @stations.tell(edit tx, seat, :sent, "{id} {wording.gloss(table, language, meaning)}")
  @deliver(edit tx, table, seat, id, message, meaning)
}

fn Relay.cancel(edit self, edit tx: Tx, seat: Seat, id: Id) {
  claim @is_stopped(seat.lift) == (old self).is_stopped(seat.lift)
  claim @is_cleared_at(seat) == (old self).is_cleared_at(seat)
  claim @still_needs_all_clears(old self)

  @lifts.at_to_edit(seat.lift).cancel(seat.end, id)

  // Calling it off on hearing the wrong number is as good as objecting.
  if @awaits_sender(seat.lift, id) { _ = @reveal_garble(edit tx, seat.lift, id, :sender) }
  @tell_canceled(edit tx, seat.lift, [id])
}

fn Relay.ask_again(edit self, edit tx: Tx, table: phrases.Table, seat: Seat, id: Id) {
  // Nobody is blamed for asking about an instruction that was garbled.
  claim before Scores.add(_, name, mark) {
    if mark is :false_alarms {
      name == (old self).trainee(seat).name and (old self).drill(seat.lift, id) is none
    }
  }

  if @lifts.at(seat.lift).instruction(id).from == seat.end { fail Refusal.not_receiver }
  if @awaits_sender(seat.lift, id) { fail VerdictIsHeld { id } }
  @score_asking_again(seat, id)
  _ = @reveal_garble(edit tx, seat.lift, id, :receiver)
  @repeat(edit tx, table, seat.lift, id)
}

// Delivers a waiting instruction again, as it was sent.
fn Relay.repeat(edit self, edit tx: Tx, table: phrases.Table, lift: Number, id: Id) {
  sent = @lifts.at(lift).unconfirmed.get(id) else panic("the instruction is waiting")
  @pass_on(
    edit tx,
    table,
    Seat { lift, end: sent.from.other() },
    :hear,
    id,
    sent.text,
    sent.meaning,
  )
}

// Sends a station the other's words as they were typed, and then their meaning in its own language.
fn Relay.pass_on(
  edit self,
  edit tx: Tx,
  table: phrases.Table,
  to: Seat,
  label: Label,
  id: Id,
  text: Str,
  meaning: Meaning,
) {
  listener = @stations.trainee(to) else return
  @stations.tell(edit tx, to, label, "{id} {text}")
  @stations.tell(edit tx, to, :means, "{id} {wording.gloss(table, listener.language, meaning)}")
}
