// Sending an instruction, hearing it again and calling it off.
part of relay

spec fn Relay.waiting(self, lift: Number, id: Id) -> Instruction? {
  (try @lifts.get(lift)).unconfirmed.get(id)
}

fn Relay.say(edit self, edit tx: Tx, table: phrases.Table, speaker: TraineeId, message: Message) {
  // The lift keeps the sender's own words and their meaning, whatever the receiver hears.
  claim if succeeds {
    any Lift.instruct(_, _) returned id {
      @waiting(speaker.lift, id) is some(kept)
        and kept.from == speaker.member
        and kept.text == message.text
        and kept.meaning == message.read()
    }
  }

  // No start is passed on if it has a word that the table lacks.
  claim before Lift.instruct(_, instruction) {
    if instruction.meaning.is_restart() { message.has_only_known_words() }
  }

  claim @is_stopped(speaker.lift) == (old self).is_stopped(speaker.lift)
  claim @has_same_ends_cleared(old self)
  claim @still_needs_all_clears(old self)
  claim if fails { @has_same_lifts_and_stations(old self) }

  meaning = message.read()
  if meaning.is_restart() { message.check_words() }
  if @stations.trainee(speaker.partner()) is none { fail Refusal.alone }

  instruction = Instruction { from: speaker.member, text: message.text, meaning }
  id = @lifts.at_to_edit(speaker.lift).instruct(instruction)
  language = @trainee(speaker).language
  @stations.tell(edit tx, speaker, :sent, "{id} {wording.gloss(table, language, meaning)}")
  @deliver(edit tx, table, speaker, id, message, meaning)
}

fn Relay.cancel(edit self, edit tx: Tx, speaker: TraineeId, id: Id) {
  claim @is_stopped(speaker.lift) == (old self).is_stopped(speaker.lift)
  claim @has_same_ends_cleared(old self)
  claim @still_needs_all_clears(old self)

  @lifts.at_to_edit(speaker.lift).cancel(speaker.member, id)

  // Calling it off on hearing the wrong number is as good as objecting.
  if @awaits_sender(speaker.lift, id) { _ = @reveal_garble(edit tx, speaker.lift, id, :sender) }
  @tell_canceled(edit tx, speaker.lift, [id])
}

fn Relay.ask_again(edit self, edit tx: Tx, table: phrases.Table, speaker: TraineeId, id: Id) {
  // Nobody is blamed for asking about an instruction that was garbled.
  claim before Scores.add(_, name, mark) {
    if mark is :false_alarms {
      name == (old self).trainee(speaker).name and (old self).drill(speaker.lift, id) is none
    }
  }

  if @lifts.at(speaker.lift).instruction(id).from == speaker.member { fail Refusal.not_receiver }
  if @awaits_sender(speaker.lift, id) { fail VerdictIsHeld { id } }
  @score_asking_again(speaker, id)
  _ = @reveal_garble(edit tx, speaker.lift, id, :receiver)
  @repeat(edit tx, table, speaker.lift, id)
}

// Delivers a waiting instruction again, as it was sent.
fn Relay.repeat(edit self, edit tx: Tx, table: phrases.Table, lift: Number, id: Id) {
  sent = @lifts.at(lift).unconfirmed.get(id) else panic("the instruction is waiting")
  @pass_on(
    edit tx,
    table,
    TraineeId { lift, member: sent.from.other() },
    :hear,
    id,
    sent.text,
    sent.meaning,
  )
}

// Sends a station the other's words as they were typed, and then their meaning in its own language.
fn Relay.pass_on(
  edit self,
  edit tx: Tx,
  table: phrases.Table,
  to: TraineeId,
  label: Label,
  id: Id,
  text: Str,
  meaning: Meaning,
) {
  listener = @stations.trainee(to) else return
  @stations.tell(edit tx, to, label, "{id} {text}")
  @stations.tell(edit tx, to, :means, "{id} {wording.gloss(table, listener.language, meaning)}")
}
