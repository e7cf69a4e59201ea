// Comparing a say-back with its instruction, and giving the verdict.
part of relay

// A say-back that its lift has compared with instruction `id`.
data Comparison {
  receiver: TraineeId,
  id: Id,
  sent: Meaning,
  said: Meaning,
  verdict: Verdict,
  has_started_lift: Bool,
}

fn Relay.say_back(
  edit self,
  edit tx: Tx,
  table: phrases.Table,
  speaker: TraineeId,
  id: Id,
  line: Line,
) {
  // One that's accepted is passed on. If it repeats a garble, the drill keeps note of that, and
  // nobody is blamed for a slip.
  claim if succeeds {
    Relay.pass_on(to: speaker.partner(), label: :said_back, text: line.message.text) returned _
  }

  claim after Lift.say_back(_, _, _, said) returned _ {
    if (old self).repeats_garble(speaker.lift, id, said) { @awaits_sender(speaker.lift, id) }
  }

  claim before Scores.add(_, _, mark) {
    every Lift.say_back(_, _, _, said) returned _ {
      if mark is :slips { not (old self).repeats_garble(speaker.lift, id, said) }
    }
  }

  // The speaker's own line is compared, and both stations are told just what came of that.
  claim before Relay.compare(state, by, number, compared) {
    identical(state, old self) and by == speaker and number == id and identical(compared, line)
  }

  claim before Stations.tell(_, _, to, label, rest) {
    if label is :confirmed | :running {
      to.lift == speaker.lift and is_true_verdict(old self, speaker.lift, id, label, rest)
    }
  }

  claim after Lift.say_back returned :confirmed {
    @stations.have_been_told(speaker.lift, :confirmed)
  }

  claim if (old self).is_stopped(speaker.lift) and not @is_stopped(speaker.lift) {
    succeeds and @stations.have_been_told(speaker.lift, :running) and not line.is_warning()
  }

  claim @has_same_ends_cleared(old self) and @still_needs_all_clears(old self)
  claim if fails { @has_same_lifts_and_stations(old self) }

  comparison = @compare(speaker, id, line)
  @pass_on(edit tx, table, speaker.partner(), :said_back, id, line.message.text, comparison.said)
  @score_say_back(comparison)
  if @uncaught_drill(speaker.lift, id) is none {
    @announce_verdict(edit tx, table, comparison)
  } else {
    @advance_drill(edit tx, table, comparison)
  }
}

// Reads a say-back, and has the lift compare it, unless it has to be turned away.
fn Relay.compare(edit self, speaker: TraineeId, id: Id, line: Line) -> Comparison {
  // The speaker's words are compared with what their lift has kept.
  claim before Lift.say_back(lift, by, number, said) {
    identical(lift, (old @lifts).at(speaker.lift))
      and by == speaker.member
      and number == id
      and Message.read(line.message) returned said
  }

  // No start is confirmed by a warning, or by a say-back that has a word that the table lacks.
  claim before Lift.say_back(_, _, _, said) {
    if said.is_restart() {
      not line.is_warning() and line.message.has_only_known_words()
    }
  }

  Instruction { from, meaning: sent, .. } = @lifts.at(speaker.lift).instruction(id)
  said = line.read_reply()
  if said.is_restart() { line.message.check_words() }
  if from != speaker.member and @awaits_sender(speaker.lift, id) { fail VerdictIsHeld { id } }

  edit lift = @lifts.at_to_edit(speaker.lift)
  was_running = lift.is_running
  verdict = lift.say_back(speaker.member, id, said)
  has_started_lift = lift.is_running and not was_running
  Comparison { receiver: speaker, id, sent, said, verdict, has_started_lift }
}

fn Relay.announce_verdict(edit self, edit tx: Tx, table: phrases.Table, comparison: Comparison) {
  Comparison { receiver, id, sent, said, verdict, has_started_lift } = comparison
  lift = receiver.lift
  if verdict is :differs {
    return @tell_differences(edit tx, table, lift, id, sent, said)
  }

  @stations.tell_both(
    edit tx,
    lift,
    :confirmed,
    language => "{id} {wording.gloss(table, language, sent)}",
  )
  if has_started_lift { @stations.tell_both(edit tx, lift, :running, _ => "{lift}") }
}

// Whether the lift has confirmed the instruction since it was `earlier`. CONFIRMED also has to give
// what was first sent, and RUNNING is only for a lift that this has started.
spec fn is_true_verdict(earlier: Relay, number: Number, id: Id, label: Label, rest: Str) -> Bool {
  Lift.say_back returned :confirmed
    and if label is :confirmed {
      any wording.gloss(_, _, meaning) returned words {
        meaning == earlier.waiting(number, id)?.meaning and rest == "{id} {words}"
      }
    } else {
      earlier.is_stopped(number)
        and any Lift.say_back(lift, _, _, _) returned :confirmed { lift.is_running }
    }
}

fn Relay.tell_differences(
  edit self,
  edit tx: Tx,
  table: phrases.Table,
  lift: Number,
  id: Id,
  sent: Meaning,
  said: Meaning,
) {
  @stations.tell_both(
    edit tx,
    lift,
    :differs,
    language => "{id} {wording.differences(table, language, sent, said)}",
  )
}
