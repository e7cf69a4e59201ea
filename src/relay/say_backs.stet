// Comparing a say-back with its instruction, and giving the verdict.
part of relay

fn Relay.say_back(
  edit self,
  edit tx: Tx,
  table: phrases.Table,
  speaker: TraineeId,
  id: Id,
  line: Line,
) {
  // The speaker's words are compared with what their lift has kept.
  claim before Lift.say_back(lift, by, number, said) {
    identical(lift, (old @lifts).at(speaker.lift))
      and by == speaker.member
      and number == id
      and Message.read(line.message) returned said
  }

  // No start is confirmed by a warning, or by a say-back that has a word that the table lacks.
  claim before Lift.say_back(_, _, _, said) {
    if said.is_restart() {
      not line.is_warning() and line.message.has_only_known_words()
    }
  }

  // One that's accepted is passed on, and if it repeats a garble, the drill keeps note of that.
  claim if succeeds {
    Relay.pass_on(to: speaker.partner(), label: :said_back, text: line.message.text) returned _
  }

  claim after Lift.say_back(_, _, _, said) returned _ {
    if (old self).repeats_garble(speaker.lift, id, said) { @awaits_sender(speaker.lift, id) }
  }

  // Nobody is blamed for a slip that was the relay's garble.
  claim before Scores.add(_, _, mark) {
    every Lift.say_back(_, _, _, said) returned _ {
      if mark is :slips { not (old self).repeats_garble(speaker.lift, id, said) }
    }
  }

  // CONFIRMED is only sent once the lift has confirmed, and it gives what was first sent.
  claim before Stations.tell(_, _, to, label, rest) {
    if label is :confirmed {
      to.lift == speaker.lift
        and Lift.say_back returned :confirmed
        and any wording.gloss(_, _, meaning) returned words {
          meaning == (old self).waiting(speaker.lift, id)?.meaning and rest == "{id} {words}"
        }
    }
  }

  // RUNNING is only sent once that has started the lift.
  claim before Stations.tell(_, _, to, label, _) {
    if label is :running {
      to.lift == speaker.lift
        and (old self).is_stopped(speaker.lift)
        and any Lift.say_back(lift, _, _, _) returned :confirmed { lift.is_running }
    }
  }

  // This is the part of those two that main's rule on agreement relies on.
  claim before Stations.tell(_, _, _, label, _) {
    if label is :confirmed | :running { Lift.say_back returned :confirmed }
  }

  // Nothing is agreed, and no lift starts, without both stations being told.
  claim after Lift.say_back(_, _, _, _) returned :confirmed {
    @stations.have_been_told(speaker.lift, :confirmed)
  }

  claim if (old self).is_stopped(speaker.lift) and not @is_stopped(speaker.lift) {
    succeeds and @stations.have_been_told(speaker.lift, :running)
  }

  claim @has_same_ends_cleared(old self)
  claim @still_needs_all_clears(old self)
  claim if fails {
    identical(@stations, old @stations)
      and every number: Number { identical(@lifts.get(number), (old @lifts).get(number)) }
  }

  claim if (old self).is_warned(speaker, line) and (old self).is_stopped(speaker.lift) {
    @is_stopped(speaker.lift)
  }

  Instruction { from, meaning: sent, .. } = @lifts.at(speaker.lift).instruction(id)
  said = line.read_reply()
  if said.is_restart() { line.message.check_words() }
  if from != speaker.member and @awaits_sender(speaker.lift, id) { fail VerdictIsHeld { id } }

  was_running = @lifts.at(speaker.lift).is_running
  verdict = @lifts.at_to_edit(speaker.lift).say_back(speaker.member, id, said)
  @pass_on(edit tx, table, speaker.partner(), :said_back, id, line.message.text, said)
  @score_say_back(speaker, id, sent, said)

  var is_revealed = false
  if @uncaught_drill(speaker.lift, id) is some(drill) {
    catcher = drill.catcher_of(sent, said) else return @hold_verdict(edit tx, speaker, id)
    is_revealed = @reveal_garble(edit tx, speaker.lift, id, catcher)
  }

  match verdict {
    :confirmed => {
      @stations.tell_both(
        edit tx,
        speaker.lift,
        :confirmed,
        language => "{id} {wording.gloss(table, language, sent)}",
      )
      if @lifts.at(speaker.lift).is_running and not was_running {
        @stations.tell_both(edit tx, speaker.lift, :running, _ => "{speaker.lift}")
      }
    }
    :differs => {
      @tell_differences(edit tx, table, speaker.lift, id, sent, said)
      if is_revealed { @repeat(edit tx, table, speaker.lift, id) }
    }
  }
}

fn Relay.tell_differences(
  edit self,
  edit tx: Tx,
  table: phrases.Table,
  lift: Number,
  id: Id,
  sent: Meaning,
  said: Meaning,
) {
  @stations.tell_both(
    edit tx,
    lift,
    :differs,
    language => "{id} {wording.differences(table, language, sent, said)}",
  )
}
