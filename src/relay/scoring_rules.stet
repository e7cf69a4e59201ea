// What a receiver's answers add to their score.
part of relay

// Call this before the say-back reveals a garble, since the receiver then hears the original.
fn Relay.score_say_back(edit self, receiver: TraineeId, id: Id, sent: Meaning, said: Meaning) {
  claim before Scores.add(_, name, mark) {
    name == (old self).trainee(receiver).name
      and if said == sent { mark is :agreed } else { mark is :slips }
  }

  claim identical(self, Relay { ..old self, scores: @scores, answered: @answered })

  _ = @note_answer(receiver.lift, id)
  if said == sent {
    @scores.add(@trainee(receiver).name, :agreed)
  } else if @uncaught_drill(receiver.lift, id)?.heard != said {
    @scores.add(@trainee(receiver).name, :slips)
  }
}

fn Relay.score_asking_again(edit self, receiver: TraineeId, id: Id) {
  claim before Scores.add(_, _, mark) { mark is :false_alarms }

  is_first = @note_answer(receiver.lift, id)
  if is_first and @drill(receiver.lift, id) is none {
    @scores.add(@trainee(receiver).name, :false_alarms)
  }
}

// Returns whether this is the first answer to that instruction, and forgets those that have ended.
fn Relay.note_answer(edit self, lift: Number, id: Id) -> Bool {
  waiting = @lifts.at(lift).unconfirmed
  edit answered = @answered.get_or_insert(lift, Set())
  is_first = answered.add(id)
  answered.retain(kept => waiting.has(kept))
  is_first
}
