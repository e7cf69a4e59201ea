// Everything that adds to a trainee's score.
part of relay

// ## A receiver's answers

// Call this before the say-back reveals a garble, since the receiver then hears the original.
fn Relay.score_say_back(edit self, comparison: Comparison) {
  claim before Scores.add(_, name, mark) {
    name == (old self).trainee(comparison.receiver).name
      and if comparison.said == comparison.sent { mark is :agreed } else { mark is :slips }
  }

  claim identical(self, Relay { ..old self, scores: @scores, answered: @answered })

  Comparison { receiver, id, sent, said, .. } = comparison
  _ = @note_answer(receiver.lift, id)
  if said == sent {
    @scores.add(@trainee(receiver).name, :agreed)
  } else if @uncaught_drill(receiver.lift, id)?.heard != said {
    @scores.add(@trainee(receiver).name, :slips)
  }
}

fn Relay.score_asking_again(edit self, receiver: TraineeId, id: Id) {
  claim before Scores.add(_, _, mark) { mark is :false_alarms }

  is_first = @note_answer(receiver.lift, id)
  if is_first and @drill(receiver.lift, id) is none {
    @scores.add(@trainee(receiver).name, :false_alarms)
  }
}

// Returns whether this is the first answer to that instruction, and forgets those that have ended.
fn Relay.note_answer(edit self, lift: Number, id: Id) -> Bool {
  waiting = @lifts.at(lift).unconfirmed
  edit answered = @answered.get_or_insert(lift, Set())
  is_first = answered.add(id)
  answered.retain(kept => waiting.has(kept))
  is_first
}

// ## Catches and misses

// This doesn't wait for the garble to be revealed, since a stop may come first.
fn score_repeated_garble(edit scores: Scores, drill: Drill) { scores.add(drill.receiver, :missed) }

fn score_reveal(edit scores: Scores, drill: Drill, catcher: Catcher) {
  match catcher {
    :receiver => scores.add(drill.receiver, :caught)
    :sender => scores.add(drill.sender, :caught)
    :relay if drill.was_repeated => scores.add(drill.sender, :missed)
    :relay => scores.add(drill.receiver, :missed)
  }
}

// A catch or a miss is only scored as the drill comes to have it, and so once at most.
spec fn Relay.has_earned(
  self,
  earlier: Relay,
  lift: Number,
  id: Id,
  name: Name,
  mark: Mark,
) -> Bool {
  @drill(lift, id) is some(drill)
    and earlier.drill(lift, id) is some(earlier_drill)
    and drill.has_earned(earlier_drill, name, mark)
}
