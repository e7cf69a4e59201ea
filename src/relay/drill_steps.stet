// Drills: how the relay garbles a number for an instructor, and sees who catches it.
part of relay

const max_drills_kept = 100  // For each lift.
const time_to_object = 10s
pub const verdict_held = tasks.Notify.new()

// A verdict that the relay keeps back until `due`, unless the sender catches the garble first.
pub data HeldVerdict { lift: Number, id: Id, due: MonotonicTime }

// Turns away the receiver's AGAIN or BACK while the verdict is held, since WAIT has given the drill
// away. Like a refused line, it changes nothing and isn't passed on, so a warning in it counts.
data VerdictIsHeld { id: Id }

// Has the lift's next instruction with such a number garbled, or with none, calls that off.
pub fn Relay.order_garble(edit self, lift: Number, noun: Noun?) {
  if noun is some(chosen) { @garble_orders.put(lift, chosen) } else { @garble_orders.remove(lift) }
}

// Delivers a new instruction, garbled if an instructor has asked for that.
fn Relay.deliver(
  edit self,
  edit tx: Tx,
  table: phrases.Table,
  from: TraineeId,
  id: Id,
  message: Message,
  sent: Meaning,
) {
  proved require @waiting(from.lift, id)?.meaning == sent

  // With no order, the receiver hears just what was sent. An order is used only once.
  claim before Relay.pass_on(_, _, _, to, _, _, heard, meaning) {
    to == from.partner()
      and ((old @garble_orders).has(from.lift) or (heard == message.text and meaning == sent))
  }

  claim before Drill.new(drilled, sender, receiver, _, _) {
    drilled == id
      and sender == (old self).trainee(from).name
      and receiver == (old self).trainee(from.partner()).name
  }

  claim Drill.new never called or not @garble_orders.has(from.lift)

  garble = @take_garble(from.lift, sent)
    else return @pass_on(edit tx, table, from.partner(), :hear, id, message.text, sent)
  drill = Drill(id, @trainee(from).name, @trainee(from.partner()).name, sent, garble)
  garbled = message.with_number(garble.noun, garble.wrong)
  @pass_on(edit tx, table, from.partner(), :hear, id, garbled, drill.heard)
  @record_drill(from.lift, drill)
}

fn Relay.take_garble(edit self, lift: Number, sent: Meaning) -> Garble? {
  garble = try drill_record.garble(sent, try @garble_orders.get(lift))
  @garble_orders.remove(lift)
  garble
}

// Makes room by forgetting the oldest drill whose instruction has ended.
fn Relay.record_drill(edit self, lift: Number, take drill: Drill) {
  proved require @lifts.get(lift) is some(drilled) and drill.agrees_with(drilled)

  waiting = @lifts.at(lift).unconfirmed
  edit history = @drills.get_or_insert(lift, [])
  if history.size >= max_drills_kept {
    oldest = history.find_where(kept => not waiting.has(kept.id))
      else panic("fewer can wait than are kept")
    _ = history.remove(oldest)
  }

  history.push(drill)
}

// Whether what each drill says was heard is its own instruction, with the garble.
spec fn drills_agree(drills: Table<Number, List<Drill>>, lifts: Table<Number, Lift>) -> Bool {
  every number: Number {
    if drills.get(number) is some(history) {
      lifts.get(number) is some(lift) and every drill in history { drill.agrees_with(lift) }
    }
  }
}

fn Relay.drill(self, lift: Number, id: Id) -> read Drill? {
  (try @drills.get(lift)).first_where(drill => drill.id == id)
}

fn Relay.uncaught_drill(self, lift: Number, id: Id) -> read Drill? {
  drill = try @drill(lift, id)
  if drill.caught_by is none { drill } else { none }
}

// Answers a say-back whose garble nobody has caught yet. If it repeats the garble, its verdict is
// held. Otherwise the garble is revealed first, and a receiver who got it wrong hears the original.
fn Relay.advance_drill(edit self, edit tx: Tx, table: phrases.Table, comparison: Comparison) {
  proved require not @awaits_sender(comparison.receiver.lift, comparison.id)

  Comparison { receiver, id, sent, said, verdict, .. } = comparison
  drill = @uncaught_drill(receiver.lift, id) else panic("the say-back is in a drill")
  catcher = drill.catcher_of(sent, said) else return @hold_verdict(edit tx, receiver, id)
  _ = @reveal_garble(edit tx, receiver.lift, id, catcher)
  @announce_verdict(edit tx, table, comparison)
  if verdict is :differs { @repeat(edit tx, table, receiver.lift, id) }
}

// If the instruction has a garble that nobody has caught yet, this gives the credit, tells both
// stations and returns true.
fn Relay.reveal_garble(edit self, edit tx: Tx, lift: Number, id: Id, catcher: Catcher) -> Bool {
  proved require catcher is not :receiver or not @awaits_sender(lift, id)

  claim before Drill.credit(credited, to) {
    to == catcher and credited.id == id and (old self).drill(lift, id) == credited
  }

  claim Scores.add.calls.size <= 1
  claim every Scores.add(_, name, mark) returned _ { @has_earned(old self, lift, id, name, mark) }

  edit history = @drills.get_to_edit(lift) else return false
  edit drill = history.first_where(kept => kept.id == id) else return false
  if not drill.credit(catcher) { return false }
  score_reveal(edit @scores, drill, catcher)

  notice =
    "{id} {drill.garble.describe()}, caught by {drill.catcher_name() else panic("it's caught")}"
  @stations.tell_both(edit tx, lift, :garbled, _ => notice)
  true
}

// ## The sender's chance

fn Relay.hold_verdict(edit self, edit tx: Tx, receiver: TraineeId, id: Id) {
  proved require @drill(receiver.lift, id) is some(uncaught)
    and uncaught.caught_by is none
    and not uncaught.was_repeated

  claim @awaits_sender(receiver.lift, id)
  claim Scores.add.calls.size <= 1
  claim every Scores.add(_, name, mark) returned _ {
    @has_earned(old self, receiver.lift, id, name, mark)
  }

  @stations.tell(edit tx, receiver, :wait, "{id}")
  edit drill = @drills.at_to_edit(receiver.lift).first_where(kept => kept.id == id)
    else panic("only a drill is held")
  drill.note_repeated()
  score_repeated_garble(edit @scores, drill)
  @held_verdicts.push_back(HeldVerdict {
    lift: receiver.lift,
    id,
    due: Clock.monotonic() + time_to_object,
  })

  tx.wake_all(verdict_held)
}

// Whether a say-back is just what the receiver heard, in a drill that nobody has caught. Relay's
// claims show that the first condition always holds.
spec fn Relay.repeats_garble(self, lift: Number, id: Id, said: Meaning) -> Bool {
  drills_agree(@drills, @lifts)
    and @waiting(lift, id) is some(sent)
    and @drill(lift, id) is some(drill)
    and drill.caught_by is none
    and said != sent.meaning
    and said == drill.garble.applied_to(sent.meaning)
}

fn Relay.awaits_sender(self, lift: Number, id: Id) -> Bool {
  @drill(lift, id) is some(drill) and drill.awaits_sender()
}

fn Relay.object(edit self, edit tx: Tx, table: phrases.Table, speaker: TraineeId, id: Id) {
  if @lifts.at(speaker.lift).instruction(id).from != speaker.member { fail Refusal.not_sender }
  if not @awaits_sender(speaker.lift, id) { fail Refusal.no_say_back }
  @give_held_verdict(edit tx, table, speaker.lift, id, :sender)
}

// They fall due in the order that they're returned.
pub fn Relay.next_held_verdict(edit self) -> HeldVerdict? { @held_verdicts.pop_front() }

pub fn Relay.end_hold(edit self, edit tx: Tx, table: phrases.Table, hold: HeldVerdict) {
  // No trainee is credited for letting the time run out, and waiting confirms nothing.
  claim before Drill.credit(drill, catcher) { drill.id == hold.id and catcher is :relay }
  claim identical(@lifts, old @lifts)

  @give_held_verdict(edit tx, table, hold.lift, hold.id, :relay)
}

// This does nothing if the instruction has ended, or the garble has been caught meanwhile.
fn Relay.give_held_verdict(
  edit self,
  edit tx: Tx,
  table: phrases.Table,
  lift: Number,
  id: Id,
  catcher: Catcher,
) {
  proved require catcher is not :receiver

  sent = @lifts.at(lift).unconfirmed.get(id)?.meaning else return
  if not @reveal_garble(edit tx, lift, id, catcher) { return }

  drill = @drill(lift, id) else panic("a drill is kept while its instruction waits")
  @tell_differences(edit tx, table, lift, id, sent, drill.heard)
  @repeat(edit tx, table, lift, id)
}

// ## The review

pub fn Relay.review(self, lift: Number) -> Text {
  review.report(@lifts.get(lift) else Lift(lift), @drills.get(lift) else [])
}
