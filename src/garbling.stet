// What the relay does for an instructor.
part of relay

const max_drills_kept = 100  // For each lift.

// Has the lift's next instruction with such a number garbled, or with none, calls that off.
pub fn Relay.order_garble(edit self, lift: Number, noun: Noun?) {
  if noun is some(chosen) { @garble_orders.put(lift, chosen) } else { @garble_orders.remove(lift) }
}

// Delivers a new instruction, garbled if an instructor has asked for that.
fn Relay.deliver(
  edit self,
  edit tx: Tx,
  table: phrases.Table,
  from: Seat,
  id: Id,
  text: Str,
  sent: Meaning,
) {
  garble = @take_garble(from.lift, sent)
    else return @pass_on(edit tx, table, from.opposite(), "HEAR", id, text, sent)
  @record_drill(from.lift, Drill(id, @trainee(from).name, @trainee(from.opposite()).name, garble))
  garbled = reading.with_number(table, @trainee(from).language, text, garble.noun, garble.wrong)
  @pass_on(edit tx, table, from.opposite(), "HEAR", id, garbled, garble.applied_to(sent))
}

fn Relay.take_garble(edit self, lift: Number, sent: Meaning) -> Garble? {
  garble = try drills.garble(sent, try @garble_orders.get(lift))
  @garble_orders.remove(lift)
  garble
}

// Makes room by forgetting the oldest drill whose instruction has ended.
fn Relay.record_drill(edit self, lift: Number, take drill: Drill) {
  waiting = @lifts.at(lift).unconfirmed
  edit history = @drills.get_or_insert(lift, [])
  if history.size >= max_drills_kept {
    oldest = history.find_where(kept => not waiting.has(kept.id))
      else panic("fewer can wait than are kept")
    _ = history.remove(oldest)
  }

  history.push(drill)
}

fn Relay.drill(self, lift: Number, id: Id) -> Drill? {
  (try @drills.get(lift)).first_where(drill => drill.id == id)
}

// If the instruction has a garble that nobody has caught yet, this gives the credit, tells both
// stations and returns true.
fn Relay.reveal_garble(edit self, edit tx: Tx, lift: Number, id: Id, catcher: Catcher) -> Bool {
  edit history = @drills.get_to_edit(lift) else return false
  edit drill = history.first_where(kept => kept.id == id) else return false
  if not drill.credit(catcher) { return false }

  line = "GARBLED {id} {drill.garble.describe()}, caught by {drill.catcher_name() else panic("it's caught")}"
  @stations.tell_both(edit tx, lift, _ => line)
  true
}

pub fn Relay.review(self, lift: Number) -> Text {
  review.report(@lifts.get(lift) else Lift(lift), @drills.get(lift) else [])
}
