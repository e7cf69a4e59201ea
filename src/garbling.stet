// What the relay does for an instructor.
part of relay

// Has the lift's next instruction with such a number garbled, or with none, calls that off.
pub fn Relay.order_garble(edit self, lift: Number, noun: Noun?) {
  if noun is some(chosen) { @garble_orders.put(lift, chosen) } else { @garble_orders.remove(lift) }
}

// Delivers a new instruction, garbled if an instructor has asked for that.
fn Relay.deliver(
  edit self,
  edit tx: Tx,
  table: phrases.Table,
  from: Seat,
  id: Id,
  text: Str,
  sent: Meaning,
) {
  garble = @take_garble(from.lift, sent)
    else return @pass_on(edit tx, table, from.opposite(), "HEAR", id, text, sent)
  garbled = reading.with_number(table, @trainee(from).language, text, garble.noun, garble.wrong)
  @pass_on(edit tx, table, from.opposite(), "HEAR", id, garbled, garble.applied_to(sent))
}

fn Relay.take_garble(edit self, lift: Number, sent: Meaning) -> Garble? {
  garble = try drills.garble(sent, try @garble_orders.get(lift))
  @garble_orders.remove(lift)
  garble
}
