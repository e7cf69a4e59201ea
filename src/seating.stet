// Which trainee is at which end. Everything else goes by TraineeId, so a swap moves nothing else.
import shared_state { Table, Visitor }
import ./seats { End, Member, Number, Seat, TraineeId }

// The first member is at the bottom until their lift has a swap.
pub type Seating { at_bottom: Table<Number, Member> = Table() }

pub fn Seating.new() -> Seating { Seating {} }

pub fn Seating.visit_tables(edit self, edit visitor: Visitor) { @at_bottom.visit(edit visitor) }

// Use the seat in the same change or read, since a swap may come at any wait.
pub fn Seating.seat_of(self, who: TraineeId) -> Seat {
  end: End = if who.member == @member_at_bottom(who.lift) { :bottom } else { :top }
  Seat { lift: who.lift, end }
}

pub fn Seating.id_at(self, seat: Seat) -> TraineeId {
  // Each seat has just one id, so no two connections are ever given the same seat.
  claim every who: TraineeId { (@seat_of(who) == seat) == (who == result) }

  at_bottom = TraineeId { lift: seat.lift, member: @member_at_bottom(seat.lift) }
  if seat.end is :bottom { at_bottom } else { at_bottom.partner() }
}

fn Seating.member_at_bottom(self, lift: Number) -> Member { @at_bottom.get(lift) else :first }

pub fn Seating.swap(edit self, lift: Number) {
  @at_bottom.put(lift, @member_at_bottom(lift).other())
}
