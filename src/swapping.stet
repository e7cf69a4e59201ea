// How two trainees change ends, and how each one's connection finds their seat.
part of relay

fn Relay.ask_to_swap(edit self, edit tx: Tx, seat: Seat) {
  if @stations.trainee(seat.opposite()) is none { fail Refusal.alone }
  if not @lifts.at_to_edit(seat.lift).ask_to_swap(seat.end) {
    name = @trainee(seat).name
    return @stations.tell_both(edit tx, seat.lift, :swapping, _ => "{name}")
  }

  @stations.swap_ends(seat.lift)
  for end in End.all {
    @stations.tell(edit tx, Seat { lift: seat.lift, end }, :swapped, "{seat.lift} {end.name}")
  }
}

fn Relay.is_swapped(self, lift: Number) -> Bool { @lifts.get(lift)?.is_swapped == true }

pub fn Relay.link_at(self, seat: Seat) -> Link {
  Link { lift: seat.lift, home: if @is_swapped(seat.lift) { seat.end.other() } else { seat.end } }
}

// Use the seat in the same change or read, since the partner's SWAP may come at any wait.
pub fn Relay.seat_of(self, link: Link) -> Seat {
  Seat { lift: link.lift, end: if @is_swapped(link.lift) { link.home.other() } else { link.home } }
}
