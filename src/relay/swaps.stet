// How two trainees change ends, and how each one's connection finds their seat.
part of relay

fn Relay.ask_to_swap(edit self, edit tx: Tx, seat: Seat) {
  claim fails == ((old @stations).trainee(seat.opposite()) is none)
  claim if fails { identical(self, old self) }

  // Just this lift's two trainees move, and only if the partner's offer stood.
  spec is_agreed = succeeds and (old @lifts).at(seat.lift).swap_offered_by == seat.end.other()
  claim every earlier: Seat {
    @seat_since(old self, earlier)
      == if is_agreed and earlier.lift == seat.lift { earlier.opposite() } else { earlier }
  }

  // Every connection still finds its own trainee, and their unsent lines ahead of any new one.
  claim every link: Link {
    @stations.carries_on(@seat_of(link), old @stations, (old self).seat_of(link))
  }

  claim if succeeds {
    @stations.have_been_told(seat.lift, if is_agreed { :swapped } else { :swapping })
  }

  claim Stations.tell.calls.size <= 2
  claim @is_stopped(seat.lift) == (old self).is_stopped(seat.lift)
  claim @is_cleared_at(seat) == (old self).is_cleared_at(seat)
  claim every trainee: Seat {
    if (old self).needs_all_clear_from(trainee) {
      @needs_all_clear_from(@seat_since(old self, trainee))
    }
  }

  if @stations.trainee(seat.opposite()) is none { fail Refusal.alone }
  if not @lifts.at_to_edit(seat.lift).ask_to_swap(seat.end) {
    name = @trainee(seat).name
    return @stations.tell_both(edit tx, seat.lift, :swapping, _ => "{name}")
  }

  @stations.swap_ends(seat.lift)
  @stations.tell(edit tx, Seat { lift: seat.lift, end: :bottom }, :swapped, "{seat.lift} bottom")
  @stations.tell(edit tx, Seat { lift: seat.lift, end: :top }, :swapped, "{seat.lift} top")
}

fn Relay.is_swapped(self, lift: Number) -> Bool { @lifts.get(lift)?.is_swapped == true }

pub fn Relay.link_at(self, seat: Seat) -> Link {
  // Each seat has just one link, so no two connections are ever given the same seat.
  claim every link: Link { (@seat_of(link) == seat) == (link == result) }

  Link { lift: seat.lift, home: if @is_swapped(seat.lift) { seat.end.other() } else { seat.end } }
}

// Use the seat in the same change or read, since the partner's SWAP may come at any wait.
pub fn Relay.seat_of(self, link: Link) -> Seat {
  Seat { lift: link.lift, end: if @is_swapped(link.lift) { link.home.other() } else { link.home } }
}

// Where the trainee who was in that seat is now.
spec fn Relay.seat_since(self, earlier: Relay, seat: Seat) -> Seat {
  if @is_swapped(seat.lift) == earlier.is_swapped(seat.lift) { seat } else { seat.opposite() }
}
