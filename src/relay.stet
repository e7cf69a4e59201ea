// The state that all connections share, and what each command does to it. A change runs on a draft,
// so a command that's refused leaves the state as it was and sends nothing.
import shared_state { SharedState, Tx, Visitor }
import ./refusal { Refusal }
import ./seats { Seat }
import ./stations { Stations, Trainee }

pub shared port Shared = SharedState<Relay>

pub type Relay { pub stations: Stations = Stations() }

fn Relay.visit_tables(edit self, edit visitor: Visitor) { @stations.visit_tables(edit visitor) }

pub fn new() -> SharedState<Relay> { shared_state.new(Relay {}, Relay.visit_tables) }

// ## Pairing

pub fn Relay.join(edit self, edit tx: Tx, seat: Seat, trainee: Trainee) {
  if @stations.trainee(seat) is not none { fail Refusal.taken }
  @stations.seat(seat, trainee)
  @stations.tell(edit tx, seat, "JOINED {seat.lift} {seat.end.name}")

  partner = @stations.trainee(seat.opposite()) else return
  @stations.tell(edit tx, seat, "PAIRED {partner.name}")
  @stations.tell(edit tx, seat.opposite(), "PAIRED {trainee.name}")
}

pub fn Relay.leave(edit self, edit tx: Tx, seat: Seat) {
  name = @trainee(seat).name
  @stations.vacate(seat)
  @stations.tell(edit tx, seat.opposite(), "LEFT {name}")
}

fn Relay.trainee(self, seat: Seat) -> Trainee {
  @stations.trainee(seat) else panic("someone is in that seat")
}
