// Who is at each station, and the lines that each has yet to be sent.
import shared_state { Table, Tx, Visitor }
import tasks
import ./feeds { Feeds }
import ./phrases { Language }
import ./seating { Seating }
import ./seats { End, Name, Number, Seat, TraineeId }

const max_outbox_size = 64 << 10  // A station that falls further behind is disconnected.
const output_added = tasks.Notify.new()

// If `is_last` is set, the connection ends after this text.
pub data Outbox { text: Text = "", is_last: Bool = false }

// The first word of a line that's sent to a station.
pub table Label | word: Str {
  joined        | "JOINED"
  paired        | "PAIRED"
  left          | "LEFT"
  sent          | "SENT"
  hear          | "HEAR"
  means         | "MEANS"
  said_back     | "SAIDBACK"
  wait          | "WAIT"
  garbled       | "GARBLED"
  differs       | "DIFFERS"
  confirmed     | "CONFIRMED"
  running       | "RUNNING"
  canceled      | "CANCELED"
  stop          | "STOP"
  cleared       | "CLEARED"
  withdrawn     | "WITHDRAWN"
  swapping      | "SWAPPING"
  swapped       | "SWAPPED"
  refused       | "ERR"
}

pub data Trainee { name: Name, language: Language }

pub type Stations {
  trainees: Table<TraineeId, Trainee> = Table(),
  outboxes: Table<TraineeId, Outbox> = Table(),
  pub readonly seating: Seating = Seating(),
  pub feeds: Feeds = Feeds(),
}
  // Whoever is seated can be told.
  claim every who: TraineeId { @trainees.has(who) == @outboxes.has(who) }
  // No other step moves anyone.
  claim every method except [swap_ends] {
    every who: TraineeId { @seating.seat_of(who) == (old @seating).seat_of(who) }
  }

pub fn Stations.new() -> Stations { Stations {} }

pub fn Stations.visit_tables(edit self, edit visitor: Visitor) {
  @trainees.visit(edit visitor)
  @outboxes.visit(edit visitor)
  @seating.visit_tables(edit visitor)
  @feeds.visit_tables(edit visitor)
}

// ## Who is where

pub fn Stations.trainee(self, who: TraineeId) -> Trainee? { @trainees.get(who) }

pub fn Stations.seat(edit self, who: TraineeId, take trainee: Trainee) {
  @trainees.put(who, trainee)
  @outboxes.put(who, Outbox {})
}

pub fn Stations.vacate(edit self, edit tx: Tx, who: TraineeId) {
  if @trainees.get(who) is some(trainee) {
    @feeds.show(edit tx, who.lift, () => "GONE {describe(@seating.seat_of(who), trainee)}")
  }

  @trainees.remove(who)
  @outboxes.remove(who)
}

pub fn Stations.swap_ends(edit self, lift: Number) {
  // Just that lift's trainees move, and each keeps their name, language and unsent lines.
  claim every who: TraineeId {
    earlier = (old @seating).seat_of(who)
    @seating.seat_of(who) == if who.lift == lift { earlier.opposite() } else { earlier }
  }

  claim identical(@trainees, old @trainees) and identical(@outboxes, old @outboxes)

  @seating.swap(lift)
}

// ## Their lines

// Whether that id still has the same trainee, whose lines begin with those that were unsent then.
pub spec fn Stations.carries_on(self, earlier: Stations, who: TraineeId) -> Bool {
  @trainees.get(who) == earlier.trainees.get(who)
    and if earlier.outboxes.get(who) is some(unsent) {
      @outboxes.get(who) is some(outbox) and outbox.text.starts_with(unsent.text)
    }
}

// Shows watchers a line from that trainee.
pub fn Stations.show_typed(edit self, edit tx: Tx, who: TraineeId, line: Str) {
  claim identical(self, Stations { ..old self, feeds: @feeds })

  @feeds.show(
    edit tx,
    who.lift,
    () => "TYPED {describe(@seating.seat_of(who), @trainees.at(who))} {line}",
  )
}

fn describe(seat: Seat, trainee: Trainee) -> Text { "{seat.lift} {seat.end.name} {trainee.name}" }

// Queues a line for that trainee, unless their seat is empty, and shows it to watchers.
pub fn Stations.tell(edit self, edit tx: Tx, who: TraineeId, label: Label, rest: Str) {
  // The line goes after those that are queued already, unless the station is being disconnected.
  claim if (old @outboxes).get(who) is some(earlier) {
    @outboxes.get(who) is some(outbox)
      and (outbox.text == earlier.text + "{label.word} {rest}\n" or outbox.is_last)
  }

  claim every other: TraineeId {
    other == who or @outboxes.get(other) == (old @outboxes).get(other)
  }

  // Whether it's disconnected doesn't depend on who watches, and they're shown each line that it's
  // sent.
  claim if (old @outboxes).get(who) is some(earlier) and @outboxes.get(who) is some(outbox) {
    outbox.is_last
        == (earlier.is_last or earlier.text.size + "{label.word} {rest}\n".size > max_outbox_size)
      and (outbox.is_last or Feeds.show(lift: who.lift) returned _)
  }

  claim identical(@trainees, old @trainees)
  claim every anyone: TraineeId { @carries_on(old self, anyone) }

  edit outbox = @outboxes.get_to_edit(who) else return
  if outbox.is_last { return }
  line = "{label.word} {rest}\n"
  outbox.is_last = outbox.text.size + line.size > max_outbox_size
  outbox.text.add(if outbox.is_last { "BYE you fell too far behind\n" } else { line })
  tx.wake_all(output_signal(who.lift))
  if outbox.is_last { return }
  @feeds.show(
    edit tx,
    who.lift,
    () => "TOLD {describe(@seating.seat_of(who), @trainees.at(who))} {label.word} {rest}",
  )
}

// Tells both stations of a lift, each in its own language.
pub fn Stations.tell_both(
  edit self,
  edit tx: Tx,
  lift: Number,
  label: Label,
  rest_in: fn(Language) -> Text,
) {
  claim @have_been_told(lift, label) and identical(@trainees, old @trainees)

  for end in End.all {
    who = @seating.id_at(Seat { lift, end })
    if @trainee(who) is some(trainee) { @tell(edit tx, who, label, rest_in(trainee.language)) }
  }
}

// Whether a line with that label has been queued for everyone at the lift.
pub spec fn Stations.have_been_told(self, lift: Number, label: Label) -> Bool {
  @has_been_told(TraineeId { lift, member: :first }, label)
    and @has_been_told(TraineeId { lift, member: :second }, label)
}

spec fn Stations.has_been_told(self, who: TraineeId, label: Label) -> Bool {
  not @trainees.has(who) or Stations.tell(who: who, label: label) returned _
}

// This is woken when a line is queued for either of the lift's trainees.
pub fn output_signal(lift: Number) -> tasks.Notify { output_added.derive(lift) }

pub fn Stations.has_output(self, who: TraineeId) -> Bool { @outboxes.at(who).text != "" }

pub fn Stations.take_output(edit self, who: TraineeId) -> Outbox {
  replace(edit @outboxes.at_to_edit(who), Outbox {})
}
