// Who is at each station, and the lines that each has yet to be sent.
import shared_state { Table, Tx, Visitor }
import tasks
import ./feeds { Feeds }
import ./phrases { Language }
import ./seats { End, Name, Number, Seat }

const max_outbox_size = 64 << 10  // A station that falls further behind is disconnected.
const output_added = tasks.Notify.new()

// If `is_last` is set, the connection ends after this text.
pub data Outbox { text: Text = "", is_last: Bool = false }

// The first word of a line that's sent to a station.
pub table Label | word: Str {
  joined        | "JOINED"
  paired        | "PAIRED"
  left          | "LEFT"
  sent          | "SENT"
  hear          | "HEAR"
  means         | "MEANS"
  said_back     | "SAIDBACK"
  wait          | "WAIT"
  garbled       | "GARBLED"
  differs       | "DIFFERS"
  confirmed     | "CONFIRMED"
  running       | "RUNNING"
  canceled      | "CANCELED"
  stop          | "STOP"
  cleared       | "CLEARED"
  withdrawn     | "WITHDRAWN"
  swapping      | "SWAPPING"
  swapped       | "SWAPPED"
  refused       | "ERR"
}

pub data Trainee { name: Name, language: Language }

pub type Stations {
  trainees: Table<Seat, Trainee> = Table(),
  outboxes: Table<Seat, Outbox> = Table(),
  pub feeds: Feeds = Feeds(),
}
  // Whoever is seated can be told.
  claim every seat: Seat { @trainees.has(seat) == @outboxes.has(seat) }

pub fn Stations.new() -> Stations { Stations {} }

pub fn Stations.visit_tables(edit self, edit visitor: Visitor) {
  @trainees.visit(edit visitor)
  @outboxes.visit(edit visitor)
  @feeds.visit_tables(edit visitor)
}

pub fn Stations.trainee(self, seat: Seat) -> Trainee? { @trainees.get(seat) }

pub fn Stations.seat(edit self, seat: Seat, take trainee: Trainee) {
  @trainees.put(seat, trainee)
  @outboxes.put(seat, Outbox {})
}

pub fn Stations.vacate(edit self, edit tx: Tx, seat: Seat) {
  if @trainees.get(seat) is some(trainee) {
    @feeds.show(edit tx, seat.lift, () => "GONE {describe(seat, trainee)}")
  }

  @trainees.remove(seat)
  @outboxes.remove(seat)
}

// Has a lift's two trainees change seats, each with the lines that they have yet to be sent.
pub fn Stations.swap_ends(edit self, lift: Number) {
  claim every seat: Seat {
    from = if seat.lift == lift { seat.opposite() } else { seat }
    @trainees.get(seat) == (old @trainees).get(from)
      and @outboxes.get(seat) == (old @outboxes).get(from)
  }

  swap_rows(edit @trainees, lift)
  swap_rows(edit @outboxes, lift)
}

fn swap_rows<Row: Copy + Owned>(edit rows: Table<Seat, Row>, lift: Number) {
  (bottom, top) = (Seat { lift, end: :bottom }, Seat { lift, end: :top })
  (from_bottom, from_top) = (copy rows.at(bottom), copy rows.at(top))
  rows.put(bottom, from_top)
  rows.put(top, from_bottom)
}

// Whether the seat has the trainee who was in `from`, and begins with the lines that were there.
pub spec fn Stations.carries_on(self, seat: Seat, earlier: Stations, from: Seat) -> Bool {
  @trainees.get(seat) == earlier.trainees.get(from)
    and if earlier.outboxes.get(from) is some(unsent) {
      @outboxes.get(seat) is some(outbox) and outbox.text.starts_with(unsent.text)
    }
}

// Shows watchers a line from the trainee in that seat.
pub fn Stations.show_typed(edit self, edit tx: Tx, seat: Seat, line: Str) {
  claim identical(self, Stations { ..old self, feeds: @feeds })

  @feeds.show(edit tx, seat.lift, () => "TYPED {describe(seat, @trainees.at(seat))} {line}")
}

fn describe(seat: Seat, trainee: Trainee) -> Text { "{seat.lift} {seat.end.name} {trainee.name}" }

// Queues a line for whoever is in the seat, if anyone is, and shows it to watchers.
pub fn Stations.tell(edit self, edit tx: Tx, seat: Seat, label: Label, rest: Str) {
  // The line goes after those that are queued already, unless the station is being disconnected.
  claim if (old @outboxes).get(seat) is some(earlier) {
    @outboxes.get(seat) is some(outbox)
      and (outbox.text == earlier.text + "{label.word} {rest}\n" or outbox.is_last)
  }

  claim every other: Seat {
    other == seat or @outboxes.get(other) == (old @outboxes).get(other)
  }

  // Whether it's disconnected doesn't depend on who watches, and they're shown each line that it's
  // sent.
  claim if (old @outboxes).get(seat) is some(earlier) and @outboxes.get(seat) is some(outbox) {
    outbox.is_last
        == (earlier.is_last or earlier.text.size + "{label.word} {rest}\n".size > max_outbox_size)
      and (outbox.is_last or Feeds.show(lift: seat.lift) returned _)
  }

  claim identical(@trainees, old @trainees)
  claim every any_seat: Seat { @carries_on(any_seat, old self, any_seat) }

  edit outbox = @outboxes.get_to_edit(seat) else return
  if outbox.is_last { return }
  line = "{label.word} {rest}\n"
  outbox.is_last = outbox.text.size + line.size > max_outbox_size
  outbox.text.add(if outbox.is_last { "BYE you fell too far behind\n" } else { line })
  tx.wake_all(output_signal(seat.lift))
  if outbox.is_last { return }
  @feeds.show(
    edit tx,
    seat.lift,
    () => "TOLD {describe(seat, @trainees.at(seat))} {label.word} {rest}",
  )
}

// Tells both stations of a lift, each in its own language.
pub fn Stations.tell_both(
  edit self,
  edit tx: Tx,
  lift: Number,
  label: Label,
  rest_in: fn(Language) -> Text,
) {
  claim @have_been_told(lift, label) and identical(@trainees, old @trainees)

  for end in End.all {
    seat = Seat { lift, end }
    if @trainee(seat) is some(trainee) { @tell(edit tx, seat, label, rest_in(trainee.language)) }
  }
}

// Whether a line with that label has been queued for everyone at the lift.
pub spec fn Stations.have_been_told(self, lift: Number, label: Label) -> Bool {
  @has_been_told(Seat { lift, end: :bottom }, label)
    and @has_been_told(Seat { lift, end: :top }, label)
}

spec fn Stations.has_been_told(self, seat: Seat, label: Label) -> Bool {
  not @trainees.has(seat) or Stations.tell(seat: seat, label: label) returned _
}

// This is woken when a line is queued for either end, since a trainee's may change while they wait.
pub fn output_signal(lift: Number) -> tasks.Notify { output_added.derive(lift) }

pub fn Stations.has_output(self, seat: Seat) -> Bool { @outboxes.at(seat).text != "" }

pub fn Stations.take_output(edit self, seat: Seat) -> Outbox {
  replace(edit @outboxes.at_to_edit(seat), Outbox {})
}
