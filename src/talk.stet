// Handles one connection: it reads each line, has the relay act on it, and sends what's queued.
import net
import shared_state
import tasks
import server/auth_throttle
import server/config
import server/listener
import ./feeds { FeedId }
import ./lifts { Lift }
import ./phrases
import ./protocol { Join }
import ./reading
import ./refusal { Refusal }
import ./relay { Relay, Shared }
import ./seats { TraineeId }
import ./stations { Outbox, Stations, Trainee }
import ./terminal

const max_line_size = 1_024

pub const options: listener.Options = listener.Options {
  shutdown_timeout: 4s,
  write_timeout: 10s,
  files_per_connection: 0,
  memory_per_connection: 160 << 10,  // A full outbox, and another that's being sent.
  // A cap on memory would undo a stop that reaches enough stations and watchers. What a connection
  // holds otherwise is bounded by the sizes of its lines and its outbox or feed.
  limits: tasks.Limits { cpu: :per_slice(10s) },
}

pub fn handle_connection(
  edit connection: listener.Connection,
  table: phrases.Table,
  instructors: config.Tokens,
) {
  connection.mark_idle()
  line = terminal.printable(table, connection.read_line(max_line_size))

  // A refused first line closes the connection, since the client may speak some other protocol.
  {
    match protocol.parse_opening(line) {
      :join(join) => serve_station(edit connection, table, join)
      :teach(token) => serve_instructor(edit connection, table, instructors, token)
    }
  } catch Refusal(refusal) {
    connection.send("{refusal.line()}\n")
  }
}

// However a station's connection ends, even in a panic, this is dropped and its seat is freed.
unique type Presence { who: TraineeId } cleanup leave(who)

fn leave(who: TraineeId) {
  claim Relay.leave returned _
  claim before Relay.leave(_, _, leaver) { leaver == who }

  shared_state.change(Shared, (state, tx) => state.leave(edit tx, who))
}

fn serve_station(edit connection: listener.Connection, table: phrases.Table, join: Join) {
  // Once a station has been served, it leaves its seat, whether its connection ends or fails.
  claim Stations.take_output never called
    or any Relay.join(_, _, joined, _) returned own { joined == join.seat and leave(own) called }

  Join { seat, language, name } = join
  if not table.languages.has(language) { fail Refusal.language }
  who = shared_state.change(Shared, (state, tx) => {
    state.join(edit tx, seat, Trainee { name, language })
  })

  presence = Presence { who }
  connection.idle_timeout = forever  // A station may only listen. TCP keepalive drops a dead one.
  loop {
    outbox = take_output(presence.who)
    connection.send(outbox.text)
    if outbox.is_last { return }

    connection.mark_idle()
    line = connection.read_line_or(
      max_line_size,
      stations.output_signal(who.lift),
      () => shared_state.read(Shared, state => state.stations.has_output(who)),
    ) else continue

    obey(table, who, terminal.printable(table, line))
  }
}

fn take_output(who: TraineeId) -> Outbox {
  shared_state.change(Shared, (state, _) => state.stations.take_output(who))
}

fn obey(table: phrases.Table, who: TraineeId, line: Str) {
  if line.is_blank() { return }
  shared_state.change(Shared, (state, tx) => state.obey(edit tx, table, who, line))
}

// However an instructor's connection ends, this is dropped and their feed is closed.
unique type Session { feed: FeedId } cleanup close_feed(feed)

fn close_feed(feed: FeedId) {
  shared_state.change(Shared, (state, tx) => state.stations.feeds.close(edit tx, feed))
}

fn serve_instructor(
  edit connection: listener.Connection,
  table: phrases.Table,
  instructors: config.Tokens,
  token: Str,
) {
  // An instructor can't clear or start a lift.
  claim never uses Lift.give_all_clear
  claim never uses Lift.say_back

  name = match auth_throttle.verify_token_text(connection.socket, token, instructors) {
    :valid(owner) => owner
    :invalid => fail Refusal.denied
    :try_later => fail Refusal.try_later
  }

  connection.send("TEACHING {name}\n")
  connection.flush()
  connection.idle_timeout = forever  // An exercise may run for a long time before its review.
  session = Session { feed: shared_state.change(Shared, (state, _) => state.stations.feeds.open()) }

  // Another task does the writing, so that a stop is read even while the instructor is behind.
  socket = connection.socket
  (reason, was_all_sent) = tasks.all(
    () => take_orders(edit connection, table, name, session.feed),
    () => send_feed(socket, session.feed),
  )
  if not was_all_sent { fail listener.EndReason.aborted }
  if reason is some(ending) { fail ending }
}

// Returns why reading failed, or none if the feed was closed first. To fail here would cancel the
// sending of the last answers.
fn take_orders(
  edit connection: listener.Connection,
  table: phrases.Table,
  name: Str,
  feed: FeedId,
) -> listener.EndReason? {
  loop {
    next = next_order(edit connection, table, feed) catch reason {
      shared_state.change(Shared, (state, tx) => state.stations.feeds.finish(edit tx, feed))
      return reason
    }

    line = try next
    if line.is_blank() { continue }

    // Nothing waits between these two, so WATCHING comes before the watch's first line.
    reply = answer_order(table, name, feed, line) catch refusal { refusal.line() }
    shared_state.change(Shared, (state, tx) => state.stations.feeds.answer(edit tx, feed, reply))
  }
}

// Returns none once the feed is closed.
fn next_order(edit connection: listener.Connection, table: phrases.Table, feed: FeedId) -> Text? {
  signal = feeds.signal(feed)
  has_room = signal.wait_until(
    forever,
    () => shared_state.read(Shared, state => state.stations.feeds.has_room_for_answer(feed)),
  )
  if not has_room { fail listener.EndReason.aborted }

  connection.mark_idle()
  line = try connection.read_line_or(
    max_line_size,
    signal,
    () => shared_state.read(Shared, state => not state.stations.feeds.is_open(feed)),
  )
  terminal.printable(table, line)
}

// Sends the feed up to its end, and closes it. Returns false if a write failed.
fn send_feed(socket: net.ConnId, feed: FeedId) -> Bool {
  var was_sent = true
  while feeds.signal(feed).wait_until(
    forever,
    () => shared_state.read(Shared, state => state.stations.feeds.has_output(feed)),
  ) {
    var output =
      shared_state.change(Shared, (state, tx) => state.stations.feeds.take_output(edit tx, feed))
    while was_sent and output.take_piece() is some(piece) {
      was_sent = net.write_counted(socket, piece, options.write_timeout).0 is :sent
    }

    if output.is_last or not was_sent { break }
  }

  close_feed(feed)
  was_sent
}

// Acts on an instructor's line, and returns what to tell them.
fn answer_order(table: phrases.Table, name: Str, feed: FeedId, line: Str) -> Text {
  // A line that's read as a stop is carried out, and never refused.
  claim after reading.read_order(_, _) returned order {
    if order is :stop(lift) { succeeds and Relay.order_stop(named: lift) returned _ }
  }

  match reading.read_order(table, line) {
    :review(lift) => shared_state.read(Shared, state => state.review(lift))
    :scores => shared_state.read(Shared, state => state.scores.report())
    :garble(lift, noun) => {
      shared_state.change(Shared, (state, _) => state.order_garble(lift, noun))
      "GARBLING {lift} {if noun is some(chosen) { chosen.name } else { "off" }}"
    }
    :watch(lift) => shared_state.change(Shared, (state, _) => {
      state.stations.feeds.watch(feed, lift)
      "WATCHING {lift} {state.status(lift)}"
    })
    :unwatch(lift) => {
      shared_state.change(Shared, (state, _) => state.stations.feeds.unwatch(feed, lift))
      "WATCHING {lift} off"
    }
    :stop(named) => {
      stopped = shared_state.change(
        Shared,
        (state, tx) => state.order_stop(edit tx, table, name, line, named),
      )
      if stopped is some(lift) { "STOPPED {lift}" } else { "STOPPED all" }
    }
  }
}

// Gives each verdict that was held for a sender, once their time to object is up.
pub fn end_holds(table: phrases.Table) {
  tasks.workers(
    max_tasks: 1,
    () => relay.verdict_held.wait_for_item(
      () => shared_state.change(Shared, (state, _) => state.next_held_verdict())
    ),
    hold => if tasks.sleep(hold.due - Clock.monotonic()) is :woke {
      shared_state.change(Shared, (state, tx) => state.end_hold(edit tx, table, hold))
    },
  )
}

pub fn send_goodbye(socket: net.Conn, reason: listener.EndReason) {
  match reason {
    :full => _ = Net.write(socket, "BYE the relay is full\n")
    :draining => _ = Net.write(socket, "BYE the relay is shutting down\n")
    :too_long => _ = Net.write(socket, "BYE that line is too long\n")
    :idle | :stopped(_) | :closed | :aborted => {}
  }
}
