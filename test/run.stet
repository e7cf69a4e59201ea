// Runs the built relay on real sockets, with many lifts at once and the longest lines. It starts in
// an empty folder, with the program's path in PROGRAM and a free port in PORT.
import exec
import io
import net
import settings
import tasks
import server/listener { Connection }

const phrase_table: [u8] = embed "../phrases.csv"
const max_line_size = 1_024
const lifts_at_once = 200
const token: Literal = "0123456789abcdef0123456789abcdef"

fn main() {
  program = Env.get("PROGRAM") else panic("PROGRAM isn't set")
  port = settings.port("PORT") else panic("PORT isn't set")
  io.save("phrases.csv", phrase_table)
  command = exec.any_program(program, ["--listen", "127.0.0.1:{port}", "--phrases", "phrases.csv"])
  instructors = exec.EnvVar { name: "INSTRUCTORS", value: "ida:{token}" }
  :started(server) = exec.start(command, exec.Start {
    output: :pipe,
    error: :inherit,
    settings: [instructors],
  }) else panic("the server didn't start")

  if Exec.stream(server, :output)?.next() is none { panic("the server didn't start") }

  _ = tasks.map_index(
    lifts_at_once,
    lift => with_pair(port, lift, (bottom, top) => exercise(edit bottom, edit top, lift)),
  )
  with_pair(port, 9_999, (bottom, _) => outlast_deaf_partner(edit bottom, 9_999))
  with_pair(port, 9_998, (bottom, _) => outlast_deaf_watcher(port, edit bottom, 9_998))
  stop_every_lift(port)

  if exec.stop(server, :term, 10s) is not :exited(0) { panic("the server didn't stop cleanly") }
}

fn with_pair<E>(port: net.Port, lift: Int, play: fn(edit Connection, edit Connection) fails E) {
  (bottom_socket, top_socket) = (net.connect("127.0.0.1", port), net.connect("127.0.0.1", port))
  var bottom = listener.wrap_outgoing(bottom_socket.id(), 60s)
  var top = listener.wrap_outgoing(top_socket.id(), 60s)
  ask(edit bottom, "JOIN {lift} bottom en ann", "JOINED")
  ask(edit top, "JOIN {lift} top de bea", "PAIRED")
  play(edit bottom, edit top)
}

fn with_instructor<E>(port: net.Port, play: fn(edit Connection) fails E) {
  socket = net.connect("127.0.0.1", port)
  var instructor = listener.wrap_outgoing(socket.id(), 60s)
  ask(edit instructor, "TEACH {token}", "TEACHING ida")
  play(edit instructor)
}

// Takes back all-clears with the longest warnings, restarts the lift, fills its queue with the
// longest instructions, swaps ends and back, and stops it. Then it restarts it again, and stops it
// with such a warning.
fn exercise(edit bottom: Connection, edit top: Connection, lift: Int) {
  ask(edit bottom, "CLEAR 0 lift {lift} all clear", "CLEARED 0 bottom")
  ask(edit bottom, longest("not clear"), "WITHDRAWN 0 bottom")
  read_up_to(edit bottom, "ERR unknown ")
  ask(edit bottom, "CLEAR 0 lift {lift} all clear", "CLEARED 0 bottom")
  ask(edit bottom, "{"\u{1b}b".repeat(507)}not clear!", "WITHDRAWN 0 bottom")
  read_up_to(edit bottom, "ERR unknown ")
  ask(edit bottom, "CLEAR 0 lift {lift} all clear", "CLEARED 0 bottom")
  ask(edit top, "CLEAR 0 Lift {lift} alles frei", "CLEARED 0 top")
  ask(
    edit bottom,
    "{longest("SAY start lift {lift}").first_bytes(1_018)} soon",
    "ERR unknown_word ",
  )
  ask(edit bottom, "SAY start lift {lift}", "SENT 1 ")
  ask(edit top, "BACK 1 Lift {lift} starten", "RUNNING {lift}")
  for id in 2..22 {
    ask(edit bottom, longest("SAY slow lift {lift}"), "SENT {id} ")
  }

  ask(edit bottom, longest("SWAP"), "ERR usage ")
  swap_ends(edit bottom, edit top, lift)
  ask(edit top, longest("BACK 2 Lift {lift} langsam"), "CONFIRMED 2 ")
  swap_ends(edit top, edit bottom, lift)
  ask(edit top, longest("Halt"), "STOP 22 ")
  read_up_to(edit bottom, "CANCELED 21")
  ask(edit top, "BACK 21 Lift {lift} langsam", "ERR not_open ")

  ask(edit bottom, "CLEAR 22 lift {lift} all clear", "CLEARED 22 bottom")
  ask(edit top, "CLEAR 22 Lift {lift} alles frei", "CLEARED 22 top")
  ask(edit bottom, "SAY start lift {lift}", "SENT 23 ")
  ask(edit top, "BACK 23 Lift {lift} starten", "RUNNING {lift}")
  ask(edit bottom, longest("not clear"), "STOP 24 ")
}

fn swap_ends(edit bottom: Connection, edit top: Connection, lift: Int) {
  ask(edit bottom, "SWAP", "SWAPPING ")
  ask(edit top, "SWAP", "SWAPPED {lift} bottom")
  read_up_to(edit bottom, "SWAPPED {lift} top")
}

// A station that never reads is dropped, and its partner's stops pass all the while.
fn outlast_deaf_partner(edit station: Connection, lift: Int) {
  loop {
    station.send("{longest("stop lift {lift}")}\n")
    loop {
      line = station.read_line(4 * max_line_size)
      if line == "LEFT bea" { return }
      if line.starts_with("MEANS ") { break }
    }
  }
}

// A watcher who never reads holds up no stop, not even her own. She's shown some 20 MB, which is
// more than the system will buffer for her.
fn outlast_deaf_watcher(port: net.Port, edit station: Connection, lift: Int) {
  with_instructor(port, watcher => {
    ask(edit watcher, "WATCH {lift}", "WATCHING ")
    for _ in 0..1_000 {
      station.send("{"#".repeat(max_line_size)}\n".repeat(20))
      for _ in 0..20 { read_up_to(edit station, "ERR unknown ") }
    }

    ask(edit station, "stop", "STOP 1 ann: ")
    watcher.send("STOP {lift}\n")
    watcher.flush()
    read_up_to(edit station, "STOP 2 instructor ida: ")
  })
}

// An instructor watches every lift, while many fill up with the longest instructions. Her longest
// stop then cancels them all, and she's shown every line of that.
fn stop_every_lift(port: net.Port) {
  with_instructor(port, instructor => {
    for lift in 0..=9_999 { ask(edit instructor, "WATCH {lift}", "WATCHING {lift} ") }
    _ = tasks.all(
      () => {
        for _ in 0..lifts_at_once { read_told(edit instructor, "SENT 20 ") }
        instructor.send("{longest("Halt")}\n")
        for _ in 0..2 * 20 * lifts_at_once { read_told(edit instructor, "CANCELED ") }
        read_up_to(edit instructor, "STOPPED all")
      },
      () => tasks.map_index(lifts_at_once, i => {
        with_pair(
          port,
          1_000 + i,
          (bottom, top) => fill_until_stopped(edit bottom, edit top, 1_000 + i),
        )
      }),
    )
  })
}

fn fill_until_stopped(edit bottom: Connection, edit top: Connection, lift: Int) {
  for id in 1..=20 {
    ask(edit bottom, "SAY check lift {lift}".pad_end(max_line_size, '!'), "SENT {id} ")
  }

  read_up_to(edit bottom, "STOP 21 instructor ida: ")
  read_up_to(edit top, "CANCELED 20")
}

// Reads until the watcher is shown that some station was sent such a line.
fn read_told(edit watcher: Connection, start: Str) {
  loop {
    line = watcher.read_line(4 * max_line_size)
    if line.starts_with("TOLD ") and line.contains(" {start}") { return }
  }
}

fn longest(start: Str) -> Text {
  "{start} {"lift ".repeat(max_line_size).first_bytes(max_line_size - start.size - 1)}"
}

fn ask(edit station: Connection, line: Str, reply: Str) {
  station.send("{line}\n")
  read_up_to(edit station, reply)
}

fn read_up_to(edit station: Connection, start: Str) {
  loop {
    line = station.read_line(4 * max_line_size).utf8_lossy()
    if line.starts_with(start) { return }
    if line.starts_with("ERR ") { panic("expected {start}, but got {line}") }
  }
}
