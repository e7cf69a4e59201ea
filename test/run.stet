// Runs the built relay on real sockets, with many lifts at once and the longest lines. It starts in
// an empty folder, with the program's path in PROGRAM and a free port in PORT.
import exec
import io
import net
import settings
import tasks
import server/listener { Connection }

const phrase_table: [u8] = embed "../phrases.csv"
const max_line_size = 1_024
const lifts_at_once = 200

fn main() {
  program = Env.get("PROGRAM") else panic("PROGRAM isn't set")
  port = settings.port("PORT") else panic("PORT isn't set")
  io.save("phrases.csv", phrase_table)
  command = exec.any_program(program, ["--listen", "127.0.0.1:{port}", "--phrases", "phrases.csv"])
  :started(server) = exec.start(command, exec.Start { output: :pipe, error: :inherit })
    else panic("the server didn't start")
  if Exec.stream(server, :output)?.next() is none { panic("the server didn't start") }

  _ = tasks.map_index(
    lifts_at_once,
    lift => with_pair(port, lift, (bottom, top) => exercise(edit bottom, edit top, lift)),
  )
  with_pair(port, 9_999, (bottom, _) => outlast_deaf_partner(edit bottom, 9_999))

  if exec.stop(server, :term, 10s) is not :exited(0) { panic("the server didn't stop cleanly") }
}

fn with_pair(
  port: net.Port,
  lift: Int,
  play: fn(edit Connection, edit Connection) fails listener.EndReason,
) {
  (bottom_socket, top_socket) = (net.connect("127.0.0.1", port), net.connect("127.0.0.1", port))
  var bottom = listener.wrap_outgoing(bottom_socket.id(), 60s)
  var top = listener.wrap_outgoing(top_socket.id(), 60s)
  ask(edit bottom, "JOIN {lift} bottom en ann", "JOINED")
  ask(edit top, "JOIN {lift} top de bea", "PAIRED")
  play(edit bottom, edit top)
}

// Holds the lift with the longest warning, restarts it, fills its queue with the longest
// instructions, and stops it. Then it restarts it again, and stops it with that warning.
fn exercise(edit bottom: Connection, edit top: Connection, lift: Int) {
  ask(edit bottom, "CLEAR 0 lift {lift} all clear", "CLEARED 0 bottom")
  ask(edit bottom, longest("not clear"), "WITHDRAWN 0 bottom")
  read_up_to(edit bottom, "ERR unknown ")
  ask(edit bottom, "CLEAR 0 lift {lift} all clear", "CLEARED 0 bottom")
  ask(edit top, "CLEAR 0 Lift {lift} alles frei", "CLEARED 0 top")
  ask(
    edit bottom,
    "{longest("SAY start lift {lift}").first_bytes(1_018)} soon",
    "ERR unknown_word ",
  )
  ask(edit bottom, "SAY start lift {lift}", "SENT 1 ")
  ask(edit top, "BACK 1 Lift {lift} starten", "RUNNING {lift}")
  for id in 2..22 {
    ask(edit bottom, longest("SAY slow lift {lift}"), "SENT {id} ")
  }

  ask(edit top, longest("BACK 2 Lift {lift} langsam"), "CONFIRMED 2 ")
  ask(edit top, longest("Halt"), "STOP 22 ")
  read_up_to(edit bottom, "CANCELED 21")
  ask(edit top, "BACK 21 Lift {lift} langsam", "ERR not_open ")

  ask(edit bottom, "CLEAR 22 lift {lift} all clear", "CLEARED 22 bottom")
  ask(edit top, "CLEAR 22 Lift {lift} alles frei", "CLEARED 22 top")
  ask(edit bottom, "SAY start lift {lift}", "SENT 23 ")
  ask(edit top, "BACK 23 Lift {lift} starten", "RUNNING {lift}")
  ask(edit bottom, longest("not clear"), "STOP 24 ")
}

// A station that never reads is dropped, and its partner's stops pass all the while.
fn outlast_deaf_partner(edit station: Connection, lift: Int) {
  loop {
    station.send("{longest("stop lift {lift}")}\n")
    loop {
      line = station.read_line(4 * max_line_size)
      if line == "LEFT bea" { return }
      if line.starts_with("MEANS ") { break }
    }
  }
}

fn longest(start: Str) -> Text {
  "{start} {"lift ".repeat(max_line_size).first_bytes(max_line_size - start.size - 1)}"
}

fn ask(edit station: Connection, line: Str, reply: Str) {
  station.send("{line}\n")
  read_up_to(edit station, reply)
}

fn read_up_to(edit station: Connection, start: Str) {
  loop {
    line = station.read_line(4 * max_line_size).utf8_lossy()
    if line.starts_with(start) { return }
    if line.starts_with("ERR ") { panic("expected {start}, but got {line}") }
  }
}
