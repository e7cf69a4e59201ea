// Runs the built relay on real sockets. It starts in an empty folder, with the program's path in
// PROGRAM and a free port in PORT.
import exec
import io
import net
import settings

const phrase_table: [u8] = embed "../phrases.csv"

fn main() {
  program = Env.get("PROGRAM") else panic("PROGRAM isn't set")
  port = settings.port("PORT") else panic("PORT isn't set")
  io.save("phrases.csv", phrase_table)
  command = exec.any_program(program, ["--listen", "127.0.0.1:{port}", "--phrases", "phrases.csv"])
  :started(server) = exec.start(command, exec.Start { output: :pipe, error: :inherit })
    else panic("the server didn't start")
  if Exec.stream(server, :output)?.next() is none { panic("the server didn't start") }

  station = net.connect("127.0.0.1", port)
  station.add("JOIN 3 top en ann\n".bytes)
  if not (station.next() else []).starts_with("JOINED 3 top\n") { panic("the station didn't join") }

  if exec.stop(server, :term, 10s) is not :exited(0) { panic("the server didn't stop cleanly") }
}
