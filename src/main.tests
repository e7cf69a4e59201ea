// These tests run the real main on a simulated network and clock, so a wait takes no time and a
// race can be repeated.
import tasks
import server/scenarios { checkpoint, close, send_sigterm, wait, write_bytes }

with scenarios

fn with_server(scenario: fn()) {
  scenarios.run(main, settings: ["--listen", "127.0.0.1:8090"], scenario)
}

// Sends a line on the named connection, which stays open, and returns the lines that arrive.
fn send(connection: Str, line: Str) -> List<Text> { exchange(connection, "{line}\n") }

fn receive(connection: Str) -> List<Text> { exchange(connection, "") }

fn exchange(connection: Str, text: Str) -> List<Text> {
  write_bytes(connection, text, 200ms).bytes().utf8_lossy().lines().map(line => "{line}")
}

fn is_refused(lines: [Text], code: Str) -> Bool {
  lines is [line] and line.starts_with("ERR {code} ")
}

// ## Pairing

test "the two ends of a lift are paired, and other lifts hear nothing of it" {
  with_server(() => {
    expect send("cy", "JOIN 4 top cy") == ["JOINED 4 top"]
    expect send("ann", "JOIN 3 bottom ann") == ["JOINED 3 bottom"]
    expect send("bea", "join 3 Top Béa") == ["JOINED 3 top", "PAIRED ann"]
    expect receive("ann") == ["PAIRED Béa"]
    expect receive("cy") == []
  })
}

test "a station is freed when its trainee leaves, but not when they're only quiet" {
  with_server(() => {
    _ = send("ann", "JOIN 3 bottom ann")
    _ = send("bea", "JOIN 3 top bea")
    wait(1h, jumps: 10)
    expect is_refused(send("early", "JOIN 3 bottom cy"), "taken")

    close("ann")
    expect receive("bea") == ["LEFT ann"]
    expect send("cy", "JOIN 3 bottom cy") == ["JOINED 3 bottom", "PAIRED bea"]
  })
}

test "of trainees who ask for one station at once, just one gets it" {
  with_server(() => {
    replies = simulate(only: [], () => tasks.map_index(3, i => send("t{i}", "JOIN 3 top t{i}")))
    expect replies.count(reply => is_refused(reply, "taken")) == 2
    expect replies.count(reply => reply[0] == "JOINED 3 top") == 1
  })
}

test "a bad first line closes the connection, but a station's typing mistake doesn't" {
  with_server(() => {
    for line in ["HELLO", "JOIN 3 middle ann", "JOIN 10000 top ann", "JOIN 3 top a:b", "JOIN 3"] {
      reply = write_bytes(line, "{line}\nJOIN 3 top ann\n", 1s)
      expect reply.bytes().starts_with("ERR join_first ") and reply.is_closed()
    }

    _ = send("ann", "JOIN 3 top ann")
    for _ in 0..2 { expect is_refused(send("ann", "SYA hello"), "unknown") }
  })
}

test "a shutdown doesn't wait for an idle station" {
  with_server(() => {
    _ = send("ann", "JOIN 3 top ann")
    since = checkpoint()
    send_sigterm()
    expect since.exit_codes() == [0]
    expect checkpoint().at - since.at < 1000
    expect receive("ann") == ["BYE the relay is shutting down"]
  })
}
