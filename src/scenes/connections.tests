// Joining, leaving and being disconnected.
import tasks
import server/scenarios { checkpoint, close, send_sigterm, wait, write_bytes }
import ../main { token, with_server }
import ./steps {
  exchange, flood, is_refused, receive, send, send_garbled, sign_in, with_lift_running, with_pair,
}

with scenarios

// ## Pairing

test "the two ends of a lift are paired, and other lifts hear nothing of it" {
  with_server(() => {
    expect send("cy", "JOIN 4 top en cy") == ["JOINED 4 top", "STOP 0 (the lift is stopped)"]
    expect send("ann", "JOIN 3 bottom en ann")
      == ["JOINED 3 bottom", "STOP 0 (the lift is stopped)"]
    expect send("bea", "join 3 Top FR Béa")
      == ["JOINED 3 top", "STOP 0 (the lift is stopped)", "PAIRED en ann"]
    expect receive("ann") == ["PAIRED fr Béa"]
    expect receive("cy") == []
  })
}

test "a station is freed when its trainee leaves, but not when they're only quiet" {
  with_server(() => {
    _ = send("ann", "JOIN 3 bottom en ann")
    _ = send("bea", "JOIN 3 top en bea")
    wait(1h, jumps: 10)
    expect is_refused(send("early", "JOIN 3 bottom en cy"), "taken")

    close("ann")
    expect receive("bea") == ["LEFT ann", "STOP 1 (ann left)"]
    expect send("cy", "JOIN 3 bottom en cy")
      == ["JOINED 3 bottom", "STOP 1 (the lift is stopped)", "PAIRED en bea"]
  })
}

test "of trainees who ask for one station at once, just one gets it" {
  with_server(() => {
    replies = simulate(only: [], () => tasks.map_index(3, i => send("t{i}", "JOIN 3 top en t{i}")))
    expect replies.count(reply => is_refused(reply, "taken")) == 2
    expect replies.count(reply => reply[0] == "JOINED 3 top") == 1
  })
}

test "a bad first line closes the connection, but a station's typing mistake doesn't" {
  with_server(() => {
    for line in [
      "HELLO",
      "JOIN 3 middle en ann",
      "JOIN 10000 top en ann",
      "JOIN 3 top en a:b",
      "JOIN 3",
    ] {
      reply = write_bytes(line, "{line}\nJOIN 3 top en ann\n", 1s)
      expect reply.bytes().starts_with("ERR join_first ") and reply.is_closed()
    }

    expect is_refused(send("eve", "JOIN 3 top xx eve"), "language")
    _ = send("ann", "JOIN 3 top en ann")
    for _ in 0..2 { expect is_refused(send("ann", "SYA hello"), "unknown") }
  })
}

test "a shutdown doesn't wait for an idle station" {
  with_server(() => {
    _ = send("ann", "JOIN 3 top en ann")
    since = checkpoint()
    send_sigterm()
    expect since.exit_codes() == [0]
    expect checkpoint().at - since.at < 1000
    expect receive("ann") == ["BYE the relay is shutting down"]
  })
}

// ## An instructor's connection

test "an instructor's answers come in order, and before the goodbye" {
  with_server(() => {
    reply = write_bytes("ida", "TEACH {token}\nSCORES\n\nSTOP\n{"x".repeat(1_025)}\n", 1s)
    expect reply.bytes().utf8_lossy()
      == "TEACHING ida\nSCORES 0\nSTOPPED all\nBYE that line is too long\n"
  })
}

test "an instructor who asks for megabytes of answers before reading any gets them all" {
  with_pair(() => {
    sign_in()
    for _ in 0..20 { send_garbled() }
    review = send("ida", "REVIEW 3")
    lines = exchange("ida", "REVIEW 3\n".repeat(3_000))
    expect lines.size == 3_000 * review.size
      and lines.chunks(review.size).all(each => each == review)
  })
}

test "a watcher who has stopped reading doesn't spoil a shutdown" {
  with_lift_running(() => {
    sign_in()
    _ = send("ida", "WATCH 3")
    flood(100)
    since = checkpoint()
    send_sigterm()
    expect since.exit_codes() == [0] and checkpoint().at - since.at <= 4000
  })
}

test "a shutdown doesn't wait for an idle instructor" {
  with_server(() => {
    sign_in()
    since = checkpoint()
    send_sigterm()
    expect since.exit_codes() == [0] and checkpoint().at - since.at < 1000
    expect receive("ida") == ["BYE the relay is shutting down"]
  })
}
