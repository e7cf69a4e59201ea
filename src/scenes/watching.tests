// What an instructor who watches a lift is shown.
import tasks
import server/scenarios { close, wait, write_bytes }
import ../main { with_server }
import ./steps {
  after_prefix, both_running, flood, is_refused, labels, order_garble, receive, score, send,
  send_bytes, sign_in, with_lift_running, with_verdict_held,
}

with scenarios

test "an instructor can watch a lift before anyone joins it, until they call that off" {
  with_server(() => {
    sign_in()
    expect send("ida", "SCORES") == ["SCORES 0"]
    expect send("ida", "WATCH 3") == ["WATCHING 3 stopped bottom= top="]
    expect send("ida", "STOP 3") == ["STOPPED all"]
    _ = send("ann", "JOIN 3 bottom en ann")
    expect receive("ida")
      == ["TOLD 3 bottom ann JOINED 3 bottom", "TOLD 3 bottom ann STOP 0 (the lift is stopped)"]
    for line in ["WATCH 3", "SCORES"] {
      reply = send("ann", line)
      expect is_refused(reply, "unknown")
      expect receive("ida") == ["TYPED 3 bottom ann {line}", "TOLD 3 bottom ann {reply[0]}"]
    }

    expect is_refused(send("eve", "JOIN 3 bottom en eve"), "taken")
    expect is_refused(send("flo", "WATCH 3"), "join_first")
    expect send("ida", "watch 3") == ["WATCHING 3 stopped bottom=ann top="]
    close("ann")
    expect receive("ida") == ["GONE 3 bottom ann"]
    for _ in 0..2 { expect send("ida", "WATCH 3 off") == ["WATCHING 3 off"] }
    _ = send("ann", "JOIN 3 bottom en ann")
    expect is_refused(send("ida", "WATCH 10000"), "teach_usage")
  })
}

test "a watcher sees both sides of a drill once, even after asking twice" {
  with_lift_running(() => {
    sign_in()
    order_garble("chair")
    for _ in 0..2 { expect send("ida", "WATCH 3") == [both_running] }
    _ = send("ann", "SAY check chair 12 on lift 3")
    expect receive("ida") == [
      "TYPED 3 bottom ann SAY check chair 12 on lift 3",
      "TOLD 3 bottom ann SENT 2 check, lift 3, chair 12",
      "TOLD 3 top bea HEAR 2 check chair 21 on lift 3",
      "TOLD 3 top bea MEANS 2 prüfen, Lift 3, Sessel 21",
    ]
    _ = send("bea", "BACK 2 Sessel 21 an Lift 3 prüfen")
    expect receive("ida").last() == "TOLD 3 top bea WAIT 2"
    wait(10s)
    expect receive("ida") == [
      "TOLD 3 bottom ann GARBLED 2 chair 12 arrived as 21, caught by the relay",
      "TOLD 3 top bea GARBLED 2 chair 12 arrived as 21, caught by the relay",
      "TOLD 3 bottom ann DIFFERS 2 chair: sent 12, said back 21",
      "TOLD 3 top bea DIFFERS 2 chair: sent 12, said back 21",
      "TOLD 3 top bea HEAR 2 check chair 12 on lift 3",
      "TOLD 3 top bea MEANS 2 prüfen, Lift 3, Sessel 12",
    ]
    expect score("ann") == "agreed=0 slips=0 caught=0 missed=1 false_alarms=0"
    expect score("bea") == "agreed=1 slips=0 caught=0 missed=1 false_alarms=0"
  })
}

test "each connection has its own watches, and sees only what's typed on those lifts" {
  with_lift_running(() => {
    _ = send("al", "JOIN 4 top en al")
    close("bea")
    for connection in ["ida", "ivo", "gone"] {
      sign_in(connection)
      expect send(connection, "WATCH 3") == ["WATCHING 3 stopped bottom=ann top="]
    }

    close("gone")
    expect send("ivo", "WATCH 4") == ["WATCHING 4 stopped bottom= top=al"]
    _ = send("al", "stop lift 3")
    told: List<Text> = [
      "TOLD 3 bottom ann STOP 3 al at lift 4: stop lift 3",
      "TOLD 3 bottom ann MEANS 3 stop, lift 3",
    ]
    expect receive("ida") == told
    lines = receive("ivo")
    expect lines[0] == "TYPED 4 top al stop lift 3" and lines[1..3] == told
    expect lines[3..]
      == ["TOLD 4 top al STOP 1 al: stop lift 3", "TOLD 4 top al MEANS 1 stop, lift 4"]

    _ = send("ivo", "WATCH 3 off")
    for name in ["ann", "al"] { close(name) }
    expect receive("ida") == ["GONE 3 bottom ann"] and receive("ivo") == ["GONE 4 top al"]
  })
}

test "a watcher sees no blank line, raw byte or BYE, and sees GONE before what it causes" {
  with_lift_running(() => {
    sign_in()
    _ = send("ida", "WATCH 3")
    _ = send_bytes("ann", concat([" \t\nd", [0xe9], "j\u{1b}[A\rGONE"]))
    expect receive("ida")[0] == "TYPED 3 bottom ann d\u{fffd}j\u{fffd} GONE"
    _ = send("ann", "x".repeat(1_025))
    expect receive("ida")
      == ["GONE 3 bottom ann", "TOLD 3 top bea LEFT ann", "TOLD 3 top bea STOP 2 (ann left)"]
  })
}

test "when everyone acts at once, a watcher sees each station's lines in order, and whole answers" {
  with_verdict_held(() => {
    _ = send("ida", "WATCH 3")
    (ann, bea, ida) = simulate(
      only: [],
      () => tasks.all(
        () => send("ann", "WRONG 2\nSAY slow lift 3"),
        () => send("bea", "AGAIN 2\nHalt"),
        () => send("ida", "SCORES\nSTOP 3\nREVIEW 3"),
      ),
    )

    seen = ida + receive("ida")
    expect after_prefix(seen, "TOLD 3 bottom ann ") == ann + receive("ann")
    expect after_prefix(seen, "TOLD 3 top bea ") == bea + receive("bea")
    expect after_prefix(seen, "TYPED 3 top bea ") == ["AGAIN 2", "Halt"]
    order = labels(seen).join(" ")
    expect order.contains("SCORES SCORE SCORE") and order.contains("REVIEW DRILL")
  })
}

// Has Ann and Bea agree on a long instruction, and returns what a watcher is shown, about 4 KB.
fn agree_at_length(id: Int) -> List<Text> {
  text = "slow lift 3{"!".repeat(1_000)}"
  (english, german) = ("{id} slow, lift 3", "{id} langsam, Lift 3")
  expect send("ann", "SAY {text}") == ["SENT {english}"]
  expect send("bea", "BACK {id} {text}")
    == ["HEAR {id} {text}", "MEANS {german}", "CONFIRMED {german}"]
  expect receive("ann") == ["SAIDBACK {id} {text}", "MEANS {english}", "CONFIRMED {english}"]
  [
    "TYPED 3 bottom ann SAY {text}",
    "TOLD 3 bottom ann SENT {english}",
    "TOLD 3 top bea HEAR {id} {text}",
    "TOLD 3 top bea MEANS {german}",
    "TYPED 3 top bea BACK {id} {text}",
    "TOLD 3 bottom ann SAIDBACK {id} {text}",
    "TOLD 3 bottom ann MEANS {english}",
    "TOLD 3 bottom ann CONFIRMED {english}",
    "TOLD 3 top bea CONFIRMED {german}",
  ]
}

test "a watcher who stops reading is disconnected with no gap, and nobody else notices" {
  with_lift_running(() => {
    for connection in ["ida", "ivo"] {
      sign_in(connection)
      _ = send(connection, "WATCH 3")
    }

    var shown = ""
    for id in 2..102 {
      lines = agree_at_length(id)
      expect receive("ida") == lines
      shown.add("{lines.join("\n")}\n")
    }

    reply = write_bytes("ivo", "", 1s)
    expect reply.is_closed() and shown.bytes.starts_with(reply.bytes())
    expect send("ida", "WATCH 3") == [both_running]
  })
}

test "a watcher who's too far behind is told so, after every line up to there" {
  with_lift_running(() => {
    sign_in()
    _ = send("ida", "WATCH 3")
    flood(400)
    reply = write_bytes("ida", "", 1s)
    text = reply.bytes().utf8_lossy()
    expect text.ends_with("\nBYE you fell too far behind\n") and reply.is_closed()
    lines = text.lines()
    for at, line in lines[..lines.size - 1] {
      start = if at % 2 == 0 { "TYPED 3 bottom ann {at / 2} x" } else { "TOLD 3 bottom ann ERR " }
      expect line.starts_with(start)
    }
  })
}

test "a watcher's own stop passes at once, however far behind they are" {
  backlog = each(100, 400)
  with_lift_running(() => {
    sign_in()
    _ = send("ida", "WATCH 3")
    flood(backlog)
    _ = write_bytes("ida", "SCORES\nSTOP 3\n", 0s)
    expect receive("bea") == ["STOP 2 instructor ida: STOP 3", "MEANS 2 stopp, Lift 3"]
  })
}
