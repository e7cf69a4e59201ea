// Checks that README.md's exercise runs as shown, and that its limits are as it says.
import server/scenarios { close, write_bytes }
import ../main { token, with_server }
import ./steps {
  clear_both, exchange, is_refused, outcomes, receive, send, sign_in, with_lift_running, with_pair,
}

with scenarios

const readme: [u8] = embed "../../README.md"

test "the first exercise runs as README.md shows it" {
  page = readme.utf8_lossy()
  expect page.contains("    export INSTRUCTORS=ida:{token}\n")
  with_server(() => {
    names: List<Text> = ["ann", "bea", "ida"]
    var shown = Map.of(names, name => (name, List<Text>())), received = copy shown
    for line in page.lines() {
      (name, rest) = (line.strip_prefix("    ") else continue).cut(' ')
      if rest?.strip_prefix("> ") is some(typed) {
        expect received == shown
        received[name].append(send(name, typed))
        for other in names {
          if not received[other].is_empty() { received[other].append(receive(other)) }
        }
      } else if rest?.strip_prefix("< ") is some(answer) {
        for other in names {
          if other == name or (name == "both" and other != "ida") { shown[other].push(answer) }
        }
      }
    }

    expect received == shown and shown["ida"].has("SCORES 2")
  })
}

test "some everyday wording is neither a warning nor a stop" {
  with_lift_running(() => {
    for line in ["not cleared", "wait, not ready"] {
      expect is_refused(send("ann", line), "unknown")
    }

    expect send("ann", "SAY if you don't stop lift 3 he will fall")
      == ["SENT 2 do not stop, lift 3"]
  })
}

test "an earlier 'do not start' can be confirmed on a lift that then runs" {
  with_pair(() => {
    _ = send("ann", "SAY do not start lift 3")
    clear_both(0)
    _ = send("ann", "SAY start lift 3")
    expect outcomes(send("bea", "BACK 1 Lift 3 nicht starten")) == ["CONFIRMED"]
    expect outcomes(send("bea", "BACK 2 Lift 3 starten")) == ["CONFIRMED", "RUNNING"]
  })
}

test "a zero-width space or a byte-order mark beside a command undoes it" {
  command = each("\u{feff}SAY", "SAY\u{200b}")
  with_lift_running(() => {
    expect is_refused(send("ann", "{command} slow lift 3"), "unknown")
    expect outcomes(send("ann", "{command} do not stop lift 3")) == ["STOP"]
  })
}

test "an instructor's stop with no newline is dropped" {
  with_lift_running(() => {
    sign_in()
    _ = write_bytes("ida", "STOP 3", 1s)
    close("ida")
    expect receive("ann") == []
  })
}

test "a stranger's flood of stops disconnects a trainee who can't keep up" {
  with_server(() => {
    _ = send("ann", "JOIN 3 bottom en ann")
    _ = send("eve", "JOIN 9 top en eve")
    for _ in 0..12 {
      _ = exchange("eve", "stop lift 3{"!".repeat(1_000)}\n".repeat(20))
    }

    expect receive("ann").last() == "BYE you fell too far behind"
  })
}
