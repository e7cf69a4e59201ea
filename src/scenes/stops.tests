// Stops, from a trainee or an instructor.
import tasks
import server/scenarios { close, wait, write_bytes }
import ../main { with_server }
import ./steps {
  clear_both, exchange, is_refused, outcomes, partner_of, receive, send, sign_in, with_lift_running,
  with_pair, with_start_waiting, with_two_lifts_running,
}

with scenarios

// ## Stops

test "a stop passes at once, and cancels the unconfirmed instructions of its own lift only" {
  with_pair(() => {
    _ = send("cy", "JOIN 4 top en cy")
    _ = send("di", "JOIN 4 bottom en di")
    _ = send("cy", "SAY check lift 4")
    _ = send("bea", "SAY Lift 3 prüfen")
    _ = send("ann", "SAY unload lift 3")
    _ = receive("bea")
    _ = send("ann", "No! Stop! Chair twelve")
    expect receive("bea") == [
      "STOP 3 ann: No! Stop! Chair twelve",
      "MEANS 3 stopp, Lift 3, Sessel 12",
      "CANCELED 1",
      "CANCELED 2",
    ]
    expect is_refused(send("ann", "BACK 1 check lift 3"), "not_open")
    expect is_refused(send("bea", "BACK 2 Lift 3 entladen"), "not_open")
    expect send("di", "BACK 1 check lift 4").last() == "CONFIRMED 1 check, lift 4"
  })
}

test "a stop is never refused, whatever line it's in" {
  with_server(() => {
    _ = send("ann", "JOIN 3 bottom en ann")
    for i, line in [
      "SAY stop", "BACK 99 stop", "BACK stop", "CANCEL 1 halt", "sya\tstop lift 77?",
    ] {
      expect send("ann", line)[0].starts_with("STOP {i + 1} ann: ")
    }

    expect write_bytes("ann", concat([[0xff], "stop\n"]), 1s).bytes().starts_with("STOP 6 ")
  })
}

test "a stop that names another lift stops that one too" {
  with_pair(() => {
    _ = send("cy", "JOIN 4 top en cy")
    _ = send("cy", "SAY stop lift 3, lift 3!")
    expect receive("ann") == ["STOP 1 cy at lift 4: stop lift 3, lift 3!", "MEANS 1 stop, lift 3"]
    expect send("cy", "stop")[0] == "STOP 2 cy: stop"
  })
}

test "losing a station stops the lift" {
  with_pair(() => {
    _ = send("bea", "SAY Lift 3 prüfen")
    expect send("ann", "x".repeat(1_025)).last() == "BYE that line is too long"
    expect receive("bea") == ["LEFT ann", "STOP 2 (ann left)", "CANCELED 1"]
  })
}

test "a station that falls too far behind is disconnected, which stops the lift" {
  with_pair(() => {
    for _ in 0..12 { _ = exchange("ann", "stop{"!".repeat(1_000)}\n".repeat(20)) }
    reply = write_bytes("bea", "", 1s)
    expect reply.bytes().ends_with("\nBYE you fell too far behind\n") and reply.is_closed()
    expect receive("ann") == ["LEFT bea", "STOP 241 (bea left)"]
  })
}

test "when a stop and a say-back cross, both stations see the same one win" {
  with_pair(() => {
    _ = send("ann", "SAY check lift 3")
    (ann, bea) = simulate(only: [], () => {
      tasks.all(() => send("ann", "stop"), () => send("bea", "BACK 1 Lift 3 prüfen"))
    })

    order = outcomes(ann + receive("ann"))
    expect order == ["CONFIRMED", "STOP"] or order == ["STOP", "CANCELED"]
    expect outcomes(bea + receive("bea")) == order
  })
}

// ## Calls for help

test "each of these calls for help is a stop, from either station" {
  name = each("ann", "bea")
  with_lift_running(() => {
    for i, line in [
      "the brakes don't stop",
      "back up, the brakes don't stop",
      "BACK do not stop lift 3",
      "BACK Lift 3 nicht anhalten",
      "CANCEL 1 don't stop",
      "Bügel schließt nicht anhalten!",
      "do not stop",
      "Not-Aus!",
      "Notfall!",
      "Lift abstellen!",
      "Urgence !",
      "Fermala!",
      "Fermatela!",
    ] {
      (stop, means) = ("STOP {i + 2} {name}: {line}", "MEANS {i + 2}")
      expect send(name, line).first() == stop
      expect receive(partner_of(name))
        == [stop, if name == "ann" { "{means} stopp, Lift 3" } else { "{means} stop, lift 3" }]
    }
  })
}

test "a misspelled stop and one that names it loosely leave a lift running" {
  with_lift_running(() => {
    expect is_refused(send("ann", "sotp!"), "unknown")
    _ = send("cy", "JOIN 4 top en cy")
    expect outcomes(send("cy", "stop lift 4 and 3")) == ["STOP"]
    expect receive("bea") == []
  })
}

test "after a command, 'do not stop' isn't a stop" {
  with_lift_running(() => {
    expect send("ann", "SAY do not stop lift 3") == ["SENT 2 do not stop, lift 3"]
    _ = receive("bea")
    expect send("bea", "BACK 2 Lift 3 nicht anhalten") == ["CONFIRMED 2 nicht anhalten, Lift 3"]
    expect is_refused(send("bea", "CLEAR 0 Lift 3 frei"), "running")
  })
}

// ## An instructor's stop

test "an instructor stops one lift by its number, and then all of them by a stop word" {
  line = each("stop lift 3", "STOP 3", "Stop  LIFT 3")
  with_two_lifts_running(() => {
    _ = send("ann", "SAY slow lift 3")
    _ = receive("bea")
    expect send("ida", line) == ["STOPPED 3"]
    stop = "STOP 3 instructor ida: {line}"
    expect receive("ann") == [stop, "MEANS 3 stop, lift 3", "CANCELED 2"]
    expect receive("bea") == [stop, "MEANS 3 stopp, Lift 3", "CANCELED 2"]
    expect receive("cy") == [] and receive("di") == []
    expect is_refused(send("bea", "BACK 2 Lift 3 langsam"), "not_open")
    expect is_refused(send("ann", "SAY start lift 3"), "not_clear")

    expect send("ida", "Halt!") == ["STOPPED all"]
    expect receive("ann") == ["STOP 4 instructor ida: Halt!", "MEANS 4 stop, lift 3"]
    expect receive("cy") == ["STOP 2 instructor ida: Halt!", "MEANS 2 stop, lift 4"]
    expect is_refused(send("ann", "CLEAR 3 lift 3 all clear"), "stale")
    clear_both(4)
    expect send("ann", "SAY start lift 3") == ["SENT 5 start, lift 3"]
  })
}

test "an instructor's stop in any other words stops each lift that anyone has joined" {
  with_two_lifts_running(() => {
    for i, line in [
      "STOP",
      "stop 3 and 4",
      "do not stop lift 3",
      "STOP 9",
      "STOP 10000",
      "stop lift 3 chair 12",
      "SAY do not stop lift 3",
      "REVIEW 3 halt",
      "Alt!",  // This is Italian.
    ] {
      expect send("ida", line) == ["STOPPED all"]
      stop = "STOP {i + 2} instructor ida: {line}"
      expect receive("ann") == [stop, "MEANS {i + 2} stop, lift 3"]
      expect receive("di") == [stop, "MEANS {i + 2} stop, lift 4"]
    }

    expect send("eve", "JOIN 9 top en eve") == ["JOINED 9 top", "STOP 0 (the lift is stopped)"]
  })
}

test "an instructor's stop isn't refused with nobody there, and an empty lift can be named" {
  with_server(() => {
    sign_in()
    expect send("ida", "STOP 3") == ["STOPPED all"]
    _ = send("ann", "JOIN 3 bottom en ann")
    close("ann")
    wait(1s)
    expect send("ida", "STOP 3") == ["STOPPED 3"]
    expect send("ann", "JOIN 3 bottom en ann").last() == "STOP 2 (the lift is stopped)"
  })
}

test "an instructor can't clear or start a lift, and nobody else can stop them all" {
  with_two_lifts_running(() => {
    expect is_refused(send("eve", "STOP 4"), "join_first")
    expect send("ann", "STOP all") == ["STOP 2 ann: STOP all", "MEANS 2 stop, lift 3"]
    for line in ["CLEAR 2 lift 3 all clear", "SAY start lift 3", "START 3"] {
      expect is_refused(send("ida", line), "teach_usage")
    }

    expect receive("ann") == [] and receive("cy") == []
  })
}

test "when an instructor's stop and a restart cross, the lift ends up stopped" {
  with_start_waiting(() => {
    sign_in()
    (_, bea) = simulate(only: [], () => {
      tasks.all(() => send("ida", "STOP 3"), () => send("bea", "BACK 1 Lift 3 starten"))
    })

    order = outcomes(receive("ann"))
    expect order == ["CONFIRMED", "RUNNING", "STOP"] or order == ["STOP", "CANCELED"]
    expect outcomes(bea + receive("bea")) == order
    expect is_refused(send("ann", "SAY start lift 3"), "not_clear")
  })
}
