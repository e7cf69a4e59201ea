// Garbling a number, and seeing who catches it.
import tasks
import server/scenarios { checkpoint, close, send_sigterm, wait, write_bytes }
import ../main { token }
import ./steps {
  blank_score, clear_both, is_refused, is_refused_for, labels, order_garble, outcomes, receive,
  repeat_garbled, score, second_tries, send, send_garbled, sign_in, with_pair, with_start_waiting,
  with_verdict_held,
}

with scenarios

test "only an instructor can garble" {
  with_pair(() => {
    expect is_refused(send("ann", "GARBLE 3 chair"), "unknown")
    expect is_refused(send("ann", "REVIEW 3"), "unknown")
    expect is_refused(send("eve", "GARBLE 3 chair"), "join_first")
    reply = write_bytes("guess", "TEACH guess\nGARBLE 3 chair\n", 1s)
    expect reply.bytes().starts_with("ERR denied ") and reply.is_closed()

    _ = send("ann", "SAY check lift 3 chair 12")
    expect receive("bea")[0] == "HEAR 1 check lift 3 chair 12"
    expect send("ida", "TEACH {token}") == ["TEACHING ida"]
    expect is_refused(send("ida", "GARBLE 3 action"), "teach_usage")
  })
}

test "an instructor's sign-in is no use to another connection, and nor is a near miss" {
  with_pair(() => {
    expect send("ida", "TEACH {token}") == ["TEACHING ida"]
    expect is_refused(send("ann", "TEACH {token}"), "unknown")
    expect is_refused(send("ann", "GARBLE 3 chair"), "unknown")
    expect is_refused(send("eve", "REVIEW 3"), "join_first")
    for guess in ["ida", "ida:{token}", "{token}0", token.first_bytes(31), token.upper_ascii()] {
      reply = write_bytes("guess {guess}", "TEACH {guess}\nREVIEW 3\n", 1s)
      expect reply.bytes() == "ERR denied that isn't an instructor's token\n".bytes
      expect reply.is_closed()
    }
  })
}

test "a garble changes the next instruction with that number, and never a stop" {
  with_pair(() => {
    sign_in()
    order_garble("chair")
    for (line, heard) in [
      ("SAY stop chair 12", "STOP 1 ann: stop chair 12"),
      ("SAY check lift 3", "HEAR 2 check lift 3"),
      ("SAY check lift 3 chair 12", "HEAR 3 check lift 3 chair 21"),
      ("SAY check lift 3 chair 12", "HEAR 4 check lift 3 chair 12"),
    ] {
      expect not send("ann", line).any(reply => reply.contains("21"))
      expect receive("bea")[0] == heard
    }

    order_garble("lift")
    _ = send("ann", "SAY check lift three")
    expect receive("bea") == ["HEAR 5 check lift four", "MEANS 5 prüfen, Lift 4"]

    order_garble("lift")
    order_garble("off")
    _ = send("ann", "SAY check lift 3")
    expect receive("bea")[0] == "HEAR 6 check lift 3"
  })
}

test "saying back a garbled number doesn't confirm the instruction" {
  with_pair(() => {
    sign_in()
    order_garble("chair")
    _ = send("ann", "SAY check lift 3 chair 12")
    expect outcomes(send("bea", "BACK 1 Lift 3 Sessel 21 prüfen")) == []
    expect outcomes(send("ann", "WRONG 1")) == []
    expect outcomes(send("bea", "BACK 1 Lift 3 Sessel 12 prüfen")) == ["CONFIRMED"]
  })
}

test "a receiver catches a garble by asking again, or by saying the right number" {
  with_pair(() => {
    sign_in()
    send_garbled()
    expect is_refused(send("ann", "AGAIN 1"), "not_receiver")
    repeated: List<Text> = ["HEAR 1 check lift 3 chair 12", "MEANS 1 prüfen, Lift 3, Sessel 12"]
    expect send("bea", "AGAIN 1") == ["GARBLED 1 chair 12 arrived as 21, caught by bea"] + repeated
    expect send("bea", "AGAIN 1") == repeated

    send_garbled()
    expect send("bea", "BACK 2 Lift 3 Sessel 12 prüfen") == [
      "GARBLED 2 chair 12 arrived as 21, caught by bea",
      "CONFIRMED 2 prüfen, Lift 3, Sessel 12",
    ]
  })
}

test "a sender catches a garble by objecting to its say-back, or by canceling" {
  with_pair(() => {
    sign_in()
    send_garbled()
    expect is_refused(send("ann", "WRONG 1"), "no_say_back")
    repeat_garbled(1)
    expect is_refused(send("bea", "WRONG 1"), "not_sender")
    expect send("ann", "WRONG 1") == [
      "GARBLED 1 chair 12 arrived as 21, caught by ann",
      "DIFFERS 1 chair: sent 12, said back 21",
    ]
    expect receive("bea").has("HEAR 1 check lift 3 chair 12")

    send_garbled()
    repeat_garbled(2)
    expect send("ann", "CANCEL 2")
      == ["GARBLED 2 chair 12 arrived as 21, caught by ann", "CANCELED 2"]
    wait(20s)
    expect receive("ann") == []
    expect send("ida", "REVIEW 3")[0]
      == "REVIEW 3 drills=2 receiver=0 sender=2 relay=0 nobody=0 open=0"
  })
}

test "the relay catches a garble ten seconds after it's first said back" {
  with_pair(() => {
    sign_in()
    send_garbled()
    repeat_garbled(1)
    wait(8s)
    expect send("bea", "BACK 1 Lift 3 Sessel 21 prüfen") == ["WAIT 1"]
    wait(2s)
    expect receive("ann") == [
      "GARBLED 1 chair 12 arrived as 21, caught by the relay",
      "DIFFERS 1 chair: sent 12, said back 21",
    ]
    expect is_refused(send("ann", "WRONG 1"), "no_say_back")
    expect send("bea", "BACK 1 Lift 3 Sessel 21 prüfen").last()
      == "DIFFERS 1 chair: sent 12, said back 21"
  })
}

test "a receiver who has repeated a garble is only told to wait, and the sender can still object" {
  with_verdict_held(() => {
    for line in second_tries { expect send("bea", line) == ["WAIT 2"] }
    expect receive("ann") == []
    expect send("ann", "WRONG 2")[0] == "GARBLED 2 chair 12 arrived as 21, caught by ann"
    expect outcomes(send("bea", "BACK 2 Sessel 12 an Lift 3 prüfen")) == ["CONFIRMED"]
    expect send("ida", "REVIEW 3")[0]
      == "REVIEW 3 drills=1 receiver=0 sender=1 relay=0 nobody=0 open=0"
  })
}

test "the relay gets the credit ten seconds after the first WAIT, however often the receiver asks" {
  with_verdict_held(() => {
    for line in second_tries {
      wait(2s)
      expect send("bea", line) == ["WAIT 2"]
    }

    expect receive("ann") == []
    wait(1s)
    expect receive("ann").first() == "GARBLED 2 chair 12 arrived as 21, caught by the relay"
  })
}

test "a stop or a warning in a say-back stops the lift while its verdict is held" {
  spoken = each("Halt!", "Lift 3 nicht starten", "Lift 3 nicht frei")
  with_verdict_held(() => {
    expect send("bea", "BACK 2 {spoken}")
      == ["STOP 3 bea: {spoken}", "MEANS 3 stopp, Lift 3", "CANCELED 2"]
    expect receive("ann") == ["STOP 3 bea: {spoken}", "MEANS 3 stop, lift 3", "CANCELED 2"]
  })
}

test "a warning in a say-back withdraws while its verdict is held" {
  with_start_waiting(() => {
    sign_in()
    send_garbled()
    repeat_garbled(2)
    expect send("bea", "BACK 2 Lift 3 nicht starten") == ["WITHDRAWN 0 top", "CANCELED 1", "WAIT 2"]
    expect receive("ann") == ["WITHDRAWN 0 top", "CANCELED 1"]
  })
}

test "a warning that cancels a garbled start while its verdict is held leaves the drill uncaught" {
  with_pair(() => {
    sign_in()
    clear_both(0)
    order_garble("lift")
    _ = send("ann", "SAY start lift three")
    expect receive("bea")[0] == "HEAR 1 start lift four"
    expect send("bea", "BACK 1 Lift vier starten") == ["WAIT 1"]
    expect send("bea", "BACK 1 Lift 3 nicht starten") == ["WITHDRAWN 0 top", "CANCELED 1", "WAIT 1"]
    expect labels(receive("ann")) == ["SAIDBACK", "MEANS", "WITHDRAWN", "CANCELED"]
    wait(20s)
    expect receive("ann") == [] and receive("bea") == []
    expect send("ida", "REVIEW 3")[0]
      == "REVIEW 3 drills=1 receiver=0 sender=0 relay=0 nobody=1 open=0"
    expect score("ann") == blank_score
    expect score("bea") == "agreed=0 slips=0 caught=0 missed=1 false_alarms=0"
  })
}

test "refusals and other instructions go on as usual while a verdict is held" {
  with_verdict_held(() => {
    expect is_refused(send("bea", "BACK 2 roger"), "no_action")
    expect is_refused_for(send("bea", "BACK 2 Lift 3 später starten"), "später")
    expect is_refused(send("ann", "BACK 2 check chair 12 on lift 3"), "not_receiver")
    expect is_refused(send("ann", "AGAIN 2"), "not_receiver")
    _ = send("ann", "SAY slow lift 3")
    expect outcomes(send("bea", "BACK 3 Lift 3 langsam")) == ["CONFIRMED"]

    _ = send("ann", "stop")
    _ = receive("bea")
    for line in second_tries { expect is_refused(send("bea", line), "not_open") }
  })
}

test "a stop ends a held verdict, and a shutdown doesn't wait for one" {
  with_pair(() => {
    sign_in()
    send_garbled()
    repeat_garbled(1)
    expect outcomes(send("ann", "stop")) == ["STOP", "CANCELED"]
    wait(20s)
    expect receive("ann") == []

    send_garbled()
    repeat_garbled(3)
    since = checkpoint()
    send_sigterm()
    expect since.exit_codes() == [0] and checkpoint().at - since.at < 1000
  })
}

test "when the sender objects just as the receiver asks again, the sender gets the credit" {
  with_pair(() => {
    sign_in()
    send_garbled()
    repeat_garbled(1)
    (ann, _) = simulate(only: [], () => {
      tasks.all(() => send("ann", "WRONG 1"), () => send("bea", "AGAIN 1"))
    })

    [notice] = (ann + receive("ann")).filter(line => line.starts_with("GARBLED"))
      else panic("it's caught once")
    expect notice.ends_with("caught by ann")
    expect send("ida", "REVIEW 3")[1].ends_with(notice.trim_prefix("GARBLED 1"))
  })
}

test "the review says who caught each garble first, even after the trainees have gone" {
  with_pair(() => {
    sign_in()
    for _ in 0..4 { send_garbled() }
    _ = send("bea", "AGAIN 1")
    expect send("bea", "BACK 2 Lift 3 Sessel 21 beladen") == [
      "GARBLED 2 chair 12 arrived as 21, caught by the relay",
      "DIFFERS 2 action: sent prüfen, said back beladen; chair: sent 12, said back 21",
      "HEAR 2 check lift 3 chair 12",
      "MEANS 2 prüfen, Lift 3, Sessel 12",
    ]
    expect outcomes(send("bea", "BACK 2 Lift 3 Sessel 12 prüfen")) == ["CONFIRMED"]
    _ = send("ann", "CANCEL 3")
    expect is_refused(send("bea", "AGAIN 3")[1..], "not_open")
    expect send("ida", "REVIEW 3") == [
      "REVIEW 3 drills=4 receiver=1 sender=0 relay=1 nobody=1 open=1",
      "DRILL 1 receiver ann to bea: chair 12 arrived as 21, caught by bea",
      "DRILL 2 relay ann to bea: chair 12 arrived as 21, caught by the relay",
      "DRILL 3 nobody ann to bea: chair 12 arrived as 21, canceled before anyone caught it",
      "DRILL 4 open ann to bea: chair 12 arrived as 21, not caught yet",
    ]

    for name in ["ann", "bea"] { close(name) }
    wait(1s)
    expect send("ida", "REVIEW 3")[0]
      == "REVIEW 3 drills=4 receiver=1 sender=0 relay=1 nobody=2 open=0"
    expect send("ida", "REVIEW 4")
      == ["REVIEW 4 drills=0 receiver=0 sender=0 relay=0 nobody=0 open=0"]
  })
}

test "a lift keeps 100 drills, and never forgets one that's still open" {
  with_pair(() => {
    sign_in()
    send_garbled()
    for id in 2..=101 {
      send_garbled()
      _ = send("ann", "CANCEL {id}")
    }

    lines = send("ida", "REVIEW 3")
    expect lines.size == 101
      and lines[1].starts_with("DRILL 1 open")
      and lines[2].starts_with("DRILL 3 ")
  })
}
