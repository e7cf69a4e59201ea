// Lines such as "not clear" and "do not start".
import tasks
import server/scenarios
import ./steps {
  is_refused, is_refused_after, labels, outcomes, receive, send, with_lift_running,
  with_start_waiting,
}

with scenarios

test "a warning that's refused still keeps the lift stopped until a new all-clear" {
  (line, code) = each(
    ("SAY Do not start lift 3, not clear", "two_actions"),
    ("not clear", "unknown"),
    ("CLEAR 0 lift 3 not clear", "not_all_clear"),
    ("SAY No, lift 3 is not clear", "loose_negation"),
    ("SAY lift 3 not clear, 2 people on the ramp", "loose_number"),
    ("SAY don't start, someone under the chair", "no_chair"),
    ("CLEAR 0 no, wait", "no_action"),  // The command's own word is a phrase for all-clear.
  )
  with_start_waiting(() => {
    withdrawal: List<Text> = ["WITHDRAWN 0 bottom", "CANCELED 1"]
    expect is_refused_after(send("ann", line), withdrawal, code)
    expect receive("bea") == withdrawal
    expect is_refused(send("bea", "BACK 1 Lift 3 starten"), "not_open")
    expect is_refused(send("ann", "SAY start lift 3"), "not_clear")

    expect send("ann", "CLEAR 0 lift 3 all clear") == ["CLEARED 0 bottom"]
    expect send("ann", "SAY start lift 3") == ["SENT 2 start, lift 3"]
    expect send("bea", "BACK 2 Lift 3 starten").last() == "RUNNING 3"
  })
}

test "the receiver can warn too, even in a say-back that's refused, and withdraws only once" {
  (line, code) =
    each(("Nein, nicht frei!", "unknown"), ("BACK 1 Nein, nicht frei!", "loose_negation"))
  with_start_waiting(() => {
    withdrawal: List<Text> = ["WITHDRAWN 0 top", "CANCELED 1"]
    expect is_refused_after(send("bea", line), withdrawal, code)
    expect is_refused(send("bea", "Nein, nicht frei!"), "unknown")
    expect receive("ann") == withdrawal
  })
}

test "a say-back that's passed on takes nothing back, and nor does another negated action" {
  with_start_waiting(() => {
    expect send("bea", "BACK 1 Lift 3 nicht starten")
      == ["DIFFERS 1 negation: sent none, said back nicht"]
    expect receive("ann") == [
      "SAIDBACK 1 Lift 3 nicht starten",
      "MEANS 1 not start, lift 3",
      "DIFFERS 1 negation: sent none, said back not",
    ]
    expect send("ann", "SAY do not load lift 3") == ["SENT 2 not load, lift 3"]
    _ = receive("bea")
    expect send("bea", "BACK 1 Lift 3 starten") == ["CONFIRMED 1 starten, Lift 3", "RUNNING 3"]
  })
}

test "a warning with a stop in it is just a stop" {
  with_start_waiting(() => {
    expect send("ann", "not clear, stop!")
      == ["STOP 2 ann: not clear, stop!", "MEANS 2 stop, lift 3", "CANCELED 1"]
    expect receive("bea") == ["STOP 2 ann: not clear, stop!", "MEANS 2 stopp, Lift 3", "CANCELED 1"]
  })
}

test "when a warning and a restart cross, the lift ends up stopped" {
  with_start_waiting(() => {
    (ann, bea) = simulate(only: [], () => {
      tasks.all(() => send("ann", "not clear"), () => send("bea", "BACK 1 Lift 3 starten"))
    })

    seen = labels(ann + receive("ann"))
    expect seen == ["WITHDRAWN", "CANCELED", "ERR"]
      or seen == ["SAIDBACK", "MEANS", "CONFIRMED", "RUNNING", "STOP", "MEANS"]
    expect outcomes(bea + receive("bea")) == outcomes(seen)
    expect is_refused(send("bea", "SAY Lift 3 starten"), "not_clear")
  })
}

test "a warning on a running lift is a stop, and gets no other answer" {
  (command, spoken) = each(
    ("", "nicht frei!"),
    ("SAY", "Lift 3 nicht starten"),
    ("CLEAR 0", "nein"),
    ("BACK 1", "Lift 3 nicht starten"),
  )
  with_lift_running(() => {
    _ = send("ann", "SAY slow lift 3")
    _ = receive("bea")
    expect send("bea", "{command} {spoken}")
      == ["STOP 3 bea: {spoken}", "MEANS 3 stopp, Lift 3", "CANCELED 2"]
    expect receive("ann") == ["STOP 3 bea: {spoken}", "MEANS 3 stop, lift 3", "CANCELED 2"]
    expect is_refused(send("ann", "SAY start lift 3"), "not_clear")
  })
}

test "a warning on a running lift gives its chair, but stops no other lift" {
  with_lift_running(() => {
    _ = send("cy", "JOIN 4 top en cy")
    expect send("ann", "lift 4 not clear at chair 12")
      == ["STOP 2 ann: lift 4 not clear at chair 12", "MEANS 2 stop, lift 3, chair 12"]
    expect receive("cy") == []
  })
}

test "a say-back that's passed on doesn't stop a running lift" {
  with_lift_running(() => {
    _ = send("ann", "SAY slow lift 3")
    _ = receive("bea")
    [verdict] = send("bea", "BACK 2 Lift 3 nicht starten") else panic("there's one line")
    expect verdict.starts_with("DIFFERS 2 ")
    expect labels(receive("ann")) == ["SAIDBACK", "MEANS", "DIFFERS"]
    expect is_refused(send("ann", "CLEAR 0 lift 3 all clear"), "running")
  })
}
