// Sending an instruction, and saying it back.
import server/scenarios
import ./steps { exchange, is_refused, labels, receive, send, with_lift_running, with_pair }

with scenarios

test "an instruction is confirmed once it's said back, in any language" {
  with_pair(() => {
    expect send("ann", "SAY Please unload chair twelve on lift 3")
      == ["SENT 1 unload, lift 3, chair 12"]
    expect receive("bea")
      == ["HEAR 1 Please unload chair twelve on lift 3", "MEANS 1 entladen, Lift 3, Sessel 12"]
    expect send("bea", "BACK 1 Lift drei, Sessel 12 entladen")
      == ["CONFIRMED 1 entladen, Lift 3, Sessel 12"]
    expect receive("ann") == [
      "SAIDBACK 1 Lift drei, Sessel 12 entladen",
      "MEANS 1 unload, lift 3, chair 12",
      "CONFIRMED 1 unload, lift 3, chair 12",
    ]
    expect is_refused(send("bea", "BACK 1 Lift 3 Sessel 12 entladen"), "not_open")
  })
}

test "each difference is pointed out to both, and the receiver can try again" {
  with_pair(() => {
    _ = send("bea", "SAY Lift 3 Sessel 12 nicht beladen")
    _ = receive("ann")
    for (text, difference) in [
      ("don't unload lift 3 chair 12", "action: sent load, said back unload"),
      ("load lift 3 chair 12", "negation: sent not, said back none"),
      ("don't load lift 3", "chair: sent 12, said back none"),
      ("don't load lift 12 chair 3", "lift: sent 3, said back 12; chair: sent 12, said back 3"),
    ] {
      expect send("ann", "BACK 1 {text}") == ["DIFFERS 1 {difference}"]
    }

    expect receive("bea")[2] == "DIFFERS 1 action: sent beladen, said back entladen"
    expect is_refused(send("ann", "BACK 1 roger"), "no_action")
    expect send("ann", "BACK 1 don't load lift 3 chair 12")
      == ["CONFIRMED 1 not load, lift 3, chair 12"]
  })
}

test "only the receiver can say an instruction back, and only the sender can cancel it" {
  with_pair(() => {
    _ = send("cy", "JOIN 4 top en cy")
    _ = send("ann", "SAY check lift 3")
    _ = receive("bea")
    expect is_refused(send("ann", "BACK 1 check lift 3"), "not_receiver")
    expect is_refused(send("cy", "BACK 1 check lift 3"), "not_open")
    expect is_refused(send("bea", "CANCEL 1"), "not_sender")
    expect send("ann", "CANCEL 1") == ["CANCELED 1"]
    expect receive("bea") == ["CANCELED 1"]
    expect is_refused(send("bea", "BACK 1 check lift 3"), "not_open")
  })
}

test "an instruction that's refused isn't passed on" {
  with_pair(() => {
    _ = send("cy", "JOIN 4 top en cy")
    expect is_refused(send("cy", "SAY check lift 4"), "alone")
    expect is_refused(send("ann", "SAY check lift 4"), "wrong_lift")
    expect is_refused(send("ann", "SAY check chair 4"), "wrong_lift")
    expect is_refused(send("ann", "BACK check lift 3"), "usage")
    expect receive("bea") == []

    expect exchange("ann", "SAY check lift 3\n".repeat(20)).last() == "SENT 20 check, lift 3"
    expect is_refused(send("ann", "SAY check lift 3"), "too_many")
  })
}

test "a line with several faults is refused for the first that the relay looks for" {
  with_lift_running(() => {
    for (text, code) in [
      ("no, slow and unload lift 3?", "question"),
      ("no, slow and unload lift 3, 2 people", "two_actions"),
      ("no, slow lift three soon, the chair", "loose_number"),
      ("no, slow lift 3, the chair", "no_chair"),
      ("no, slow lift 3 chair 1 chair 2", "two_numbers"),
      ("no, slow lift 3 lift 4", "loose_negation"),
    ] {
      expect is_refused(send("ann", "SAY {text}"), code)
    }

    expect receive("bea") == []
  })
}

test "an instruction doesn't cancel an earlier one that it contradicts" {
  with_lift_running(() => {
    expect send("ann", "SAY reverse lift 3") == ["SENT 2 reverse, lift 3"]
    expect send("ann", "SAY do not reverse lift 3") == ["SENT 3 not reverse, lift 3"]
    expect labels(receive("bea")) == ["HEAR", "MEANS", "HEAR", "MEANS"]
    expect send("bea", "BACK 3 Lift 3 nicht rückwärts") == ["CONFIRMED 3 nicht rückwärts, Lift 3"]
    expect send("bea", "BACK 2 Lift 3 rückwärts") == ["CONFIRMED 2 rückwärts, Lift 3"]
  })
}

test "a trainee can't forge a line of the relay's" {
  with_pair(() => {
    _ = send("ann", "SAY check lift 3\rCONFIRMED")
    expect receive("bea")[0] == "HEAR 1 check lift 3 CONFIRMED"
    _ = send("ann", "stop\rCONFIRMED\u{1b}[K")
    expect receive("bea")[0] == "STOP 2 ann: stop CONFIRMED\u{fffd}"
  })
}
