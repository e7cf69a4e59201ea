// All-clears, and starting a stopped lift.
import tasks
import server/scenarios { close }
import ./steps { clear_both, is_refused, is_refused_for, outcomes, receive, send, with_pair }

with scenarios

// ## Restarts

test "a lift starts after two all-clears and a say-back, and needs new ones after a stop" {
  with_pair(() => {
    for _ in 0..2 {
      expect send("ann", "CLEAR 0 lift 3 all clear") == ["CLEARED 0 bottom"]
    }

    expect is_refused(send("ann", "SAY start lift 3"), "not_clear")
    clear_both(0)
    for text in ["slow lift 3", "do not stop lift 3"] {
      expect is_refused(send("ann", "SAY {text}"), "stopped")
    }

    expect send("ann", "SAY start lift 3") == ["SENT 1 start, lift 3"]
    expect outcomes(send("bea", "BACK 1 Lift 3 nicht starten")) == []
    expect outcomes(send("bea", "BACK 1 Lift 3 starten")) == ["CONFIRMED", "RUNNING"]
    expect receive("ann").last() == "RUNNING 3"
    expect is_refused(send("ann", "CLEAR 0 lift 3 all clear"), "running")
    expect send("ann", "SAY do not stop lift 3") == ["SENT 2 do not stop, lift 3"]

    // A say-back that drops the negation is a stop like any other.
    expect outcomes(send("bea", "BACK 2 Lift 3 anhalten")) == ["STOP", "CANCELED"]
    _ = receive("ann")
    expect is_refused(send("ann", "SAY start lift 3"), "not_clear")
    clear_both(3)
    expect send("ann", "SAY restart lift 3") == ["SENT 4 start, lift 3"]
  })
}

test "an all-clear has to be plain, and answer the latest stop" {
  with_pair(() => {
    clear_both(0)
    _ = send("ann", "stop")
    for (line, code) in [
      ("SAY start lift 3", "not_clear"),
      ("CLEAR 0 lift 3 all clear", "stale"),
      ("CLEAR 2 lift 3 all clear", "stale"),
      ("CLEAR 1 lift 3 is not clear", "not_all_clear"),
      ("CLEAR 1 lift 4 all clear", "not_all_clear"),
      ("CLEAR 1 lift 3 chair 12 is clear", "not_all_clear"),
      ("SAY lift 3 all clear", "use_clear"),
    ] {
      expect is_refused(send("ann", line), code)
    }
  })
}

test "a station can take back its all-clear, which cancels a restart" {
  with_pair(() => {
    clear_both(0)
    _ = send("ann", "SAY start lift 3")
    expect send("ann", "SAY don't start!")
      == ["WITHDRAWN 0 bottom", "CANCELED 1", "ERR wrong_lift name your own lift"]
    expect outcomes(send("bea", "BACK 1 Lift 3 starten")) == ["CANCELED"]

    clear_both(0)
    expect send("bea", "SAY Lift 3 nicht frei")
      == ["WITHDRAWN 0 top", "SENT 2 nicht alles frei, Lift 3"]
    expect is_refused(send("bea", "SAY Lift 3 starten"), "not_clear")
  })
}

test "a newcomer doesn't inherit an all-clear" {
  with_pair(() => {
    clear_both(0)
    close("bea")
    _ = receive("ann")
    expect is_refused(send("ann", "CLEAR 1 lift 3 all clear"), "alone")
    _ = send("cy", "JOIN 3 top en cy")
    _ = send("ann", "CLEAR 1 lift 3 all clear")
    expect is_refused(send("ann", "SAY start lift 3"), "not_clear")
  })
}

test "when a stop and a restart cross, the lift ends up stopped" {
  with_pair(() => {
    clear_both(0)
    _ = send("ann", "SAY start lift 3")
    (ann, _) = simulate(only: [], () => {
      tasks.all(() => send("ann", "stop"), () => send("bea", "BACK 1 Lift 3 starten"))
    })

    order = outcomes(ann + receive("ann"))
    expect order == ["CONFIRMED", "RUNNING", "STOP"] or order == ["STOP", "CANCELED"]
    expect is_refused(send("ann", "SAY slow lift 3"), "stopped")
  })
}

test "when another lift's stop and a restart cross, the lift ends up stopped" {
  with_pair(() => {
    _ = send("cy", "JOIN 4 top en cy")
    clear_both(0)
    _ = send("ann", "SAY start lift 3")
    (_, bea) = simulate(only: [], () => {
      tasks.all(
        () => send("cy", "stop lift 9 and lift three"),
        () => send("bea", "BACK 1 Lift 3 starten"),
      )
    })

    order = outcomes(receive("ann"))
    expect order == ["CONFIRMED", "RUNNING", "STOP"] or order == ["STOP", "CANCELED"]
    expect outcomes(bea + receive("bea")) == order
    expect is_refused(send("ann", "SAY start lift 3"), "not_clear")
  })
}

// ## Unknown words

test "an all-clear with a word that the table lacks is refused, but not one with harmless words" {
  with_pair(() => {
    expect is_refused_for(send("ann", "CLEAR 0 lift 3 almost clear"), "almost")
    line = "CLEAR 0 lift 3 clear except for the child under the chairlift"
    expect is_refused_for(send("ann", line), "except")
    expect receive("bea") == []
    expect is_refused_for(send("bea", "CLEAR 0 Lift 3 fast frei"), "fast")
    expect is_refused(send("ann", "SAY start lift 3"), "not_clear")

    expect send("ann", "CLEAR 0 lift 3 is all clear, thanks") == ["CLEARED 0 bottom"]
    expect send("bea", "CLEAR 0 Lift 3 ist frei, danke") == ["CLEARED 0 bottom", "CLEARED 0 top"]
  })
}

test "a symbol or an unmarked question doesn't have an all-clear refused" {
  text = each("lift 3 clear ❌", "is lift 3 clear")
  with_pair(() => { expect send("ann", "CLEAR 0 {text}") == ["CLEARED 0 bottom"] })
}

test "a start or its say-back with a word that the table lacks is refused" {
  with_pair(() => {
    clear_both(0)
    expect is_refused_for(send("ann", "SAY start loading lift 3"), "loading")
    expect receive("bea") == []
    expect send("ann", "SAY please start lift three") == ["SENT 1 start, lift 3"]
    _ = receive("bea")
    expect is_refused_for(send("bea", "BACK 1 Lift 3 später starten"), "später")
    expect receive("ann") == []
    expect send("bea", "BACK 1 Lift 3 bitte starten")
      == ["CONFIRMED 1 starten, Lift 3", "RUNNING 3"]
  })
}

test "other instructions and say-backs pass over words that the table lacks" {
  with_pair(() => {
    clear_both(0)
    expect send("ann", "SAY do not start lift 3 yet")
      == ["WITHDRAWN 0 bottom", "SENT 1 not start, lift 3"]
    expect receive("bea")
      == ["WITHDRAWN 0 bottom", "HEAR 1 do not start lift 3 yet", "MEANS 1 nicht starten, Lift 3"]
    expect send("ann", "SAY check chair 12 on lift 3 for ice") == ["SENT 2 check, lift 3, chair 12"]
    expect is_refused(send("ann", "SAY lift 3 almost clear"), "use_clear")

    expect outcomes(send("bea", "BACK 1 Lift 3 noch nicht starten")) == ["CONFIRMED"]
    expect send("bea", "BACK 2 Lift 3 fast frei")[0].starts_with("DIFFERS 2 ")
  })
}
