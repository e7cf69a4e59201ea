// What counts toward each trainee's score.
import server/scenarios { close, wait }
import ./steps {
  blank_score, is_refused, outcomes, score, send, send_garbled, sign_in, with_lift_running,
  with_verdict_held,
}

with scenarios

test "both miss a garble that's repeated and let pass" {
  with_verdict_held(() => {
    expect score("ann") == blank_score
    wait(10s)
    expect send("ida", "SCORES") == [
      "SCORES 2",
      "SCORE ann agreed=0 slips=0 caught=0 missed=1 false_alarms=0",
      "SCORE bea agreed=1 slips=0 caught=0 missed=1 false_alarms=0",
    ]
  })
}

test "nothing is scored while a verdict is held, and the garble is a slip once it's corrected" {
  with_verdict_held(() => {
    for line in ["AGAIN 2", "BACK 2 Sessel 5 an Lift 3 prüfen"] { _ = send("bea", line) }
    _ = send("ann", "WRONG 2")
    _ = send("bea", "BACK 2 Sessel 21 an Lift 3 prüfen")
    expect outcomes(send("bea", "BACK 2 Sessel 12 an Lift 3 prüfen")) == ["CONFIRMED"]
    expect score("ann") == "agreed=0 slips=0 caught=1 missed=0 false_alarms=0"
    expect score("bea") == "agreed=2 slips=1 caught=0 missed=1 false_alarms=0"
  })
}

test "a receiver's score counts false alarms, slips, catches and misses" {
  with_lift_running(() => {
    sign_in()
    _ = send("ann", "SAY slow lift 3")
    for line in ["AGAIN 2", "AGAIN 2", "BACK 2 Lift 3 schneller"] { _ = send("bea", line) }
    expect is_refused(send("bea", "BACK 2 Lift 3 langsam?"), "question")
    _ = send("bea", "BACK 2 Lift 3 langsam")
    for _ in 0..2 { send_garbled() }
    for line in ["AGAIN 3", "BACK 3 Sessel 12 an Lift 3 prüfen"] { _ = send("bea", line) }
    expect score("bea") == "agreed=3 slips=1 caught=1 missed=0 false_alarms=1"
    _ = send("bea", "BACK 4 Sessel 21 an Lift 3 beladen")
    expect score("bea") == "agreed=3 slips=2 caught=1 missed=1 false_alarms=1"
    expect score("ann") == blank_score
  })
}

test "a stop spares the sender a miss but not the receiver, whose score follows her to lift 4" {
  with_verdict_held(() => {
    expect send("ida", "STOP 3") == ["STOPPED 3"]
    wait(20s)
    expect send("ida", "REVIEW 3")[0].contains(" nobody=1 ")
    close("bea")
    _ = send("bea", "JOIN 4 bottom de bea")
    _ = send("al", "JOIN 4 top en al")
    _ = send("al", "SAY check lift 4")
    _ = send("bea", "BACK 1 Lift 4 prüfen")
    expect send("ida", "SCORES") == [
      "SCORES 3",
      "SCORE ann {blank_score}",
      "SCORE bea agreed=2 slips=0 caught=0 missed=1 false_alarms=0",
      "SCORE al {blank_score}",
    ]
  })
}

test "scores outlast the review's drills, and stop at 1,000 names" {
  with_lift_running(() => {
    sign_in()
    for id in 2..152 {
      send_garbled()
      _ = send("bea", "AGAIN {id}\nBACK {id} Sessel 12 an Lift 3 prüfen")
    }

    expect send("ida", "REVIEW 3")[0].starts_with("REVIEW 3 drills=100 ")
    expect score("bea") == "agreed=151 slips=0 caught=150 missed=0 false_alarms=0"
    for i in 3..=1_000 {
      _ = send("guest", "JOIN {i + 1} top en guest{i}")
      close("guest")
    }

    expect send("ida", "SCORES")[0] == "SCORES 1000"
    _ = send("late", "JOIN 4 top en late")
    _ = send("guest", "JOIN 4 bottom en guest3\nSAY check lift 4")
    expect outcomes(send("late", "BACK 2 check lift 4")) == ["CONFIRMED"]
    lines = send("ida", "SCORES")
    expect lines[0] == "SCORES 1000 full" and lines.size == 1_001
    expect lines.last() == "SCORE guest1000 {blank_score}"
    expect send("ida", "STOP 3") == ["STOPPED 3"]
  })
}

test "a refused line isn't scored, and nor is asking again after a say-back" {
  with_lift_running(() => {
    sign_in()
    for _ in 0..2 { _ = send("ann", "SAY slow lift 3") }
    for line in ["AGAIN 2", "BACK 2 slow lift 3"] {
      expect is_refused(send("ann", line), "not_receiver")
    }

    for line in ["AGAIN 9", "BACK 2 Lift 3 schneller", "AGAIN 2", "BACK 3 roger"] {
      _ = send("bea", line)
    }

    expect score("bea") == "agreed=1 slips=1 caught=0 missed=0 false_alarms=0"
    for _ in 0..2 { _ = send("bea", "AGAIN 3") }
    expect score("bea") == "agreed=1 slips=1 caught=0 missed=0 false_alarms=1"
    expect score("ann") == blank_score
  })
}

test "namesakes share a score, and only a name that's been seated has one" {
  with_lift_running(() => {
    sign_in()
    expect is_refused(send("eve", "JOIN 3 top en eve"), "taken")
    _ = send("cy", "JOIN 4 top en Bea")
    _ = send("di", "JOIN 4 bottom en bea")
    _ = send("cy", "SAY check lift 4")
    _ = send("di", "BACK 1 check lift 4")
    expect send("ida", "scores") == [
      "SCORES 3",
      "SCORE ann {blank_score}",
      "SCORE bea agreed=2 slips=0 caught=0 missed=0 false_alarms=0",
      "SCORE Bea {blank_score}",
    ]
    expect is_refused(send("ann", "SCORES"), "unknown")
    expect is_refused(send("flo", "SCORES"), "join_first")
  })
}
