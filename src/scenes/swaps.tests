// Two trainees changing ends.
import tasks
import server/scenarios { close, wait, write_bytes }
import ./steps {
  after_prefix, blank_score, both_running, clear_both, is_refused, is_refused_after, labels,
  offer_swap, order_garble, receive, score, second_tries, send, sign_in, swap_ends,
  with_lift_running, with_pair, with_start_waiting, with_two_lifts_running, with_verdict_held,
}

with scenarios

test "two trainees swap ends and back, with their names, languages and scores" {
  with_lift_running(() => {
    sign_in()
    offer_swap("ann")
    swap_ends()
    expect send("ann", "SAY slow lift 3") == ["SENT 2 slow, lift 3"]
    expect receive("bea") == ["HEAR 2 slow lift 3", "MEANS 2 langsam, Lift 3"]
    expect send("bea", "BACK 2 Lift 3 langsam") == ["CONFIRMED 2 langsam, Lift 3"]
    expect receive("ann").last() == "CONFIRMED 2 slow, lift 3"
    expect score("ann") == blank_score and score("bea").starts_with("agreed=2 ")

    offer_swap("bea")
    expect send("ann", "SWAP") == ["SWAPPED 3 bottom"]
    expect receive("bea") == ["SWAPPED 3 top"]
    expect send("ida", "WATCH 3") == [both_running]
  })
}

test "any stop ends an offer, and a swap leaves the lift stopped" {
  (name, line) = each(
    ("bea", "Halt"),
    ("ann", "not clear"),
    ("cy", "stop lift 3"),
    ("ida", "STOP 3"),
    ("ida", "STOP"),
  )
  with_two_lifts_running(() => {
    offer_swap("ann")
    reply = send(name, line)
    for trainee in ["ann", "bea"] {
      expect labels(if trainee == name { reply } else { receive(trainee) }) == ["STOP", "MEANS"]
    }

    offer_swap("bea")
    expect send("ann", "SWAP") == ["SWAPPED 3 top"]
    expect receive("bea") == ["SWAPPED 3 bottom"]
    expect is_refused(send("ann", "SAY start lift 3"), "not_clear")
    expect send("ann", "CLEAR 2 lift 3 all clear") == ["CLEARED 2 top"]
    expect send("bea", "CLEAR 2 Lift 3 alles frei") == ["CLEARED 2 top", "CLEARED 2 bottom"]
    expect send("ann", "SAY start lift 3") == ["CLEARED 2 bottom", "SENT 3 start, lift 3"]
    expect send("bea", "BACK 3 Lift 3 starten").last() == "RUNNING 3"
  })
}

test "a watcher sees SWAP typed at the old end, and SWAPPED told at the new one" {
  with_lift_running(() => {
    sign_in()
    _ = send("ida", "WATCH 3")
    for name in ["ann", "bea"] { _ = send(name, "SWAP") }
    expect receive("ida") == [
      "TYPED 3 bottom ann SWAP",
      "TOLD 3 bottom ann SWAPPING ann",
      "TOLD 3 top bea SWAPPING ann",
      "TYPED 3 top bea SWAP",
      "TOLD 3 bottom bea SWAPPED 3 bottom",
      "TOLD 3 top ann SWAPPED 3 top",
    ]
    expect send("ida", "WATCH 3") == ["WATCHING 3 running bottom=bea top=ann"]
  })
}

test "a trainee who leaves frees the seat that they now hold, and a newcomer inherits no offer" {
  with_lift_running(() => {
    swap_ends()
    offer_swap("bea")
    close("ann")
    expect receive("bea") == ["LEFT ann", "STOP 2 (ann left)"]
    expect is_refused(send("bea", "SWAP"), "alone")
    expect is_refused(send("early", "JOIN 3 bottom fr cy"), "taken")
    expect send("cy", "JOIN 3 top fr cy")
      == ["JOINED 3 top", "STOP 2 (the lift is stopped)", "PAIRED de bea"]
    expect send("cy", "SWAP") == ["SWAPPING cy"]
    expect send("bea", "SWAP") == ["PAIRED fr cy", "SWAPPING cy", "SWAPPED 3 top"]
    expect receive("cy") == ["SWAPPED 3 bottom"]
  })
}

test "a newcomer after a swap gives and takes back just their own all-clear" {
  with_lift_running(() => {
    swap_ends()
    close("ann")
    expect receive("bea") == ["LEFT ann", "STOP 2 (ann left)"]
    _ = send("cy", "JOIN 3 top en cy")
    expect send("bea", "CLEAR 2 Lift 3 alles frei") == ["PAIRED en cy", "CLEARED 2 bottom"]
    expect send("cy", "CLEAR 2 lift 3 all clear") == ["CLEARED 2 bottom", "CLEARED 2 top"]
    expect is_refused_after(send("cy", "not clear"), ["WITHDRAWN 2 top"], "unknown")
    expect receive("bea") == ["CLEARED 2 top", "WITHDRAWN 2 top"]
    expect is_refused(send("bea", "SAY Lift 3 starten"), "not_clear")

    expect send("cy", "CLEAR 2 lift 3 all clear") == ["CLEARED 2 top"]
    expect send("bea", "SAY Lift 3 starten") == ["CLEARED 2 top", "SENT 3 starten, Lift 3"]
    expect send("cy", "BACK 3 start lift 3").last() == "RUNNING 3"
  })
}

test "after a swap, a say-back with the right number and a slip catches the garble" {
  with_lift_running(() => {
    sign_in()
    order_garble("chair")
    _ = send("ann", "SAY check chair 12 on lift 3")
    _ = receive("bea")
    swap_ends()
    expect send("bea", "BACK 2 Sessel 12 an Lift 3 beladen") == [
      "GARBLED 2 chair 12 arrived as 21, caught by bea",
      "DIFFERS 2 action: sent prüfen, said back beladen",
      "HEAR 2 check chair 12 on lift 3",
      "MEANS 2 prüfen, Lift 3, Sessel 12",
    ]
    expect score("bea") == "agreed=1 slips=1 caught=1 missed=0 false_alarms=0"
  })
}

test "an order to garble stays with the lift across a swap" {
  with_lift_running(() => {
    sign_in()
    order_garble("chair")
    swap_ends()
    _ = send("bea", "SAY Sessel 12 an Lift 3 prüfen")
    expect receive("ann")
      == ["HEAR 2 Sessel 21 an Lift 3 prüfen", "MEANS 2 check, lift 3, chair 21"]
    _ = send("ann", "AGAIN 2")
    expect send("ida", "REVIEW 3")[1]
      == "DRILL 2 receiver bea to ann: chair 12 arrived as 21, caught by ann"
  })
}

test "SWAP with more after it is refused or stops the lift, and an instructor's is refused" {
  line = each("SWAP stop", "SWAP do not stop", "SWAP not clear")
  with_lift_running(() => {
    sign_in()
    expect send("ann", "SWAP now") == ["ERR usage send SWAP with nothing after it"]
    expect send("ann", "SWOP")
      == ["ERR unknown send SAY, BACK, CLEAR, AGAIN, WRONG, CANCEL or SWAP, or just stop"]
    expect is_refused(send("ida", "SWAP"), "teach_usage")
    expect receive("bea") == []
    offer_swap("bea")
    expect send("ann", line) == ["STOP 2 ann: {line}", "MEANS 2 stop, lift 3"]
    expect receive("bea") == ["STOP 2 ann: {line}", "MEANS 2 stopp, Lift 3"]
    expect send("ida", "WATCH 3") == ["WATCHING 3 stopped bottom=ann top=bea"]
  })
}

test "a waiting instruction keeps its sender, who can't confirm it from the other end" {
  with_start_waiting(() => {
    swap_ends()
    for line in ["BACK 1 start lift 3", "AGAIN 1"] {
      expect is_refused(send("ann", line), "not_receiver")
    }

    expect is_refused(send("bea", "CANCEL 1"), "not_sender")
    expect send("bea", "AGAIN 1") == ["HEAR 1 start lift 3", "MEANS 1 starten, Lift 3"]
    expect receive("ann") == []
    expect send("bea", "BACK 1 Lift 3 starten") == ["CONFIRMED 1 starten, Lift 3", "RUNNING 3"]
  })
}

test "a held verdict waits for the same sender after a swap" {
  catcher = each("ann", "the relay")
  with_verdict_held(() => {
    swap_ends()
    for line in second_tries { expect send("bea", line) == ["WAIT 2"] }
    expect is_refused(send("bea", "WRONG 2"), "not_sender")
    if catcher == "ann" { _ = write_bytes("ann", "WRONG 2\n", 0s) } else { wait(10s) }
    expect receive("ann") == [
      "GARBLED 2 chair 12 arrived as 21, caught by {catcher}",
      "DIFFERS 2 chair: sent 12, said back 21",
    ]
    expect labels(receive("bea")) == ["GARBLED", "DIFFERS", "HEAR", "MEANS"]
  })
}

test "a swap doesn't let one trainee clear both ends over the other's warning" {
  with_start_waiting(() => {
    expect send("bea", "nicht frei")[0] == "WITHDRAWN 0 top"
    _ = receive("ann")
    swap_ends()
    expect send("ann", "CLEAR 0 lift 3 all clear") == ["CLEARED 0 top"]
    expect is_refused(send("ann", "SAY start lift 3"), "not_clear")
    expect send("bea", "CLEAR 0 Lift 3 alles frei").last() == "CLEARED 0 bottom"
    expect send("bea", "SAY Lift 3 starten") == ["SENT 2 starten, Lift 3"]
  })
}

test "two all-clears from the same end don't restart a lift" {
  with_pair(() => {
    _ = send("ann", "CLEAR 0 lift 3 all clear")
    _ = receive("bea")
    swap_ends()
    expect send("bea", "CLEAR 0 Lift 3 alles frei") == ["CLEARED 0 bottom"]
    expect is_refused(send("bea", "SAY Lift 3 starten"), "not_clear")
    expect send("ann", "CLEAR 0 lift 3 all clear").last() == "CLEARED 0 top"
    expect send("ann", "SAY start lift 3") == ["SENT 1 start, lift 3"]
  })
}

test "a warning takes back an all-clear that was given at the other end, but not an offer" {
  with_pair(() => {
    _ = send("ann", "CLEAR 0 lift 3 all clear")
    _ = receive("bea")
    swap_ends()
    offer_swap("bea")
    expect send("ann", "not clear")[0] == "WITHDRAWN 0 bottom"
    expect send("ann", "CLEAR 0 lift 3 all clear\nSWAP") == ["CLEARED 0 top", "SWAPPED 3 bottom"]
    expect send("bea", "CLEAR 0 Lift 3 alles frei").last() == "CLEARED 0 top"
    expect is_refused(send("bea", "SAY Lift 3 starten"), "not_clear")
  })
}

test "a warning takes back the partner's all-clear for the end where the speaker now is" {
  with_pair(() => {
    _ = send("ann", "CLEAR 0 lift 3 all clear")
    _ = receive("bea")
    swap_ends()
    expect is_refused_after(send("bea", "nicht frei"), ["WITHDRAWN 0 bottom"], "unknown")
    expect receive("ann") == ["WITHDRAWN 0 bottom"]

    offer_swap("ann")
    expect send("bea", "SWAP\nCLEAR 0 Lift 3 alles frei") == ["SWAPPED 3 top", "CLEARED 0 top"]
    _ = receive("ann")
    expect is_refused(send("ann", "SAY start lift 3"), "not_clear")
    expect send("ann", "CLEAR 0 lift 3 all clear") == ["CLEARED 0 bottom"]
    expect send("ann", "SAY start lift 3") == ["SENT 1 start, lift 3"]
    expect send("bea", "BACK 1 Lift 3 starten").last() == "RUNNING 3"
  })
}

test "after a swap, one warning can take back the all-clears of both ends" {
  with_pair(() => {
    clear_both(0)
    swap_ends()
    expect send("ann", "SAY start lift 3") == ["SENT 1 start, lift 3"]
    _ = receive("bea")
    withdrawal: List<Text> = ["WITHDRAWN 0 bottom", "WITHDRAWN 0 top", "CANCELED 1"]
    expect is_refused_after(send("ann", "sorry, the bottom was not clear"), withdrawal, "unknown")
    expect is_refused(send("ann", "sorry, the bottom was not clear"), "unknown")
    expect receive("bea") == withdrawal

    expect send("ann", "CLEAR 0 lift 3 all clear") == ["CLEARED 0 top"]
    expect is_refused(send("ann", "SAY start lift 3"), "not_clear")
    expect send("bea", "CLEAR 0 Lift 3 alles frei").last() == "CLEARED 0 bottom"
    expect send("ann", "SAY start lift 3") == ["CLEARED 0 bottom", "SENT 2 start, lift 3"]
  })
}

test "when both swap and talk at once, each gets just their own lines, in order" {
  with_lift_running(() => {
    sign_in()
    _ = send("ida", "WATCH 3")
    (ann, bea) = simulate(
      only: [],
      () => tasks.all(
        () => send("ann", "SAY slow lift 3\nSWAP\nSWAP now\nSWAP"),
        () => send("bea", "SWAP\nSAY Lift 3 prüfen\nSWAP\nAGAIN 9"),
      ),
    )

    seen = receive("ida").map(line => line.replace("TOLD 3 top ", "TOLD 3 bottom "))
    for (name, lines, code) in [("ann", ann, "usage"), ("bea", bea, "not_open")] {
      expect after_prefix(seen, "TOLD 3 bottom {name} ") == lines + receive(name)
      expect is_refused(lines.filter(line => line.starts_with("ERR ")), code)
      expect labels(lines).has("SWAPPED")
    }
  })
}

test "when a stop and a swap cross, they only swap if the swap came first" {
  with_lift_running(() => {
    sign_in()
    offer_swap("ann")
    _ = simulate(only: [], () => tasks.all(() => send("ida", "STOP 3"), () => send("bea", "SWAP")))
    (order, status) = (labels(receive("ann")), send("ida", "WATCH 3")[0])
    expect (order == ["SWAPPED", "STOP", "MEANS"]
        and status.ends_with("stopped bottom=bea top=ann"))
      or (order == ["STOP", "MEANS", "SWAPPING"] and status.ends_with("stopped bottom=ann top=bea"))
  })
}

test "when a trainee leaves just as their offer is taken, the partner keeps a seat" {
  with_lift_running(() => {
    sign_in()
    offer_swap("ann")
    (_, bea) = simulate(only: [], () => {
      tasks.all(() => send("ann", "x".repeat(1_025)), () => send("bea", "SWAP"))
    })

    (order, status) = (labels(bea + receive("bea")), send("ida", "WATCH 3")[0])
    expect (order == ["SWAPPED", "LEFT", "STOP"] and status.ends_with("stopped bottom=bea top="))
      or (order == ["LEFT", "STOP", "ERR"] and status.ends_with("stopped bottom= top=bea"))
  })
}

test "a trainee who is behind keeps their backlog across a swap, and holds nobody up" {
  with_lift_running(() => {
    offer_swap("ann")
    text = "slow lift 3{"!".repeat(1_000)}"
    var backlog = List<Text>()
    for id in 2..102 {
      expect labels(send("bea", "SAY {text}\nCANCEL {id}")) == ["SENT", "CANCELED"]
      backlog += ["HEAR {id} {text}", "MEANS {id} slow, lift 3", "CANCELED {id}"]
    }

    expect send("bea", "SWAP") == ["SWAPPED 3 bottom"]
    expect receive("ann") == backlog + ["SWAPPED 3 top"]
    expect receive("bea") == []
  })
}
