// These tests run the real main on a simulated network and clock, so a wait takes no time and a
// race can be repeated.
import tasks
import server/scenarios { checkpoint, close, send_sigterm, wait, write_bytes }
import ./samples

with scenarios

const token = "0123456789abcdef0123456789abcdef"
const arguments: List<Text> = ["--listen", "127.0.0.1:8090", "--phrases", "phrases.csv"]

fn with_server(scenario: fn()) {
  scenarios.run(
    main,
    settings: arguments + ["INSTRUCTORS=ida:{token}"],
    files: [("phrases.csv", samples.table_file)],
    scenario,
  )
}

// Seats Ann at the bottom of lift 3, in English, and Bea at the top, usually in German.
fn with_pair(scenario: fn(), bea_speaks: Str = "de") {
  with_server(() => {
    _ = send("ann", "JOIN 3 bottom en ann")
    _ = send("bea", "JOIN 3 top {bea_speaks} bea")
    _ = receive("ann")
    scenario()
  })
}

// Sends a line on the named connection, which stays open, and returns the lines that arrive.
fn send(connection: Str, line: Str) -> List<Text> { exchange(connection, "{line}\n") }

fn receive(connection: Str) -> List<Text> { exchange(connection, "") }

fn exchange(connection: Str, text: Str) -> List<Text> {
  write_bytes(connection, text, 200ms).bytes().utf8_lossy().lines().map(line => "{line}")
}

fn is_refused(lines: [Text], code: Str) -> Bool {
  lines is [line] and line.starts_with("ERR {code} ")
}

// Whether a warning took something back, as `withdrawal` tells, and was then refused.
fn is_refused_after(lines: [Text], withdrawal: [Text], code: Str) -> Bool {
  lines.first_items(withdrawal.size) == withdrawal and is_refused(lines[withdrawal.size..], code)
}

// ## Pairing

test "the two ends of a lift are paired, and other lifts hear nothing of it" {
  with_server(() => {
    expect send("cy", "JOIN 4 top en cy") == ["JOINED 4 top", "STOP 0 (the lift is stopped)"]
    expect send("ann", "JOIN 3 bottom en ann")
      == ["JOINED 3 bottom", "STOP 0 (the lift is stopped)"]
    expect send("bea", "join 3 Top FR Béa")
      == ["JOINED 3 top", "STOP 0 (the lift is stopped)", "PAIRED en ann"]
    expect receive("ann") == ["PAIRED fr Béa"]
    expect receive("cy") == []
  })
}

test "a station is freed when its trainee leaves, but not when they're only quiet" {
  with_server(() => {
    _ = send("ann", "JOIN 3 bottom en ann")
    _ = send("bea", "JOIN 3 top en bea")
    wait(1h, jumps: 10)
    expect is_refused(send("early", "JOIN 3 bottom en cy"), "taken")

    close("ann")
    expect receive("bea") == ["LEFT ann", "STOP 1 (ann left)"]
    expect send("cy", "JOIN 3 bottom en cy")
      == ["JOINED 3 bottom", "STOP 1 (the lift is stopped)", "PAIRED en bea"]
  })
}

test "of trainees who ask for one station at once, just one gets it" {
  with_server(() => {
    replies = simulate(only: [], () => tasks.map_index(3, i => send("t{i}", "JOIN 3 top en t{i}")))
    expect replies.count(reply => is_refused(reply, "taken")) == 2
    expect replies.count(reply => reply[0] == "JOINED 3 top") == 1
  })
}

test "a bad first line closes the connection, but a station's typing mistake doesn't" {
  with_server(() => {
    for line in [
      "HELLO",
      "JOIN 3 middle en ann",
      "JOIN 10000 top en ann",
      "JOIN 3 top en a:b",
      "JOIN 3",
    ] {
      reply = write_bytes(line, "{line}\nJOIN 3 top en ann\n", 1s)
      expect reply.bytes().starts_with("ERR join_first ") and reply.is_closed()
    }

    expect is_refused(send("eve", "JOIN 3 top xx eve"), "language")
    _ = send("ann", "JOIN 3 top en ann")
    for _ in 0..2 { expect is_refused(send("ann", "SYA hello"), "unknown") }
  })
}

test "a shutdown doesn't wait for an idle station" {
  with_server(() => {
    _ = send("ann", "JOIN 3 top en ann")
    since = checkpoint()
    send_sigterm()
    expect since.exit_codes() == [0]
    expect checkpoint().at - since.at < 1000
    expect receive("ann") == ["BYE the relay is shutting down"]
  })
}

// ## Instructions

test "an instruction is confirmed once it's said back, in any language" {
  with_pair(() => {
    expect send("ann", "SAY Please unload chair twelve on lift 3")
      == ["SENT 1 unload, lift 3, chair 12"]
    expect receive("bea")
      == ["HEAR 1 Please unload chair twelve on lift 3", "MEANS 1 entladen, Lift 3, Sessel 12"]
    expect send("bea", "BACK 1 Lift drei, Sessel 12 entladen")
      == ["CONFIRMED 1 entladen, Lift 3, Sessel 12"]
    expect receive("ann") == [
      "SAIDBACK 1 Lift drei, Sessel 12 entladen",
      "MEANS 1 unload, lift 3, chair 12",
      "CONFIRMED 1 unload, lift 3, chair 12",
    ]
    expect is_refused(send("bea", "BACK 1 Lift 3 Sessel 12 entladen"), "not_open")
  })
}

test "each difference is pointed out to both, and the receiver can try again" {
  with_pair(() => {
    _ = send("bea", "SAY Lift 3 Sessel 12 nicht beladen")
    _ = receive("ann")
    for (text, difference) in [
      ("don't unload lift 3 chair 12", "action: sent load, said back unload"),
      ("load lift 3 chair 12", "negation: sent not, said back none"),
      ("don't load lift 3", "chair: sent 12, said back none"),
      ("don't load lift 12 chair 3", "lift: sent 3, said back 12; chair: sent 12, said back 3"),
    ] {
      expect send("ann", "BACK 1 {text}") == ["DIFFERS 1 {difference}"]
    }

    expect receive("bea")[2] == "DIFFERS 1 action: sent beladen, said back entladen"
    expect is_refused(send("ann", "BACK 1 roger"), "no_action")
    expect send("ann", "BACK 1 don't load lift 3 chair 12")
      == ["CONFIRMED 1 not load, lift 3, chair 12"]
  })
}

test "only the receiver can say an instruction back, and only the sender can cancel it" {
  with_pair(() => {
    _ = send("cy", "JOIN 4 top en cy")
    _ = send("ann", "SAY check lift 3")
    _ = receive("bea")
    expect is_refused(send("ann", "BACK 1 check lift 3"), "not_receiver")
    expect is_refused(send("cy", "BACK 1 check lift 3"), "not_open")
    expect is_refused(send("bea", "CANCEL 1"), "not_sender")
    expect send("ann", "CANCEL 1") == ["CANCELED 1"]
    expect receive("bea") == ["CANCELED 1"]
    expect is_refused(send("bea", "BACK 1 check lift 3"), "not_open")
  })
}

test "an instruction that's refused isn't passed on" {
  with_pair(() => {
    _ = send("cy", "JOIN 4 top en cy")
    expect is_refused(send("cy", "SAY check lift 4"), "alone")
    expect is_refused(send("ann", "SAY check lift 4"), "wrong_lift")
    expect is_refused(send("ann", "SAY check chair 4"), "wrong_lift")
    expect is_refused(send("ann", "BACK check lift 3"), "usage")
    expect receive("bea") == []

    expect exchange("ann", "SAY check lift 3\n".repeat(20)).last() == "SENT 20 check, lift 3"
    expect is_refused(send("ann", "SAY check lift 3"), "too_many")
  })
}

test "a line with several faults is refused for the first that the relay looks for" {
  with_lift_running(() => {
    for (text, code) in [
      ("no, slow and unload lift 3?", "question"),
      ("no, slow and unload lift 3, 2 people", "two_actions"),
      ("no, slow lift three soon, the chair", "loose_number"),
      ("no, slow lift 3, the chair", "no_chair"),
      ("no, slow lift 3 chair 1 chair 2", "two_numbers"),
      ("no, slow lift 3 lift 4", "loose_negation"),
    ] {
      expect is_refused(send("ann", "SAY {text}"), code)
    }

    expect receive("bea") == []
  })
}

test "an instruction doesn't cancel an earlier one that it contradicts" {
  with_lift_running(() => {
    expect send("ann", "SAY reverse lift 3") == ["SENT 2 reverse, lift 3"]
    expect send("ann", "SAY do not reverse lift 3") == ["SENT 3 not reverse, lift 3"]
    expect labels(receive("bea")) == ["HEAR", "MEANS", "HEAR", "MEANS"]
    expect send("bea", "BACK 3 Lift 3 nicht rückwärts") == ["CONFIRMED 3 nicht rückwärts, Lift 3"]
    expect send("bea", "BACK 2 Lift 3 rückwärts") == ["CONFIRMED 2 rückwärts, Lift 3"]
  })
}

test "a trainee can't forge a line of the relay's" {
  with_pair(() => {
    _ = send("ann", "SAY check lift 3\rCONFIRMED")
    expect receive("bea")[0] == "HEAR 1 check lift 3 CONFIRMED"
    _ = send("ann", "stop\rCONFIRMED\u{1b}[K")
    expect receive("bea")[0] == "STOP 2 ann: stop CONFIRMED\u{fffd}"
  })
}

// ## Stops

test "a stop passes at once, and cancels the unconfirmed instructions of its own lift only" {
  with_pair(() => {
    _ = send("cy", "JOIN 4 top en cy")
    _ = send("di", "JOIN 4 bottom en di")
    _ = send("cy", "SAY check lift 4")
    _ = send("bea", "SAY Lift 3 prüfen")
    _ = send("ann", "SAY unload lift 3")
    _ = receive("bea")
    _ = send("ann", "No! Stop! Chair twelve")
    expect receive("bea") == [
      "STOP 3 ann: No! Stop! Chair twelve",
      "MEANS 3 stopp, Lift 3, Sessel 12",
      "CANCELED 1",
      "CANCELED 2",
    ]
    expect is_refused(send("ann", "BACK 1 check lift 3"), "not_open")
    expect is_refused(send("bea", "BACK 2 Lift 3 entladen"), "not_open")
    expect send("di", "BACK 1 check lift 4").last() == "CONFIRMED 1 check, lift 4"
  })
}

test "a stop is never refused, whatever line it's in" {
  with_server(() => {
    _ = send("ann", "JOIN 3 bottom en ann")
    for i, line in [
      "SAY stop", "BACK 99 stop", "BACK stop", "CANCEL 1 halt", "sya\tstop lift 77?",
    ] {
      expect send("ann", line)[0].starts_with("STOP {i + 1} ann: ")
    }

    expect write_bytes("ann", concat([[0xff], "stop\n"]), 1s).bytes().starts_with("STOP 6 ")
  })
}

test "a stop that names another lift stops that one too" {
  with_pair(() => {
    _ = send("cy", "JOIN 4 top en cy")
    _ = send("cy", "SAY stop lift 3, lift 3!")
    expect receive("ann") == ["STOP 1 cy at lift 4: stop lift 3, lift 3!", "MEANS 1 stop, lift 3"]
    expect send("cy", "stop")[0] == "STOP 2 cy: stop"
  })
}

test "losing a station stops the lift" {
  with_pair(() => {
    _ = send("bea", "SAY Lift 3 prüfen")
    expect send("ann", "x".repeat(1_025)).last() == "BYE that line is too long"
    expect receive("bea") == ["LEFT ann", "STOP 2 (ann left)", "CANCELED 1"]
  })
}

test "a station that falls too far behind is disconnected, which stops the lift" {
  with_pair(() => {
    for _ in 0..12 { _ = exchange("ann", "stop{"!".repeat(1_000)}\n".repeat(20)) }
    reply = write_bytes("bea", "", 1s)
    expect reply.bytes().ends_with("\nBYE you fell too far behind\n") and reply.is_closed()
    expect receive("ann") == ["LEFT bea", "STOP 241 (bea left)"]
  })
}

test "when a stop and a say-back cross, both stations see the same one win" {
  with_pair(() => {
    _ = send("ann", "SAY check lift 3")
    (ann, bea) = simulate(only: [], () => {
      tasks.all(() => send("ann", "stop"), () => send("bea", "BACK 1 Lift 3 prüfen"))
    })

    order = outcomes(ann + receive("ann"))
    expect order == ["CONFIRMED", "STOP"] or order == ["STOP", "CANCELED"]
    expect outcomes(bea + receive("bea")) == order
  })
}

fn outcomes(lines: [Text]) -> List<Text> {
  labels(lines).filter(word => word is "CONFIRMED" | "CANCELED" | "STOP" | "RUNNING")
}

fn labels(lines: [Text]) -> List<Text> { lines.map(line => "{line.cut(' ').0}") }

// ## Restarts

fn clear_both(stop: Int) {
  expect send("ann", "CLEAR {stop} lift 3 all clear").last() == "CLEARED {stop} bottom"
  expect send("bea", "CLEAR {stop} Lift 3 alles frei").last() == "CLEARED {stop} top"
  _ = receive("ann")
}

test "a lift starts after two all-clears and a say-back, and needs new ones after a stop" {
  with_pair(() => {
    for _ in 0..2 {
      expect send("ann", "CLEAR 0 lift 3 all clear") == ["CLEARED 0 bottom"]
    }

    expect is_refused(send("ann", "SAY start lift 3"), "not_clear")
    clear_both(0)
    for text in ["slow lift 3", "do not stop lift 3"] {
      expect is_refused(send("ann", "SAY {text}"), "stopped")
    }

    expect send("ann", "SAY start lift 3") == ["SENT 1 start, lift 3"]
    expect outcomes(send("bea", "BACK 1 Lift 3 nicht starten")) == []
    expect outcomes(send("bea", "BACK 1 Lift 3 starten")) == ["CONFIRMED", "RUNNING"]
    expect receive("ann").last() == "RUNNING 3"
    expect is_refused(send("ann", "CLEAR 0 lift 3 all clear"), "running")
    expect send("ann", "SAY do not stop lift 3") == ["SENT 2 do not stop, lift 3"]

    // A say-back that drops the negation is a stop like any other.
    expect outcomes(send("bea", "BACK 2 Lift 3 anhalten")) == ["STOP", "CANCELED"]
    _ = receive("ann")
    expect is_refused(send("ann", "SAY start lift 3"), "not_clear")
    clear_both(3)
    expect send("ann", "SAY restart lift 3") == ["SENT 4 start, lift 3"]
  })
}

test "an all-clear has to be plain, and answer the latest stop" {
  with_pair(() => {
    clear_both(0)
    _ = send("ann", "stop")
    for (line, code) in [
      ("SAY start lift 3", "not_clear"),
      ("CLEAR 0 lift 3 all clear", "stale"),
      ("CLEAR 2 lift 3 all clear", "stale"),
      ("CLEAR 1 lift 3 is not clear", "not_all_clear"),
      ("CLEAR 1 lift 4 all clear", "not_all_clear"),
      ("CLEAR 1 lift 3 chair 12 is clear", "not_all_clear"),
      ("SAY lift 3 all clear", "use_clear"),
    ] {
      expect is_refused(send("ann", line), code)
    }
  })
}

test "a station can take back its all-clear, which cancels a restart" {
  with_pair(() => {
    clear_both(0)
    _ = send("ann", "SAY start lift 3")
    expect send("ann", "SAY don't start!")
      == ["WITHDRAWN 0 bottom", "CANCELED 1", "ERR wrong_lift name your own lift"]
    expect outcomes(send("bea", "BACK 1 Lift 3 starten")) == ["CANCELED"]

    clear_both(0)
    expect send("bea", "SAY Lift 3 nicht frei")
      == ["WITHDRAWN 0 top", "SENT 2 nicht alles frei, Lift 3"]
    expect is_refused(send("bea", "SAY Lift 3 starten"), "not_clear")
  })
}

test "a newcomer doesn't inherit an all-clear" {
  with_pair(() => {
    clear_both(0)
    close("bea")
    _ = receive("ann")
    expect is_refused(send("ann", "CLEAR 1 lift 3 all clear"), "alone")
    _ = send("cy", "JOIN 3 top en cy")
    _ = send("ann", "CLEAR 1 lift 3 all clear")
    expect is_refused(send("ann", "SAY start lift 3"), "not_clear")
  })
}

test "when a stop and a restart cross, the lift ends up stopped" {
  with_pair(() => {
    clear_both(0)
    _ = send("ann", "SAY start lift 3")
    (ann, _) = simulate(only: [], () => {
      tasks.all(() => send("ann", "stop"), () => send("bea", "BACK 1 Lift 3 starten"))
    })

    order = outcomes(ann + receive("ann"))
    expect order == ["CONFIRMED", "RUNNING", "STOP"] or order == ["STOP", "CANCELED"]
    expect is_refused(send("ann", "SAY slow lift 3"), "stopped")
  })
}

test "when another lift's stop and a restart cross, the lift ends up stopped" {
  with_pair(() => {
    _ = send("cy", "JOIN 4 top en cy")
    clear_both(0)
    _ = send("ann", "SAY start lift 3")
    (_, bea) = simulate(only: [], () => {
      tasks.all(
        () => send("cy", "stop lift 9 and lift three"),
        () => send("bea", "BACK 1 Lift 3 starten"),
      )
    })

    order = outcomes(receive("ann"))
    expect order == ["CONFIRMED", "RUNNING", "STOP"] or order == ["STOP", "CANCELED"]
    expect outcomes(bea + receive("bea")) == order
    expect is_refused(send("ann", "SAY start lift 3"), "not_clear")
  })
}

// ## Unknown words

fn is_refused_for(lines: [Text], word: Str) -> Bool {
  is_refused(lines, "unknown_word") and lines[0].contains("'{word}'")
}

test "an all-clear with a word that the table lacks is refused, but not one with harmless words" {
  with_pair(() => {
    expect is_refused_for(send("ann", "CLEAR 0 lift 3 almost clear"), "almost")
    line = "CLEAR 0 lift 3 clear except for the child under the chairlift"
    expect is_refused_for(send("ann", line), "except")
    expect receive("bea") == []
    expect is_refused_for(send("bea", "CLEAR 0 Lift 3 fast frei"), "fast")
    expect is_refused(send("ann", "SAY start lift 3"), "not_clear")

    expect send("ann", "CLEAR 0 lift 3 is all clear, thanks") == ["CLEARED 0 bottom"]
    expect send("bea", "CLEAR 0 Lift 3 ist frei, danke") == ["CLEARED 0 bottom", "CLEARED 0 top"]
  })
}

test "a symbol or an unmarked question doesn't have an all-clear refused" {
  text = each("lift 3 clear ❌", "is lift 3 clear")
  with_pair(() => { expect send("ann", "CLEAR 0 {text}") == ["CLEARED 0 bottom"] })
}

test "a start or its say-back with a word that the table lacks is refused" {
  with_pair(() => {
    clear_both(0)
    expect is_refused_for(send("ann", "SAY start loading lift 3"), "loading")
    expect receive("bea") == []
    expect send("ann", "SAY please start lift three") == ["SENT 1 start, lift 3"]
    _ = receive("bea")
    expect is_refused_for(send("bea", "BACK 1 Lift 3 später starten"), "später")
    expect receive("ann") == []
    expect send("bea", "BACK 1 Lift 3 bitte starten")
      == ["CONFIRMED 1 starten, Lift 3", "RUNNING 3"]
  })
}

test "other instructions and say-backs pass over words that the table lacks" {
  with_pair(() => {
    clear_both(0)
    expect send("ann", "SAY do not start lift 3 yet")
      == ["WITHDRAWN 0 bottom", "SENT 1 not start, lift 3"]
    expect receive("bea")
      == ["WITHDRAWN 0 bottom", "HEAR 1 do not start lift 3 yet", "MEANS 1 nicht starten, Lift 3"]
    expect send("ann", "SAY check chair 12 on lift 3 for ice") == ["SENT 2 check, lift 3, chair 12"]
    expect is_refused(send("ann", "SAY lift 3 almost clear"), "use_clear")

    expect outcomes(send("bea", "BACK 1 Lift 3 noch nicht starten")) == ["CONFIRMED"]
    expect send("bea", "BACK 2 Lift 3 fast frei")[0].starts_with("DIFFERS 2 ")
  })
}

// ## Warnings

// Both have cleared stop 0, and Ann's start waits as instruction 1.
fn with_start_waiting(scenario: fn(), bea_speaks: Str = "de") {
  with_pair(bea_speaks: bea_speaks, () => {
    clear_both(0)
    expect send("ann", "SAY start lift 3") == ["SENT 1 start, lift 3"]
    _ = receive("bea")
    scenario()
  })
}

test "a warning that's refused still holds the lift until a new all-clear" {
  (line, code) = each(
    ("SAY Do not start lift 3, not clear", "two_actions"),
    ("not clear", "unknown"),
    ("CLEAR 0 lift 3 not clear", "not_all_clear"),
    ("SAY No, lift 3 is not clear", "loose_negation"),
    ("SAY lift 3 not clear, 2 people on the ramp", "loose_number"),
    ("SAY don't start, someone under the chair", "no_chair"),
    ("CLEAR 0 no, wait", "no_action"),  // The command's own word is a phrase for all-clear.
  )
  with_start_waiting(() => {
    withdrawal: List<Text> = ["WITHDRAWN 0 bottom", "CANCELED 1"]
    expect is_refused_after(send("ann", line), withdrawal, code)
    expect receive("bea") == withdrawal
    expect is_refused(send("bea", "BACK 1 Lift 3 starten"), "not_open")
    expect is_refused(send("ann", "SAY start lift 3"), "not_clear")

    expect send("ann", "CLEAR 0 lift 3 all clear") == ["CLEARED 0 bottom"]
    expect send("ann", "SAY start lift 3") == ["SENT 2 start, lift 3"]
    expect send("bea", "BACK 2 Lift 3 starten").last() == "RUNNING 3"
  })
}

test "the receiver can warn too, even in a say-back that's refused, and withdraws only once" {
  (line, code) =
    each(("Nein, nicht frei!", "unknown"), ("BACK 1 Nein, nicht frei!", "loose_negation"))
  with_start_waiting(() => {
    withdrawal: List<Text> = ["WITHDRAWN 0 top", "CANCELED 1"]
    expect is_refused_after(send("bea", line), withdrawal, code)
    expect is_refused(send("bea", "Nein, nicht frei!"), "unknown")
    expect receive("ann") == withdrawal
  })
}

test "a say-back that's passed on takes nothing back, and nor does another negated action" {
  with_start_waiting(() => {
    expect send("bea", "BACK 1 Lift 3 nicht starten")
      == ["DIFFERS 1 negation: sent none, said back nicht"]
    expect receive("ann") == [
      "SAIDBACK 1 Lift 3 nicht starten",
      "MEANS 1 not start, lift 3",
      "DIFFERS 1 negation: sent none, said back not",
    ]
    expect send("ann", "SAY do not load lift 3") == ["SENT 2 not load, lift 3"]
    _ = receive("bea")
    expect send("bea", "BACK 1 Lift 3 starten") == ["CONFIRMED 1 starten, Lift 3", "RUNNING 3"]
  })
}

test "a warning with a stop in it is just a stop" {
  with_start_waiting(() => {
    expect send("ann", "not clear, stop!")
      == ["STOP 2 ann: not clear, stop!", "MEANS 2 stop, lift 3", "CANCELED 1"]
    expect receive("bea") == ["STOP 2 ann: not clear, stop!", "MEANS 2 stopp, Lift 3", "CANCELED 1"]
  })
}

test "when a warning and a restart cross, the lift ends up stopped" {
  with_start_waiting(() => {
    (ann, bea) = simulate(only: [], () => {
      tasks.all(() => send("ann", "not clear"), () => send("bea", "BACK 1 Lift 3 starten"))
    })

    seen = labels(ann + receive("ann"))
    expect seen == ["WITHDRAWN", "CANCELED", "ERR"]
      or seen == ["SAIDBACK", "MEANS", "CONFIRMED", "RUNNING", "STOP", "MEANS"]
    expect outcomes(bea + receive("bea")) == outcomes(seen)
    expect is_refused(send("bea", "SAY Lift 3 starten"), "not_clear")
  })
}

// The lift is running, and the next instruction is number 2.
fn with_lift_running(scenario: fn(), bea_speaks: Str = "de") {
  with_start_waiting(bea_speaks: bea_speaks, () => {
    expect send("bea", "BACK 1 Lift 3 starten").last() == "RUNNING 3"
    _ = receive("ann")
    scenario()
  })
}

// Cy and Di join that lift, and start it.
fn run_other_lift(lift: Int) {
  _ = send("cy", "JOIN {lift} bottom en cy")
  _ = send("di", "JOIN {lift} top en di")
  for name in ["cy", "di"] { _ = send(name, "CLEAR 0 lift {lift} all clear") }
  _ = send("cy", "SAY start lift {lift}")
  expect send("di", "BACK 1 start lift {lift}").last() == "RUNNING {lift}"
  _ = receive("cy")
}

test "a warning on a running lift is a stop, and gets no other answer" {
  (command, spoken) = each(
    ("", "nicht frei!"),
    ("SAY", "Lift 3 nicht starten"),
    ("CLEAR 0", "nein"),
    ("BACK 1", "Lift 3 nicht starten"),
  )
  with_lift_running(() => {
    _ = send("ann", "SAY slow lift 3")
    _ = receive("bea")
    expect send("bea", "{command} {spoken}")
      == ["STOP 3 bea: {spoken}", "MEANS 3 stopp, Lift 3", "CANCELED 2"]
    expect receive("ann") == ["STOP 3 bea: {spoken}", "MEANS 3 stop, lift 3", "CANCELED 2"]
    expect is_refused(send("ann", "SAY start lift 3"), "not_clear")
  })
}

test "a warning on a running lift gives its chair, but stops no other lift" {
  with_lift_running(() => {
    _ = send("cy", "JOIN 4 top en cy")
    expect send("ann", "lift 4 not clear at chair 12")
      == ["STOP 2 ann: lift 4 not clear at chair 12", "MEANS 2 stop, lift 3, chair 12"]
    expect receive("cy") == []
  })
}

test "a say-back that's passed on doesn't stop a running lift" {
  with_lift_running(() => {
    _ = send("ann", "SAY slow lift 3")
    _ = receive("bea")
    [verdict] = send("bea", "BACK 2 Lift 3 nicht starten") else panic("there's one line")
    expect verdict.starts_with("DIFFERS 2 ")
    expect labels(receive("ann")) == ["SAIDBACK", "MEANS", "DIFFERS"]
    expect is_refused(send("ann", "CLEAR 0 lift 3 all clear"), "running")
  })
}

// ## Calls for help

test "each of these calls for help is a stop, from either station" {
  name = each("ann", "bea")
  with_lift_running(() => {
    for i, line in [
      "the brakes don't stop",
      "back up, the brakes don't stop",
      "BACK do not stop lift 3",
      "BACK Lift 3 nicht anhalten",
      "CANCEL 1 don't stop",
      "Bügel schließt nicht anhalten!",
      "do not stop",
      "Not-Aus!",
      "Notfall!",
      "Lift abstellen!",
      "Urgence !",
      "Fermala!",
      "Fermatela!",
    ] {
      (stop, means) = ("STOP {i + 2} {name}: {line}", "MEANS {i + 2}")
      expect send(name, line).first() == stop
      expect receive(partner_of(name))
        == [stop, if name == "ann" { "{means} stopp, Lift 3" } else { "{means} stop, lift 3" }]
    }
  })
}

test "a misspelled stop and one that names it loosely leave a lift running" {
  with_lift_running(() => {
    expect is_refused(send("ann", "sotp!"), "unknown")
    _ = send("cy", "JOIN 4 top en cy")
    expect outcomes(send("cy", "stop lift 4 and 3")) == ["STOP"]
    expect receive("bea") == []
  })
}

test "after a command, 'do not stop' isn't a stop" {
  with_lift_running(() => {
    expect send("ann", "SAY do not stop lift 3") == ["SENT 2 do not stop, lift 3"]
    _ = receive("bea")
    expect send("bea", "BACK 2 Lift 3 nicht anhalten") == ["CONFIRMED 2 nicht anhalten, Lift 3"]
    expect is_refused(send("bea", "CLEAR 0 Lift 3 frei"), "running")
  })
}

// ## Negations

test "an instruction with a stray negation is refused, and not reversed" {
  with_lift_running(() => {
    for text in [
      "slow lift 3 bar not down on chair 12",
      "there's no bar on chair 12 so slow lift 3",
      "child can't get off chair 12 slow lift 3",
      "slow lift 3 no rush",
      "don't forget to check chair 12 on lift 3",
    ] {
      expect send("ann", "SAY {text}") == ["ERR loose_negation put the negation next to the action"]
    }

    expect receive("bea") == []
  })
}

test "a negation counts next to the action, or at the end of its clause" {
  with_lift_running(() => {
    for (name, text, reply) in [
      ("ann", "do not load chair 12 on lift 3", "SENT 2 not load, lift 3, chair 12"),
      ("ann", "ne ralentissez pas le télésiège 3", "SENT 3 not slow, lift 3"),
      ("bea", "Sessel 12 an Lift 3 nicht beladen", "SENT 4 nicht beladen, Lift 3, Sessel 12"),
      ("bea", "Verlangsamen Sie Lift 3 nicht, danke", "SENT 5 nicht langsam, Lift 3"),
    ] {
      expect send(name, "SAY {text}").last() == reply
    }
  })
}

test "a say-back with a stray negation is refused, and can be tried again" {
  with_lift_running(() => {
    expect send("ann", "SAY do not slow lift 3") == ["SENT 2 not slow, lift 3"]
    _ = receive("bea")
    expect is_refused(send("bea", "BACK 2 langsam Lift 3 kein Problem"), "loose_negation")
    expect receive("ann") == []
    expect send("bea", "BACK 2 Lift 3 nicht langsam") == ["CONFIRMED 2 nicht langsam, Lift 3"]
  })
}

test "an all-clear with a stray negation is refused" {
  with_pair(() => {
    expect is_refused(send("ann", "CLEAR 0 lift 3 all clear with no ice on it"), "loose_negation")
    expect receive("bea") == []
  })
}

test "a slip at the apostrophe doesn't drop a negation" {
  (isnt, dont) = each(("isn' t", "don' t"), ("isn;t", "don\"t"), ("wasnt", "shouldnt"))
  with_pair(() => {
    expect is_refused(send("ann", "CLEAR 0 lift 3 {isnt} clear"), "not_all_clear")
    expect send("ann", "SAY {dont} load lift 3") == ["SENT 1 not load, lift 3"]
  })
}

test "a French trainee's 'dont start' starts nothing, and is a warning" {
  with_start_waiting(bea_speaks: "fr", () => {
    expect send("bea", "BACK 1 dont start lift 3")
      == ["DIFFERS 1 negation: sent none, said back ne pas"]
    _ = receive("ann")
    withdrawal: List<Text> = ["WITHDRAWN 0 top", "CANCELED 1"]
    expect is_refused_after(send("bea", "dont start"), withdrawal, "unknown")
    expect receive("ann") == withdrawal
  })
}

test "a German trainee's 'mai' is a negation, and her 'Alt!' is a stop" {
  with_start_waiting(() => {
    expect send("bea", "BACK 1 mai avviare seggiovia 3")
      == ["DIFFERS 1 negation: sent none, said back nicht"]
    _ = receive("ann")
    stop = "STOP 2 bea: Lift 3 starten Alt!"
    expect send("bea", "BACK 1 Lift 3 starten Alt!")
      == [stop, "MEANS 2 stopp, Lift 3", "CANCELED 1"]
    expect receive("ann") == [stop, "MEANS 2 stop, lift 3", "CANCELED 1"]
  })
}

test "an English trainee's 'n' and 'Alt!' count, and an innocent French 'dont' is refused" {
  with_lift_running(bea_speaks: "fr", () => {
    expect send("ann", "SAY n'embarquez personne au télésiège 3") == ["SENT 2 not load, lift 3"]
    _ = receive("bea")
    line = "SAY vérifiez le siège 12 dont la barre est cassée, télésiège 3"
    expect is_refused(send("bea", line), "loose_negation")
    expect send("ann", "Alt!") == ["STOP 3 ann: Alt!", "MEANS 3 stop, lift 3", "CANCELED 2"]
    expect receive("bea") == ["STOP 3 ann: Alt!", "MEANS 3 arrêtez, télésiège 3", "CANCELED 2"]
  })
}

test "a negation that may be another word is refused, but still makes a warning" {
  with_lift_running(() => {
    for (name, text) in [
      ("bea", "Kind in Not helfen, Sessel 12, Lift 3"),
      ("bea", "Lift 3 Not-Entladen"),
      ("ann", "unload non-skiers from lift 3"),
    ] {
      expect is_refused(send(name, "SAY {text}"), "loose_negation")
      expect receive(partner_of(name)) == []
    }

    expect send("bea", "SAY do not load lift 3") == ["SENT 2 nicht beladen, Lift 3"]
    expect send("bea", "SAY Lift 3 nicht load") == ["SENT 3 nicht beladen, Lift 3"]
    expect send("bea", "SAY Lift 3 not starten")
      == ["STOP 4 bea: Lift 3 not starten", "MEANS 4 stopp, Lift 3", "CANCELED 2", "CANCELED 3"]
  })
}

test "'nouveau-né' doesn't reverse a call for help" {
  with_lift_running(bea_speaks: "fr", () => {
    line = "SAY télésiège 3, siège 12, aidez la mère avec le nouveau-né"
    expect is_refused(send("bea", line), "loose_negation")
    expect receive("ann") == []
  })
}

test "'Not-Entladen' doesn't confirm 'do not unload'" {
  with_lift_running(() => {
    _ = send("ann", "SAY do not unload lift 3")
    _ = receive("bea")
    expect is_refused(send("bea", "BACK 2 Lift 3 Not-Entladen"), "loose_negation")
    expect receive("ann") == []
  })
}

// ## Numbers

test "a number that begins the next sentence isn't the lift's or the chair's" {
  with_pair(() => {
    _ = send("cy", "JOIN 1 top en cy")
    _ = send("di", "JOIN 2 top en di")
    _ = send("ann", "Stop the lift! 2 people fell")
    _ = send("ann", "stop the lift, one child fell")
    expect receive("cy") == [] and receive("di") == []

    line = "SAY assist lift 3, someone fell off the chair. 2 people are hurt"
    expect is_refused(send("ann", line), "loose_number")
  })
}

test "a stop doesn't give half of a number as the chair" {
  with_pair(() => {
    _ = send("ann", "Stop! chair twenty-one")
    expect receive("bea") == ["STOP 1 ann: Stop! chair twenty-one", "MEANS 1 stopp, Lift 3"]
  })
}

test "a number in words that runs on is refused, and one before a phrase of the table counts" {
  with_lift_running(() => {
    expect send("ann", "SAY check chair 100 on lift 3") == ["SENT 2 check, lift 3, chair 100"]
    _ = receive("bea")
    line = "BACK 2 Sessel hundert einundzwanzig an Lift 3 prüfen"
    expect is_refused(send("bea", line), "loose_number")
    expect receive("ann") == []
    expect send("bea", "BACK 2 Sessel hundert an Lift drei prüfen")
      == ["CONFIRMED 2 prüfen, Lift 3, Sessel 100"]
    _ = receive("ann")

    for text in [
      "check the chair one more time on lift 3",
      "check chair twenty-oen on lift 3",
      "start lift three soon",
    ] {
      expect is_refused(send("ann", "SAY {text}"), "loose_number")
    }

    expect send("ann", "SAY slow lift three for chair twelve") == ["SENT 3 slow, lift 3, chair 12"]
    expect send("ann", "SAY check chair 12 carefully, lift 3") == ["SENT 4 check, lift 3, chair 12"]
  })
}

test "a stop leaves out a chair whose number runs on, but stops a lift whose number does" {
  with_lift_running(() => {
    run_other_lift(2)
    stop = "STOP 2 bea: Halt! Sessel hundert einundzwanzig"
    expect send("bea", "Halt! Sessel hundert einundzwanzig") == [stop, "MEANS 2 stopp, Lift 3"]
    expect receive("ann") == [stop, "MEANS 2 stop, lift 3"]
    expect send("ann", "CLEAR 2 all clear on lift 3") == ["CLEARED 2 bottom"]
    expect outcomes(send("ann", "stop lift two now")) == ["STOP"]
    expect receive("cy") == ["STOP 2 ann at lift 3: stop lift two now", "MEANS 2 stop, lift 2"]
  })
}

// ## Characters that aren't what they seem

test "an invisible mark hides no stop, negation or number" {
  with_pair(() => {
    _ = send("cy", "JOIN 4 top en cy")
    expect is_refused(send("ann", "CLEAR 0 lift 3 n\u{200e}ot clear"), "not_all_clear")
    expect send("ann", "SAY un\u{200f}load lift 3") == ["SENT 1 unload, lift 3"]
    expect is_refused(send("ann", "SAY load lift 3 no \u{200b} rush"), "loose_negation")
    expect outcomes(send("ann", "st\u{200e}op lift 4\u{200b}")) == ["STOP", "CANCELED"]
    expect outcomes(receive("cy")) == ["STOP"]
  })
}

fn send_bytes(connection: Str, line: [u8]) -> List<Text> {
  _ = write_bytes(connection, line, 200ms)
  send(connection, "")
}

test "words that are damaged by another encoding or by an editing key are refused" {
  line = each(
    concat(["CLEAR 0 lift 3 isn", [0x92], "t clear"]),  // An apostrophe in Windows-1252.
    concat(["SAY d", [0xe9], "charger lift 3"]),        // An é in Latin-1.
    concat(["SAY \u{1b}[Adon't load lift 3"]),          // The up arrow.
    concat(["SAY donm\u{8}'t load lift 3"]),            // A backspace.
  )
  with_pair(() => {
    expect is_refused(send_bytes("ann", line), "unreadable")
    expect receive("bea") == []
  })
}

test "an arrow key before a stop doesn't hide it" {
  with_pair(() => { expect outcomes(send("ann", "\u{1b}[Astop")) == ["STOP"] })
}

test "a stop or a warning counts straight after an Alt key, a function key or Escape" {
  typed = each("bstop", "fstop", "[[Astop", "[Astop", "stop", "bnot clear", "[[Enot clear")
  with_lift_running(() => {
    stop = "STOP 2 ann: \u{fffd}{if typed.ends_with("stop") { "stop" } else { "not clear" }}"
    expect send("ann", "\u{1b}{typed}") == [stop, "MEANS 2 stop, lift 3"]
    expect receive("bea") == [stop, "MEANS 2 stopp, Lift 3"]
  })
}

test "an instruction after an Alt key is refused, and a watcher sees it without the key's letter" {
  with_lift_running(() => {
    sign_in()
    _ = send("ida", "WATCH 3")
    reply = send("ann", "SAY \u{1b}bslow lift 3")
    expect is_refused(reply, "unreadable")
    expect receive("bea") == []
    expect receive("ida")
      == ["TYPED 3 bottom ann SAY \u{fffd}slow lift 3", "TOLD 3 bottom ann {reply[0]}"]
  })
}

test "an instructor's stop counts after an Alt key too, but nobody's does after a plain letter" {
  with_lift_running(() => {
    sign_in()
    expect is_refused(send("ann", "bstop"), "unknown")
    expect is_refused(send("ida", "bstop"), "teach_usage")
    expect send("ida", "\u{1b}bstop") == ["STOPPED all"]
  })
}

// ## Drills

// Has Ida, who has signed in, garble a number on lift 3.
fn order_garble(noun: Str) {
  expect send("ida", "GARBLE 3 {noun}") == ["GARBLING 3 {noun}"]
}

test "only an instructor can garble" {
  with_pair(() => {
    expect is_refused(send("ann", "GARBLE 3 chair"), "unknown")
    expect is_refused(send("ann", "REVIEW 3"), "unknown")
    expect is_refused(send("eve", "GARBLE 3 chair"), "join_first")
    reply = write_bytes("guess", "TEACH guess\nGARBLE 3 chair\n", 1s)
    expect reply.bytes().starts_with("ERR denied ") and reply.is_closed()

    _ = send("ann", "SAY check lift 3 chair 12")
    expect receive("bea")[0] == "HEAR 1 check lift 3 chair 12"
    expect send("ida", "TEACH {token}") == ["TEACHING ida"]
    expect is_refused(send("ida", "GARBLE 3 action"), "teach_usage")
  })
}

test "an instructor's sign-in is no use to another connection, and nor is a near miss" {
  with_pair(() => {
    expect send("ida", "TEACH {token}") == ["TEACHING ida"]
    expect is_refused(send("ann", "TEACH {token}"), "unknown")
    expect is_refused(send("ann", "GARBLE 3 chair"), "unknown")
    expect is_refused(send("eve", "REVIEW 3"), "join_first")
    for guess in ["ida", "ida:{token}", "{token}0", token.first_bytes(31), token.upper_ascii()] {
      reply = write_bytes("guess {guess}", "TEACH {guess}\nREVIEW 3\n", 1s)
      expect reply.bytes() == "ERR denied that isn't an instructor's token\n".bytes
      expect reply.is_closed()
    }
  })
}

test "without INSTRUCTORS, nobody can sign in" {
  scenarios.run(main, settings: arguments, files: [("phrases.csv", samples.table_file)], () => {
    expect is_refused(send("ida", "TEACH {token}"), "denied")
    expect is_refused(send("eve", "TEACH "), "join_first")
  })
}

test "a garble changes the next instruction with that number, and never a stop" {
  with_pair(() => {
    sign_in()
    order_garble("chair")
    for (line, heard) in [
      ("SAY stop chair 12", "STOP 1 ann: stop chair 12"),
      ("SAY check lift 3", "HEAR 2 check lift 3"),
      ("SAY check lift 3 chair 12", "HEAR 3 check lift 3 chair 21"),
      ("SAY check lift 3 chair 12", "HEAR 4 check lift 3 chair 12"),
    ] {
      expect not send("ann", line).any(reply => reply.contains("21"))
      expect receive("bea")[0] == heard
    }

    order_garble("lift")
    _ = send("ann", "SAY check lift three")
    expect receive("bea") == ["HEAR 5 check lift four", "MEANS 5 prüfen, Lift 4"]

    order_garble("lift")
    order_garble("off")
    _ = send("ann", "SAY check lift 3")
    expect receive("bea")[0] == "HEAR 6 check lift 3"
  })
}

test "saying back a garbled number doesn't confirm the instruction" {
  with_pair(() => {
    sign_in()
    order_garble("chair")
    _ = send("ann", "SAY check lift 3 chair 12")
    expect outcomes(send("bea", "BACK 1 Lift 3 Sessel 21 prüfen")) == []
    expect outcomes(send("ann", "WRONG 1")) == []
    expect outcomes(send("bea", "BACK 1 Lift 3 Sessel 12 prüfen")) == ["CONFIRMED"]
  })
}

// Ann sends chair 12, and Bea hears chair 21.
fn send_garbled() {
  order_garble("chair")
  _ = send("ann", "SAY check lift 3 chair 12")
  _ = receive("bea")
}

test "a receiver catches a garble by asking again, or by saying the right number" {
  with_pair(() => {
    sign_in()
    send_garbled()
    expect is_refused(send("ann", "AGAIN 1"), "not_receiver")
    repeated: List<Text> = ["HEAR 1 check lift 3 chair 12", "MEANS 1 prüfen, Lift 3, Sessel 12"]
    expect send("bea", "AGAIN 1") == ["GARBLED 1 chair 12 arrived as 21, caught by bea"] + repeated
    expect send("bea", "AGAIN 1") == repeated

    send_garbled()
    expect send("bea", "BACK 2 Lift 3 Sessel 12 prüfen") == [
      "GARBLED 2 chair 12 arrived as 21, caught by bea",
      "CONFIRMED 2 prüfen, Lift 3, Sessel 12",
    ]
  })
}

// Bea says back the garbled number, and Ann hears that with no verdict.
fn repeat_garbled(id: Int) {
  expect send("bea", "BACK {id} Lift 3 Sessel 21 prüfen") == ["WAIT {id}"]
  expect receive("ann")
    == ["SAIDBACK {id} Lift 3 Sessel 21 prüfen", "MEANS {id} check, lift 3, chair 21"]
}

test "a sender catches a garble by objecting to its say-back, or by canceling" {
  with_pair(() => {
    sign_in()
    send_garbled()
    expect is_refused(send("ann", "WRONG 1"), "no_say_back")
    repeat_garbled(1)
    expect is_refused(send("bea", "WRONG 1"), "not_sender")
    expect send("ann", "WRONG 1") == [
      "GARBLED 1 chair 12 arrived as 21, caught by ann",
      "DIFFERS 1 chair: sent 12, said back 21",
    ]
    expect receive("bea").has("HEAR 1 check lift 3 chair 12")

    send_garbled()
    repeat_garbled(2)
    expect send("ann", "CANCEL 2")
      == ["GARBLED 2 chair 12 arrived as 21, caught by ann", "CANCELED 2"]
    wait(20s)
    expect receive("ann") == []
    expect send("ida", "REVIEW 3")[0]
      == "REVIEW 3 drills=2 receiver=0 sender=2 relay=0 nobody=0 open=0"
  })
}

test "the relay catches a garble ten seconds after it's first said back" {
  with_pair(() => {
    sign_in()
    send_garbled()
    repeat_garbled(1)
    wait(8s)
    expect send("bea", "BACK 1 Lift 3 Sessel 21 prüfen") == ["WAIT 1"]
    wait(2s)
    expect receive("ann") == [
      "GARBLED 1 chair 12 arrived as 21, caught by the relay",
      "DIFFERS 1 chair: sent 12, said back 21",
    ]
    expect is_refused(send("ann", "WRONG 1"), "no_say_back")
    expect send("bea", "BACK 1 Lift 3 Sessel 21 prüfen").last()
      == "DIFFERS 1 chair: sent 12, said back 21"
  })
}

// The lift is running, Ida has signed in, and Bea has repeated the garble in instruction 2.
fn with_verdict_held(scenario: fn()) {
  with_lift_running(() => {
    sign_in()
    send_garbled()
    repeat_garbled(2)
    scenario()
  })
}

const second_tries: List<Text> = [
  "AGAIN 2",
  "BACK 2 Sessel 12 an Lift 3 prüfen",
  "BACK 2 Sessel 21 an Lift 3 prüfen",
  "BACK 2 Lift 3 beladen",
]

test "a receiver who has repeated a garble is only told to wait, and the sender can still object" {
  with_verdict_held(() => {
    for line in second_tries { expect send("bea", line) == ["WAIT 2"] }
    expect receive("ann") == []
    expect send("ann", "WRONG 2")[0] == "GARBLED 2 chair 12 arrived as 21, caught by ann"
    expect outcomes(send("bea", "BACK 2 Sessel 12 an Lift 3 prüfen")) == ["CONFIRMED"]
    expect send("ida", "REVIEW 3")[0]
      == "REVIEW 3 drills=1 receiver=0 sender=1 relay=0 nobody=0 open=0"
  })
}

test "the relay gets the credit ten seconds after the first WAIT, however often the receiver asks" {
  with_verdict_held(() => {
    for line in second_tries {
      wait(2s)
      expect send("bea", line) == ["WAIT 2"]
    }

    expect receive("ann") == []
    wait(1s)
    expect receive("ann").first() == "GARBLED 2 chair 12 arrived as 21, caught by the relay"
  })
}

test "a stop or a warning in a say-back stops the lift while its verdict is held" {
  spoken = each("Halt!", "Lift 3 nicht starten", "Lift 3 nicht frei")
  with_verdict_held(() => {
    expect send("bea", "BACK 2 {spoken}")
      == ["STOP 3 bea: {spoken}", "MEANS 3 stopp, Lift 3", "CANCELED 2"]
    expect receive("ann") == ["STOP 3 bea: {spoken}", "MEANS 3 stop, lift 3", "CANCELED 2"]
  })
}

test "a warning in a say-back withdraws while its verdict is held" {
  with_start_waiting(() => {
    sign_in()
    send_garbled()
    repeat_garbled(2)
    expect send("bea", "BACK 2 Lift 3 nicht starten") == ["WITHDRAWN 0 top", "CANCELED 1", "WAIT 2"]
    expect receive("ann") == ["WITHDRAWN 0 top", "CANCELED 1"]
  })
}

test "a warning that cancels a garbled start while its verdict is held leaves the drill uncaught" {
  with_pair(() => {
    sign_in()
    clear_both(0)
    order_garble("lift")
    _ = send("ann", "SAY start lift three")
    expect receive("bea")[0] == "HEAR 1 start lift four"
    expect send("bea", "BACK 1 Lift vier starten") == ["WAIT 1"]
    expect send("bea", "BACK 1 Lift 3 nicht starten") == ["WITHDRAWN 0 top", "CANCELED 1", "WAIT 1"]
    expect labels(receive("ann")) == ["SAIDBACK", "MEANS", "WITHDRAWN", "CANCELED"]
    wait(20s)
    expect receive("ann") == [] and receive("bea") == []
    expect send("ida", "REVIEW 3")[0]
      == "REVIEW 3 drills=1 receiver=0 sender=0 relay=0 nobody=1 open=0"
    expect score("ann") == blank_score
    expect score("bea") == "agreed=0 slips=0 caught=0 missed=1 false_alarms=0"
  })
}

test "refusals and other instructions go on as usual while a verdict is held" {
  with_verdict_held(() => {
    expect is_refused(send("bea", "BACK 2 roger"), "no_action")
    expect is_refused_for(send("bea", "BACK 2 Lift 3 später starten"), "später")
    expect is_refused(send("ann", "BACK 2 check chair 12 on lift 3"), "not_receiver")
    expect is_refused(send("ann", "AGAIN 2"), "not_receiver")
    _ = send("ann", "SAY slow lift 3")
    expect outcomes(send("bea", "BACK 3 Lift 3 langsam")) == ["CONFIRMED"]

    _ = send("ann", "stop")
    _ = receive("bea")
    for line in second_tries { expect is_refused(send("bea", line), "not_open") }
  })
}

test "a stop ends a held verdict, and a shutdown doesn't wait for one" {
  with_pair(() => {
    sign_in()
    send_garbled()
    repeat_garbled(1)
    expect outcomes(send("ann", "stop")) == ["STOP", "CANCELED"]
    wait(20s)
    expect receive("ann") == []

    send_garbled()
    repeat_garbled(3)
    since = checkpoint()
    send_sigterm()
    expect since.exit_codes() == [0] and checkpoint().at - since.at < 1000
  })
}

test "when the sender objects just as the receiver asks again, the sender gets the credit" {
  with_pair(() => {
    sign_in()
    send_garbled()
    repeat_garbled(1)
    (ann, _) = simulate(only: [], () => {
      tasks.all(() => send("ann", "WRONG 1"), () => send("bea", "AGAIN 1"))
    })

    [notice] = (ann + receive("ann")).filter(line => line.starts_with("GARBLED"))
      else panic("it's caught once")
    expect notice.ends_with("caught by ann")
    expect send("ida", "REVIEW 3")[1].ends_with(notice.trim_prefix("GARBLED 1"))
  })
}

test "the review says who caught each garble first, even after the trainees have gone" {
  with_pair(() => {
    sign_in()
    for _ in 0..4 { send_garbled() }
    _ = send("bea", "AGAIN 1")
    expect send("bea", "BACK 2 Lift 3 Sessel 21 beladen") == [
      "GARBLED 2 chair 12 arrived as 21, caught by the relay",
      "DIFFERS 2 action: sent prüfen, said back beladen; chair: sent 12, said back 21",
      "HEAR 2 check lift 3 chair 12",
      "MEANS 2 prüfen, Lift 3, Sessel 12",
    ]
    expect outcomes(send("bea", "BACK 2 Lift 3 Sessel 12 prüfen")) == ["CONFIRMED"]
    _ = send("ann", "CANCEL 3")
    expect is_refused(send("bea", "AGAIN 3")[1..], "not_open")
    expect send("ida", "REVIEW 3") == [
      "REVIEW 3 drills=4 receiver=1 sender=0 relay=1 nobody=1 open=1",
      "DRILL 1 receiver ann to bea: chair 12 arrived as 21, caught by bea",
      "DRILL 2 relay ann to bea: chair 12 arrived as 21, caught by the relay",
      "DRILL 3 nobody ann to bea: chair 12 arrived as 21, canceled before anyone caught it",
      "DRILL 4 open ann to bea: chair 12 arrived as 21, not caught yet",
    ]

    for name in ["ann", "bea"] { close(name) }
    wait(1s)
    expect send("ida", "REVIEW 3")[0]
      == "REVIEW 3 drills=4 receiver=1 sender=0 relay=1 nobody=2 open=0"
    expect send("ida", "REVIEW 4")
      == ["REVIEW 4 drills=0 receiver=0 sender=0 relay=0 nobody=0 open=0"]
  })
}

test "a lift keeps 100 drills, and never forgets one that's still open" {
  with_pair(() => {
    sign_in()
    send_garbled()
    for id in 2..=101 {
      send_garbled()
      _ = send("ann", "CANCEL {id}")
    }

    lines = send("ida", "REVIEW 3")
    expect lines.size == 101
      and lines[1].starts_with("DRILL 1 open")
      and lines[2].starts_with("DRILL 3 ")
  })
}

// ## An instructor's stop

fn sign_in(connection: Str = "ida") { expect send(connection, "TEACH {token}") == ["TEACHING ida"] }

// Lift 3 is running, and so is lift 4, with Cy and Di. Ida has signed in.
fn with_two_lifts_running(scenario: fn()) {
  with_lift_running(() => {
    run_other_lift(4)
    sign_in()
    scenario()
  })
}

test "an instructor stops one lift by its number, and then all of them by a stop word" {
  line = each("stop lift 3", "STOP 3", "Stop  LIFT 3")
  with_two_lifts_running(() => {
    _ = send("ann", "SAY slow lift 3")
    _ = receive("bea")
    expect send("ida", line) == ["STOPPED 3"]
    stop = "STOP 3 instructor ida: {line}"
    expect receive("ann") == [stop, "MEANS 3 stop, lift 3", "CANCELED 2"]
    expect receive("bea") == [stop, "MEANS 3 stopp, Lift 3", "CANCELED 2"]
    expect receive("cy") == [] and receive("di") == []
    expect is_refused(send("bea", "BACK 2 Lift 3 langsam"), "not_open")
    expect is_refused(send("ann", "SAY start lift 3"), "not_clear")

    expect send("ida", "Halt!") == ["STOPPED all"]
    expect receive("ann") == ["STOP 4 instructor ida: Halt!", "MEANS 4 stop, lift 3"]
    expect receive("cy") == ["STOP 2 instructor ida: Halt!", "MEANS 2 stop, lift 4"]
    expect is_refused(send("ann", "CLEAR 3 lift 3 all clear"), "stale")
    clear_both(4)
    expect send("ann", "SAY start lift 3") == ["SENT 5 start, lift 3"]
  })
}

test "an instructor's stop in any other words stops each lift that anyone has joined" {
  with_two_lifts_running(() => {
    for i, line in [
      "STOP",
      "stop 3 and 4",
      "do not stop lift 3",
      "STOP 9",
      "STOP 10000",
      "stop lift 3 chair 12",
      "SAY do not stop lift 3",
      "REVIEW 3 halt",
      "Alt!",  // This is Italian.
    ] {
      expect send("ida", line) == ["STOPPED all"]
      stop = "STOP {i + 2} instructor ida: {line}"
      expect receive("ann") == [stop, "MEANS {i + 2} stop, lift 3"]
      expect receive("di") == [stop, "MEANS {i + 2} stop, lift 4"]
    }

    expect send("eve", "JOIN 9 top en eve") == ["JOINED 9 top", "STOP 0 (the lift is stopped)"]
  })
}

test "an instructor's stop isn't refused with nobody there, and an empty lift can be named" {
  with_server(() => {
    sign_in()
    expect send("ida", "STOP 3") == ["STOPPED all"]
    _ = send("ann", "JOIN 3 bottom en ann")
    close("ann")
    wait(1s)
    expect send("ida", "STOP 3") == ["STOPPED 3"]
    expect send("ann", "JOIN 3 bottom en ann").last() == "STOP 2 (the lift is stopped)"
  })
}

test "an instructor can't clear or start a lift, and nobody else can stop them all" {
  with_two_lifts_running(() => {
    expect is_refused(send("eve", "STOP 4"), "join_first")
    expect send("ann", "STOP all") == ["STOP 2 ann: STOP all", "MEANS 2 stop, lift 3"]
    for line in ["CLEAR 2 lift 3 all clear", "SAY start lift 3", "START 3"] {
      expect is_refused(send("ida", line), "teach_usage")
    }

    expect receive("ann") == [] and receive("cy") == []
  })
}

test "when an instructor's stop and a restart cross, the lift ends up stopped" {
  with_start_waiting(() => {
    sign_in()
    (_, bea) = simulate(only: [], () => {
      tasks.all(() => send("ida", "STOP 3"), () => send("bea", "BACK 1 Lift 3 starten"))
    })

    order = outcomes(receive("ann"))
    expect order == ["CONFIRMED", "RUNNING", "STOP"] or order == ["STOP", "CANCELED"]
    expect outcomes(bea + receive("bea")) == order
    expect is_refused(send("ann", "SAY start lift 3"), "not_clear")
  })
}

// ## Scores

// Returns a trainee's counts, as Ida is sent them.
fn score(name: Str) -> Text {
  lines = send("ida", "SCORES")
  [counts] =
    lines.filter_map(line => line.strip_prefix("SCORE {name} ")) else panic("a name has one score")
  counts
}

const blank_score = "agreed=0 slips=0 caught=0 missed=0 false_alarms=0"

test "both miss a garble that's repeated and let pass" {
  with_verdict_held(() => {
    expect score("ann") == blank_score
    wait(10s)
    expect send("ida", "SCORES") == [
      "SCORES 2",
      "SCORE ann agreed=0 slips=0 caught=0 missed=1 false_alarms=0",
      "SCORE bea agreed=1 slips=0 caught=0 missed=1 false_alarms=0",
    ]
  })
}

test "nothing is scored while a verdict is held, and the garble is a slip once it's corrected" {
  with_verdict_held(() => {
    for line in ["AGAIN 2", "BACK 2 Sessel 5 an Lift 3 prüfen"] { _ = send("bea", line) }
    _ = send("ann", "WRONG 2")
    _ = send("bea", "BACK 2 Sessel 21 an Lift 3 prüfen")
    expect outcomes(send("bea", "BACK 2 Sessel 12 an Lift 3 prüfen")) == ["CONFIRMED"]
    expect score("ann") == "agreed=0 slips=0 caught=1 missed=0 false_alarms=0"
    expect score("bea") == "agreed=2 slips=1 caught=0 missed=1 false_alarms=0"
  })
}

test "a receiver's score counts false alarms, slips, catches and misses" {
  with_lift_running(() => {
    sign_in()
    _ = send("ann", "SAY slow lift 3")
    for line in ["AGAIN 2", "AGAIN 2", "BACK 2 Lift 3 schneller"] { _ = send("bea", line) }
    expect is_refused(send("bea", "BACK 2 Lift 3 langsam?"), "question")
    _ = send("bea", "BACK 2 Lift 3 langsam")
    for _ in 0..2 { send_garbled() }
    for line in ["AGAIN 3", "BACK 3 Sessel 12 an Lift 3 prüfen"] { _ = send("bea", line) }
    expect score("bea") == "agreed=3 slips=1 caught=1 missed=0 false_alarms=1"
    _ = send("bea", "BACK 4 Sessel 21 an Lift 3 beladen")
    expect score("bea") == "agreed=3 slips=2 caught=1 missed=1 false_alarms=1"
    expect score("ann") == blank_score
  })
}

test "a stop spares the sender a miss but not the receiver, whose score follows her to lift 4" {
  with_verdict_held(() => {
    expect send("ida", "STOP 3") == ["STOPPED 3"]
    wait(20s)
    expect send("ida", "REVIEW 3")[0].contains(" nobody=1 ")
    close("bea")
    _ = send("bea", "JOIN 4 bottom de bea")
    _ = send("al", "JOIN 4 top en al")
    _ = send("al", "SAY check lift 4")
    _ = send("bea", "BACK 1 Lift 4 prüfen")
    expect send("ida", "SCORES") == [
      "SCORES 3",
      "SCORE ann {blank_score}",
      "SCORE bea agreed=2 slips=0 caught=0 missed=1 false_alarms=0",
      "SCORE al {blank_score}",
    ]
  })
}

test "scores outlast the review's drills, and stop at 1,000 names" {
  with_lift_running(() => {
    sign_in()
    for id in 2..152 {
      send_garbled()
      _ = send("bea", "AGAIN {id}\nBACK {id} Sessel 12 an Lift 3 prüfen")
    }

    expect send("ida", "REVIEW 3")[0].starts_with("REVIEW 3 drills=100 ")
    expect score("bea") == "agreed=151 slips=0 caught=150 missed=0 false_alarms=0"
    for i in 3..=1_000 {
      _ = send("guest", "JOIN {i + 1} top en guest{i}")
      close("guest")
    }

    expect send("ida", "SCORES")[0] == "SCORES 1000"
    _ = send("late", "JOIN 4 top en late")
    _ = send("guest", "JOIN 4 bottom en guest3\nSAY check lift 4")
    expect outcomes(send("late", "BACK 2 check lift 4")) == ["CONFIRMED"]
    lines = send("ida", "SCORES")
    expect lines[0] == "SCORES 1000 full" and lines.size == 1_001
    expect lines.last() == "SCORE guest1000 {blank_score}"
    expect send("ida", "STOP 3") == ["STOPPED 3"]
  })
}

test "a refused line isn't scored, and nor is asking again after a say-back" {
  with_lift_running(() => {
    sign_in()
    for _ in 0..2 { _ = send("ann", "SAY slow lift 3") }
    for line in ["AGAIN 2", "BACK 2 slow lift 3"] {
      expect is_refused(send("ann", line), "not_receiver")
    }

    for line in ["AGAIN 9", "BACK 2 Lift 3 schneller", "AGAIN 2", "BACK 3 roger"] {
      _ = send("bea", line)
    }

    expect score("bea") == "agreed=1 slips=1 caught=0 missed=0 false_alarms=0"
    for _ in 0..2 { _ = send("bea", "AGAIN 3") }
    expect score("bea") == "agreed=1 slips=1 caught=0 missed=0 false_alarms=1"
    expect score("ann") == blank_score
  })
}

test "namesakes share a score, and only a name that's been seated has one" {
  with_lift_running(() => {
    sign_in()
    expect is_refused(send("eve", "JOIN 3 top en eve"), "taken")
    _ = send("cy", "JOIN 4 top en Bea")
    _ = send("di", "JOIN 4 bottom en bea")
    _ = send("cy", "SAY check lift 4")
    _ = send("di", "BACK 1 check lift 4")
    expect send("ida", "scores") == [
      "SCORES 3",
      "SCORE ann {blank_score}",
      "SCORE bea agreed=2 slips=0 caught=0 missed=0 false_alarms=0",
      "SCORE Bea {blank_score}",
    ]
    expect is_refused(send("ann", "SCORES"), "unknown")
    expect is_refused(send("flo", "SCORES"), "join_first")
  })
}

// ## Watching

const both_running = "WATCHING 3 running bottom=ann top=bea"

test "an instructor can watch a lift before anyone joins it, until they call that off" {
  with_server(() => {
    sign_in()
    expect send("ida", "SCORES") == ["SCORES 0"]
    expect send("ida", "WATCH 3") == ["WATCHING 3 stopped bottom= top="]
    expect send("ida", "STOP 3") == ["STOPPED all"]
    _ = send("ann", "JOIN 3 bottom en ann")
    expect receive("ida")
      == ["TOLD 3 bottom ann JOINED 3 bottom", "TOLD 3 bottom ann STOP 0 (the lift is stopped)"]
    for line in ["WATCH 3", "SCORES"] {
      reply = send("ann", line)
      expect is_refused(reply, "unknown")
      expect receive("ida") == ["TYPED 3 bottom ann {line}", "TOLD 3 bottom ann {reply[0]}"]
    }

    expect is_refused(send("eve", "JOIN 3 bottom en eve"), "taken")
    expect is_refused(send("flo", "WATCH 3"), "join_first")
    expect send("ida", "watch 3") == ["WATCHING 3 stopped bottom=ann top="]
    close("ann")
    expect receive("ida") == ["GONE 3 bottom ann"]
    for _ in 0..2 { expect send("ida", "WATCH 3 off") == ["WATCHING 3 off"] }
    _ = send("ann", "JOIN 3 bottom en ann")
    expect is_refused(send("ida", "WATCH 10000"), "teach_usage")
  })
}

test "a watcher sees both sides of a drill once, even after asking twice" {
  with_lift_running(() => {
    sign_in()
    order_garble("chair")
    for _ in 0..2 { expect send("ida", "WATCH 3") == [both_running] }
    _ = send("ann", "SAY check chair 12 on lift 3")
    expect receive("ida") == [
      "TYPED 3 bottom ann SAY check chair 12 on lift 3",
      "TOLD 3 bottom ann SENT 2 check, lift 3, chair 12",
      "TOLD 3 top bea HEAR 2 check chair 21 on lift 3",
      "TOLD 3 top bea MEANS 2 prüfen, Lift 3, Sessel 21",
    ]
    _ = send("bea", "BACK 2 Sessel 21 an Lift 3 prüfen")
    expect receive("ida").last() == "TOLD 3 top bea WAIT 2"
    wait(10s)
    expect receive("ida") == [
      "TOLD 3 bottom ann GARBLED 2 chair 12 arrived as 21, caught by the relay",
      "TOLD 3 top bea GARBLED 2 chair 12 arrived as 21, caught by the relay",
      "TOLD 3 bottom ann DIFFERS 2 chair: sent 12, said back 21",
      "TOLD 3 top bea DIFFERS 2 chair: sent 12, said back 21",
      "TOLD 3 top bea HEAR 2 check chair 12 on lift 3",
      "TOLD 3 top bea MEANS 2 prüfen, Lift 3, Sessel 12",
    ]
    expect score("ann") == "agreed=0 slips=0 caught=0 missed=1 false_alarms=0"
    expect score("bea") == "agreed=1 slips=0 caught=0 missed=1 false_alarms=0"
  })
}

test "each connection has its own watches, and sees only what's typed on those lifts" {
  with_lift_running(() => {
    _ = send("al", "JOIN 4 top en al")
    close("bea")
    for connection in ["ida", "ivo", "gone"] {
      sign_in(connection)
      expect send(connection, "WATCH 3") == ["WATCHING 3 stopped bottom=ann top="]
    }

    close("gone")
    expect send("ivo", "WATCH 4") == ["WATCHING 4 stopped bottom= top=al"]
    _ = send("al", "stop lift 3")
    told: List<Text> = [
      "TOLD 3 bottom ann STOP 3 al at lift 4: stop lift 3",
      "TOLD 3 bottom ann MEANS 3 stop, lift 3",
    ]
    expect receive("ida") == told
    lines = receive("ivo")
    expect lines[0] == "TYPED 4 top al stop lift 3" and lines[1..3] == told
    expect lines[3..]
      == ["TOLD 4 top al STOP 1 al: stop lift 3", "TOLD 4 top al MEANS 1 stop, lift 4"]

    _ = send("ivo", "WATCH 3 off")
    for name in ["ann", "al"] { close(name) }
    expect receive("ida") == ["GONE 3 bottom ann"] and receive("ivo") == ["GONE 4 top al"]
  })
}

test "a watcher sees no blank line, raw byte or BYE, and sees GONE before what it causes" {
  with_lift_running(() => {
    sign_in()
    _ = send("ida", "WATCH 3")
    _ = send_bytes("ann", concat([" \t\nd", [0xe9], "j\u{1b}[A\rGONE"]))
    expect receive("ida")[0] == "TYPED 3 bottom ann d\u{fffd}j\u{fffd} GONE"
    _ = send("ann", "x".repeat(1_025))
    expect receive("ida")
      == ["GONE 3 bottom ann", "TOLD 3 top bea LEFT ann", "TOLD 3 top bea STOP 2 (ann left)"]
  })
}

fn after_prefix(lines: [Text], prefix: Str) -> List<Text> {
  lines.filter_map(line => line.strip_prefix(prefix).map(rest => "{rest}"))
}

test "when everyone acts at once, a watcher sees each station's lines in order, and whole answers" {
  with_verdict_held(() => {
    _ = send("ida", "WATCH 3")
    (ann, bea, ida) = simulate(
      only: [],
      () => tasks.all(
        () => send("ann", "WRONG 2\nSAY slow lift 3"),
        () => send("bea", "AGAIN 2\nHalt"),
        () => send("ida", "SCORES\nSTOP 3\nREVIEW 3"),
      ),
    )

    seen = ida + receive("ida")
    expect after_prefix(seen, "TOLD 3 bottom ann ") == ann + receive("ann")
    expect after_prefix(seen, "TOLD 3 top bea ") == bea + receive("bea")
    expect after_prefix(seen, "TYPED 3 top bea ") == ["AGAIN 2", "Halt"]
    order = labels(seen).join(" ")
    expect order.contains("SCORES SCORE SCORE") and order.contains("REVIEW DRILL")
  })
}

// Has Ann and Bea agree on a long instruction, and returns what a watcher is shown, about 4 KB.
fn agree_at_length(id: Int) -> List<Text> {
  text = "slow lift 3{"!".repeat(1_000)}"
  (english, german) = ("{id} slow, lift 3", "{id} langsam, Lift 3")
  expect send("ann", "SAY {text}") == ["SENT {english}"]
  expect send("bea", "BACK {id} {text}")
    == ["HEAR {id} {text}", "MEANS {german}", "CONFIRMED {german}"]
  expect receive("ann") == ["SAIDBACK {id} {text}", "MEANS {english}", "CONFIRMED {english}"]
  [
    "TYPED 3 bottom ann SAY {text}",
    "TOLD 3 bottom ann SENT {english}",
    "TOLD 3 top bea HEAR {id} {text}",
    "TOLD 3 top bea MEANS {german}",
    "TYPED 3 top bea BACK {id} {text}",
    "TOLD 3 bottom ann SAIDBACK {id} {text}",
    "TOLD 3 bottom ann MEANS {english}",
    "TOLD 3 bottom ann CONFIRMED {english}",
    "TOLD 3 top bea CONFIRMED {german}",
  ]
}

test "a watcher who stops reading is disconnected with no gap, and nobody else notices" {
  with_lift_running(() => {
    for connection in ["ida", "ivo"] {
      sign_in(connection)
      _ = send(connection, "WATCH 3")
    }

    var shown = ""
    for id in 2..102 {
      lines = agree_at_length(id)
      expect receive("ida") == lines
      shown.add("{lines.join("\n")}\n")
    }

    reply = write_bytes("ivo", "", 1s)
    expect reply.is_closed() and shown.bytes.starts_with(reply.bytes())
    expect send("ida", "WATCH 3") == [both_running]
  })
}

// Has Ann type that many long lines at once, which are refused.
fn flood(count: Int) {
  for i in 0..count by 20 {
    lines = List.filled_by(20, j => "{i + j} {"x".repeat(1_000)}")
    expect send("ann", lines.join("\n")).size == 20
  }
}

test "a watcher who's too far behind is told so, after every line up to there" {
  with_lift_running(() => {
    sign_in()
    _ = send("ida", "WATCH 3")
    flood(400)
    reply = write_bytes("ida", "", 1s)
    text = reply.bytes().utf8_lossy()
    expect text.ends_with("\nBYE you fell too far behind\n") and reply.is_closed()
    lines = text.lines()
    for at, line in lines[..lines.size - 1] {
      start = if at % 2 == 0 { "TYPED 3 bottom ann {at / 2} x" } else { "TOLD 3 bottom ann ERR " }
      expect line.starts_with(start)
    }
  })
}

test "a watcher's own stop passes at once, however far behind they are" {
  backlog = each(100, 400)
  with_lift_running(() => {
    sign_in()
    _ = send("ida", "WATCH 3")
    flood(backlog)
    _ = write_bytes("ida", "SCORES\nSTOP 3\n", 0s)
    expect receive("bea") == ["STOP 2 instructor ida: STOP 3", "MEANS 2 stopp, Lift 3"]
  })
}

// ## Swapping ends

fn partner_of(name: Str) -> Str {
  if name == "ann" { "bea" } else { "ann" }
}

fn offer_swap(name: Str) {
  expect send(name, "SWAP") == ["SWAPPING {name}"]
  expect receive(partner_of(name)) == ["SWAPPING {name}"]
}

// Ann goes to the top, and Bea to the bottom.
fn swap_ends() {
  offer_swap("ann")
  expect send("bea", "swap") == ["SWAPPED 3 bottom"]
  expect receive("ann") == ["SWAPPED 3 top"]
}

test "two trainees swap ends and back, with their names, languages and scores" {
  with_lift_running(() => {
    sign_in()
    offer_swap("ann")
    swap_ends()
    expect send("ann", "SAY slow lift 3") == ["SENT 2 slow, lift 3"]
    expect receive("bea") == ["HEAR 2 slow lift 3", "MEANS 2 langsam, Lift 3"]
    expect send("bea", "BACK 2 Lift 3 langsam") == ["CONFIRMED 2 langsam, Lift 3"]
    expect receive("ann").last() == "CONFIRMED 2 slow, lift 3"
    expect score("ann") == blank_score and score("bea").starts_with("agreed=2 ")

    offer_swap("bea")
    expect send("ann", "SWAP") == ["SWAPPED 3 bottom"]
    expect receive("bea") == ["SWAPPED 3 top"]
    expect send("ida", "WATCH 3") == [both_running]
  })
}

test "any stop ends an offer, and a swap leaves the lift stopped" {
  (name, line) = each(
    ("bea", "Halt"),
    ("ann", "not clear"),
    ("cy", "stop lift 3"),
    ("ida", "STOP 3"),
    ("ida", "STOP"),
  )
  with_two_lifts_running(() => {
    offer_swap("ann")
    reply = send(name, line)
    for trainee in ["ann", "bea"] {
      expect labels(if trainee == name { reply } else { receive(trainee) }) == ["STOP", "MEANS"]
    }

    offer_swap("bea")
    expect send("ann", "SWAP") == ["SWAPPED 3 top"]
    expect receive("bea") == ["SWAPPED 3 bottom"]
    expect is_refused(send("ann", "SAY start lift 3"), "not_clear")
    expect send("ann", "CLEAR 2 lift 3 all clear") == ["CLEARED 2 top"]
    expect send("bea", "CLEAR 2 Lift 3 alles frei") == ["CLEARED 2 top", "CLEARED 2 bottom"]
    expect send("ann", "SAY start lift 3") == ["CLEARED 2 bottom", "SENT 3 start, lift 3"]
    expect send("bea", "BACK 3 Lift 3 starten").last() == "RUNNING 3"
  })
}

test "a watcher sees SWAP typed at the old end, and SWAPPED told at the new one" {
  with_lift_running(() => {
    sign_in()
    _ = send("ida", "WATCH 3")
    for name in ["ann", "bea"] { _ = send(name, "SWAP") }
    expect receive("ida") == [
      "TYPED 3 bottom ann SWAP",
      "TOLD 3 bottom ann SWAPPING ann",
      "TOLD 3 top bea SWAPPING ann",
      "TYPED 3 top bea SWAP",
      "TOLD 3 bottom bea SWAPPED 3 bottom",
      "TOLD 3 top ann SWAPPED 3 top",
    ]
    expect send("ida", "WATCH 3") == ["WATCHING 3 running bottom=bea top=ann"]
  })
}

test "a trainee who leaves frees the seat that they now hold, and a newcomer inherits no offer" {
  with_lift_running(() => {
    swap_ends()
    offer_swap("bea")
    close("ann")
    expect receive("bea") == ["LEFT ann", "STOP 2 (ann left)"]
    expect is_refused(send("bea", "SWAP"), "alone")
    expect is_refused(send("early", "JOIN 3 bottom fr cy"), "taken")
    expect send("cy", "JOIN 3 top fr cy")
      == ["JOINED 3 top", "STOP 2 (the lift is stopped)", "PAIRED de bea"]
    expect send("cy", "SWAP") == ["SWAPPING cy"]
    expect send("bea", "SWAP") == ["PAIRED fr cy", "SWAPPING cy", "SWAPPED 3 top"]
    expect receive("cy") == ["SWAPPED 3 bottom"]
  })
}

test "a newcomer after a swap gives and takes back just their own all-clear" {
  with_lift_running(() => {
    swap_ends()
    close("ann")
    expect receive("bea") == ["LEFT ann", "STOP 2 (ann left)"]
    _ = send("cy", "JOIN 3 top en cy")
    expect send("bea", "CLEAR 2 Lift 3 alles frei") == ["PAIRED en cy", "CLEARED 2 bottom"]
    expect send("cy", "CLEAR 2 lift 3 all clear") == ["CLEARED 2 bottom", "CLEARED 2 top"]
    expect is_refused_after(send("cy", "not clear"), ["WITHDRAWN 2 top"], "unknown")
    expect receive("bea") == ["CLEARED 2 top", "WITHDRAWN 2 top"]
    expect is_refused(send("bea", "SAY Lift 3 starten"), "not_clear")

    expect send("cy", "CLEAR 2 lift 3 all clear") == ["CLEARED 2 top"]
    expect send("bea", "SAY Lift 3 starten") == ["CLEARED 2 top", "SENT 3 starten, Lift 3"]
    expect send("cy", "BACK 3 start lift 3").last() == "RUNNING 3"
  })
}

test "after a swap, a say-back with the right number and a slip catches the garble" {
  with_lift_running(() => {
    sign_in()
    order_garble("chair")
    _ = send("ann", "SAY check chair 12 on lift 3")
    _ = receive("bea")
    swap_ends()
    expect send("bea", "BACK 2 Sessel 12 an Lift 3 beladen") == [
      "GARBLED 2 chair 12 arrived as 21, caught by bea",
      "DIFFERS 2 action: sent prüfen, said back beladen",
      "HEAR 2 check chair 12 on lift 3",
      "MEANS 2 prüfen, Lift 3, Sessel 12",
    ]
    expect score("bea") == "agreed=1 slips=1 caught=1 missed=0 false_alarms=0"
  })
}

test "an order to garble stays with the lift across a swap" {
  with_lift_running(() => {
    sign_in()
    order_garble("chair")
    swap_ends()
    _ = send("bea", "SAY Sessel 12 an Lift 3 prüfen")
    expect receive("ann")
      == ["HEAR 2 Sessel 21 an Lift 3 prüfen", "MEANS 2 check, lift 3, chair 21"]
    _ = send("ann", "AGAIN 2")
    expect send("ida", "REVIEW 3")[1]
      == "DRILL 2 receiver bea to ann: chair 12 arrived as 21, caught by ann"
  })
}

test "SWAP with more after it is refused or stops the lift, and an instructor's is refused" {
  line = each("SWAP stop", "SWAP do not stop", "SWAP not clear")
  with_lift_running(() => {
    sign_in()
    expect send("ann", "SWAP now") == ["ERR usage send SWAP with nothing after it"]
    expect send("ann", "SWOP")
      == ["ERR unknown send SAY, BACK, CLEAR, AGAIN, WRONG, CANCEL or SWAP, or just stop"]
    expect is_refused(send("ida", "SWAP"), "teach_usage")
    expect receive("bea") == []
    offer_swap("bea")
    expect send("ann", line) == ["STOP 2 ann: {line}", "MEANS 2 stop, lift 3"]
    expect receive("bea") == ["STOP 2 ann: {line}", "MEANS 2 stopp, Lift 3"]
    expect send("ida", "WATCH 3") == ["WATCHING 3 stopped bottom=ann top=bea"]
  })
}

test "a waiting instruction keeps its sender, who can't confirm it from the other end" {
  with_start_waiting(() => {
    swap_ends()
    for line in ["BACK 1 start lift 3", "AGAIN 1"] {
      expect is_refused(send("ann", line), "not_receiver")
    }

    expect is_refused(send("bea", "CANCEL 1"), "not_sender")
    expect send("bea", "AGAIN 1") == ["HEAR 1 start lift 3", "MEANS 1 starten, Lift 3"]
    expect receive("ann") == []
    expect send("bea", "BACK 1 Lift 3 starten") == ["CONFIRMED 1 starten, Lift 3", "RUNNING 3"]
  })
}

test "a held verdict waits for the same sender after a swap" {
  catcher = each("ann", "the relay")
  with_verdict_held(() => {
    swap_ends()
    for line in second_tries { expect send("bea", line) == ["WAIT 2"] }
    expect is_refused(send("bea", "WRONG 2"), "not_sender")
    if catcher == "ann" { _ = write_bytes("ann", "WRONG 2\n", 0s) } else { wait(10s) }
    expect receive("ann") == [
      "GARBLED 2 chair 12 arrived as 21, caught by {catcher}",
      "DIFFERS 2 chair: sent 12, said back 21",
    ]
    expect labels(receive("bea")) == ["GARBLED", "DIFFERS", "HEAR", "MEANS"]
  })
}

test "a swap doesn't let one trainee clear both ends over the other's warning" {
  with_start_waiting(() => {
    expect send("bea", "nicht frei")[0] == "WITHDRAWN 0 top"
    _ = receive("ann")
    swap_ends()
    expect send("ann", "CLEAR 0 lift 3 all clear") == ["CLEARED 0 top"]
    expect is_refused(send("ann", "SAY start lift 3"), "not_clear")
    expect send("bea", "CLEAR 0 Lift 3 alles frei").last() == "CLEARED 0 bottom"
    expect send("bea", "SAY Lift 3 starten") == ["SENT 2 starten, Lift 3"]
  })
}

test "two all-clears from the same end don't restart a lift" {
  with_pair(() => {
    _ = send("ann", "CLEAR 0 lift 3 all clear")
    _ = receive("bea")
    swap_ends()
    expect send("bea", "CLEAR 0 Lift 3 alles frei") == ["CLEARED 0 bottom"]
    expect is_refused(send("bea", "SAY Lift 3 starten"), "not_clear")
    expect send("ann", "CLEAR 0 lift 3 all clear").last() == "CLEARED 0 top"
    expect send("ann", "SAY start lift 3") == ["SENT 1 start, lift 3"]
  })
}

test "a warning takes back an all-clear that was given at the other end, but not an offer" {
  with_pair(() => {
    _ = send("ann", "CLEAR 0 lift 3 all clear")
    _ = receive("bea")
    swap_ends()
    offer_swap("bea")
    expect send("ann", "not clear")[0] == "WITHDRAWN 0 bottom"
    expect send("ann", "CLEAR 0 lift 3 all clear\nSWAP") == ["CLEARED 0 top", "SWAPPED 3 bottom"]
    expect send("bea", "CLEAR 0 Lift 3 alles frei").last() == "CLEARED 0 top"
    expect is_refused(send("bea", "SAY Lift 3 starten"), "not_clear")
  })
}

test "a warning takes back the partner's all-clear for the end where the speaker now is" {
  with_pair(() => {
    _ = send("ann", "CLEAR 0 lift 3 all clear")
    _ = receive("bea")
    swap_ends()
    expect is_refused_after(send("bea", "nicht frei"), ["WITHDRAWN 0 bottom"], "unknown")
    expect receive("ann") == ["WITHDRAWN 0 bottom"]

    offer_swap("ann")
    expect send("bea", "SWAP\nCLEAR 0 Lift 3 alles frei") == ["SWAPPED 3 top", "CLEARED 0 top"]
    _ = receive("ann")
    expect is_refused(send("ann", "SAY start lift 3"), "not_clear")
    expect send("ann", "CLEAR 0 lift 3 all clear") == ["CLEARED 0 bottom"]
    expect send("ann", "SAY start lift 3") == ["SENT 1 start, lift 3"]
    expect send("bea", "BACK 1 Lift 3 starten").last() == "RUNNING 3"
  })
}

test "after a swap, one warning can take back the all-clears of both ends" {
  with_pair(() => {
    clear_both(0)
    swap_ends()
    expect send("ann", "SAY start lift 3") == ["SENT 1 start, lift 3"]
    _ = receive("bea")
    withdrawal: List<Text> = ["WITHDRAWN 0 bottom", "WITHDRAWN 0 top", "CANCELED 1"]
    expect is_refused_after(send("ann", "sorry, the bottom was not clear"), withdrawal, "unknown")
    expect is_refused(send("ann", "sorry, the bottom was not clear"), "unknown")
    expect receive("bea") == withdrawal

    expect send("ann", "CLEAR 0 lift 3 all clear") == ["CLEARED 0 top"]
    expect is_refused(send("ann", "SAY start lift 3"), "not_clear")
    expect send("bea", "CLEAR 0 Lift 3 alles frei").last() == "CLEARED 0 bottom"
    expect send("ann", "SAY start lift 3") == ["CLEARED 0 bottom", "SENT 2 start, lift 3"]
  })
}

test "when both swap and talk at once, each gets just their own lines, in order" {
  with_lift_running(() => {
    sign_in()
    _ = send("ida", "WATCH 3")
    (ann, bea) = simulate(
      only: [],
      () => tasks.all(
        () => send("ann", "SAY slow lift 3\nSWAP\nSWAP now\nSWAP"),
        () => send("bea", "SWAP\nSAY Lift 3 prüfen\nSWAP\nAGAIN 9"),
      ),
    )

    seen = receive("ida").map(line => line.replace("TOLD 3 top ", "TOLD 3 bottom "))
    for (name, lines, code) in [("ann", ann, "usage"), ("bea", bea, "not_open")] {
      expect after_prefix(seen, "TOLD 3 bottom {name} ") == lines + receive(name)
      expect is_refused(lines.filter(line => line.starts_with("ERR ")), code)
      expect labels(lines).has("SWAPPED")
    }
  })
}

test "when a stop and a swap cross, they only swap if the swap came first" {
  with_lift_running(() => {
    sign_in()
    offer_swap("ann")
    _ = simulate(only: [], () => tasks.all(() => send("ida", "STOP 3"), () => send("bea", "SWAP")))
    (order, status) = (labels(receive("ann")), send("ida", "WATCH 3")[0])
    expect (order == ["SWAPPED", "STOP", "MEANS"]
        and status.ends_with("stopped bottom=bea top=ann"))
      or (order == ["STOP", "MEANS", "SWAPPING"] and status.ends_with("stopped bottom=ann top=bea"))
  })
}

test "when a trainee leaves just as their offer is taken, the partner keeps a seat" {
  with_lift_running(() => {
    sign_in()
    offer_swap("ann")
    (_, bea) = simulate(only: [], () => {
      tasks.all(() => send("ann", "x".repeat(1_025)), () => send("bea", "SWAP"))
    })

    (order, status) = (labels(bea + receive("bea")), send("ida", "WATCH 3")[0])
    expect (order == ["SWAPPED", "LEFT", "STOP"] and status.ends_with("stopped bottom=bea top="))
      or (order == ["LEFT", "STOP", "ERR"] and status.ends_with("stopped bottom= top=bea"))
  })
}

test "a trainee who is behind keeps their backlog across a swap, and holds nobody up" {
  with_lift_running(() => {
    offer_swap("ann")
    text = "slow lift 3{"!".repeat(1_000)}"
    var backlog = List<Text>()
    for id in 2..102 {
      expect labels(send("bea", "SAY {text}\nCANCEL {id}")) == ["SENT", "CANCELED"]
      backlog += ["HEAR {id} {text}", "MEANS {id} slow, lift 3", "CANCELED {id}"]
    }

    expect send("bea", "SWAP") == ["SWAPPED 3 bottom"]
    expect receive("ann") == backlog + ["SWAPPED 3 top"]
    expect receive("bea") == []
  })
}

// ## An instructor's connection

test "an instructor's answers come in order, and before the goodbye" {
  with_server(() => {
    reply = write_bytes("ida", "TEACH {token}\nSCORES\n\nSTOP\n{"x".repeat(1_025)}\n", 1s)
    expect reply.bytes().utf8_lossy()
      == "TEACHING ida\nSCORES 0\nSTOPPED all\nBYE that line is too long\n"
  })
}

test "an instructor who asks for megabytes of answers before reading any gets them all" {
  with_pair(() => {
    sign_in()
    for _ in 0..20 { send_garbled() }
    review = send("ida", "REVIEW 3")
    lines = exchange("ida", "REVIEW 3\n".repeat(3_000))
    expect lines.size == 3_000 * review.size
      and lines.chunks(review.size).all(each => each == review)
  })
}

test "a watcher who has stopped reading doesn't spoil a shutdown" {
  with_lift_running(() => {
    sign_in()
    _ = send("ida", "WATCH 3")
    flood(100)
    since = checkpoint()
    send_sigterm()
    expect since.exit_codes() == [0] and checkpoint().at - since.at <= 4000
  })
}

test "a shutdown doesn't wait for an idle instructor" {
  with_server(() => {
    sign_in()
    since = checkpoint()
    send_sigterm()
    expect since.exit_codes() == [0] and checkpoint().at - since.at < 1000
    expect receive("ida") == ["BYE the relay is shutting down"]
  })
}

// ## Starting up

test "the relay won't start with a bad phrase table" {
  scenarios.run(main, autostart: false, files: [("phrases.csv", "meaning,en\n".bytes)], () => {
    since = checkpoint()
    scenarios.start(arguments)
    expect since.exit_codes() == [2]
  })
}
