// Wording that the relay could take the wrong way.
import server/scenarios
import ./steps {
  is_refused, is_refused_after, outcomes, partner_of, receive, run_other_lift, send, send_bytes,
  sign_in, with_lift_running, with_pair, with_start_waiting,
}

with scenarios

// ## Negations

test "an instruction with a stray negation is refused, and not reversed" {
  with_lift_running(() => {
    for text in [
      "slow lift 3 bar not down on chair 12",
      "there's no bar on chair 12 so slow lift 3",
      "child can't get off chair 12 slow lift 3",
      "slow lift 3 no rush",
      "don't forget to check chair 12 on lift 3",
    ] {
      expect send("ann", "SAY {text}") == ["ERR loose_negation put the negation next to the action"]
    }

    expect receive("bea") == []
  })
}

test "a negation counts next to the action, or at the end of its clause" {
  with_lift_running(() => {
    for (name, text, reply) in [
      ("ann", "do not load chair 12 on lift 3", "SENT 2 not load, lift 3, chair 12"),
      ("ann", "ne ralentissez pas le télésiège 3", "SENT 3 not slow, lift 3"),
      ("bea", "Sessel 12 an Lift 3 nicht beladen", "SENT 4 nicht beladen, Lift 3, Sessel 12"),
      ("bea", "Verlangsamen Sie Lift 3 nicht, danke", "SENT 5 nicht langsam, Lift 3"),
    ] {
      expect send(name, "SAY {text}").last() == reply
    }
  })
}

test "a say-back with a stray negation is refused, and can be tried again" {
  with_lift_running(() => {
    expect send("ann", "SAY do not slow lift 3") == ["SENT 2 not slow, lift 3"]
    _ = receive("bea")
    expect is_refused(send("bea", "BACK 2 langsam Lift 3 kein Problem"), "loose_negation")
    expect receive("ann") == []
    expect send("bea", "BACK 2 Lift 3 nicht langsam") == ["CONFIRMED 2 nicht langsam, Lift 3"]
  })
}

test "an all-clear with a stray negation is refused" {
  with_pair(() => {
    expect is_refused(send("ann", "CLEAR 0 lift 3 all clear with no ice on it"), "loose_negation")
    expect receive("bea") == []
  })
}

test "a slip at the apostrophe doesn't drop a negation" {
  (isnt, dont) = each(("isn' t", "don' t"), ("isn;t", "don\"t"), ("wasnt", "shouldnt"))
  with_pair(() => {
    expect is_refused(send("ann", "CLEAR 0 lift 3 {isnt} clear"), "not_all_clear")
    expect send("ann", "SAY {dont} load lift 3") == ["SENT 1 not load, lift 3"]
  })
}

test "a French trainee's 'dont start' starts nothing, and is a warning" {
  with_start_waiting(bea_speaks: "fr", () => {
    expect send("bea", "BACK 1 dont start lift 3")
      == ["DIFFERS 1 negation: sent none, said back ne pas"]
    _ = receive("ann")
    withdrawal: List<Text> = ["WITHDRAWN 0 top", "CANCELED 1"]
    expect is_refused_after(send("bea", "dont start"), withdrawal, "unknown")
    expect receive("ann") == withdrawal
  })
}

test "a German trainee's 'mai' is a negation, and her 'Alt!' is a stop" {
  with_start_waiting(() => {
    expect send("bea", "BACK 1 mai avviare seggiovia 3")
      == ["DIFFERS 1 negation: sent none, said back nicht"]
    _ = receive("ann")
    stop = "STOP 2 bea: Lift 3 starten Alt!"
    expect send("bea", "BACK 1 Lift 3 starten Alt!")
      == [stop, "MEANS 2 stopp, Lift 3", "CANCELED 1"]
    expect receive("ann") == [stop, "MEANS 2 stop, lift 3", "CANCELED 1"]
  })
}

test "an English trainee's 'n' and 'Alt!' count, and an innocent French 'dont' is refused" {
  with_lift_running(bea_speaks: "fr", () => {
    expect send("ann", "SAY n'embarquez personne au télésiège 3") == ["SENT 2 not load, lift 3"]
    _ = receive("bea")
    line = "SAY vérifiez le siège 12 dont la barre est cassée, télésiège 3"
    expect is_refused(send("bea", line), "loose_negation")
    expect send("ann", "Alt!") == ["STOP 3 ann: Alt!", "MEANS 3 stop, lift 3", "CANCELED 2"]
    expect receive("bea") == ["STOP 3 ann: Alt!", "MEANS 3 arrêtez, télésiège 3", "CANCELED 2"]
  })
}

test "a negation that may be another word is refused, but still makes a warning" {
  with_lift_running(() => {
    for (name, text) in [
      ("bea", "Kind in Not helfen, Sessel 12, Lift 3"),
      ("bea", "Lift 3 Not-Entladen"),
      ("ann", "unload non-skiers from lift 3"),
    ] {
      expect is_refused(send(name, "SAY {text}"), "loose_negation")
      expect receive(partner_of(name)) == []
    }

    expect send("bea", "SAY do not load lift 3") == ["SENT 2 nicht beladen, Lift 3"]
    expect send("bea", "SAY Lift 3 nicht load") == ["SENT 3 nicht beladen, Lift 3"]
    expect send("bea", "SAY Lift 3 not starten")
      == ["STOP 4 bea: Lift 3 not starten", "MEANS 4 stopp, Lift 3", "CANCELED 2", "CANCELED 3"]
  })
}

test "'nouveau-né' doesn't reverse a call for help" {
  with_lift_running(bea_speaks: "fr", () => {
    line = "SAY télésiège 3, siège 12, aidez la mère avec le nouveau-né"
    expect is_refused(send("bea", line), "loose_negation")
    expect receive("ann") == []
  })
}

test "'Not-Entladen' doesn't confirm 'do not unload'" {
  with_lift_running(() => {
    _ = send("ann", "SAY do not unload lift 3")
    _ = receive("bea")
    expect is_refused(send("bea", "BACK 2 Lift 3 Not-Entladen"), "loose_negation")
    expect receive("ann") == []
  })
}

// ## Numbers

test "a number that begins the next sentence isn't the lift's or the chair's" {
  with_pair(() => {
    _ = send("cy", "JOIN 1 top en cy")
    _ = send("di", "JOIN 2 top en di")
    _ = send("ann", "Stop the lift! 2 people fell")
    _ = send("ann", "stop the lift, one child fell")
    expect receive("cy") == [] and receive("di") == []

    line = "SAY assist lift 3, someone fell off the chair. 2 people are hurt"
    expect is_refused(send("ann", line), "loose_number")
  })
}

test "a stop doesn't give half of a number as the chair" {
  with_pair(() => {
    _ = send("ann", "Stop! chair twenty-one")
    expect receive("bea") == ["STOP 1 ann: Stop! chair twenty-one", "MEANS 1 stopp, Lift 3"]
  })
}

test "a number in words that runs on is refused, and one before a phrase of the table counts" {
  with_lift_running(() => {
    expect send("ann", "SAY check chair 100 on lift 3") == ["SENT 2 check, lift 3, chair 100"]
    _ = receive("bea")
    line = "BACK 2 Sessel hundert einundzwanzig an Lift 3 prüfen"
    expect is_refused(send("bea", line), "loose_number")
    expect receive("ann") == []
    expect send("bea", "BACK 2 Sessel hundert an Lift drei prüfen")
      == ["CONFIRMED 2 prüfen, Lift 3, Sessel 100"]
    _ = receive("ann")

    for text in [
      "check the chair one more time on lift 3",
      "check chair twenty-oen on lift 3",
      "start lift three soon",
    ] {
      expect is_refused(send("ann", "SAY {text}"), "loose_number")
    }

    expect send("ann", "SAY slow lift three for chair twelve") == ["SENT 3 slow, lift 3, chair 12"]
    expect send("ann", "SAY check chair 12 carefully, lift 3") == ["SENT 4 check, lift 3, chair 12"]
  })
}

test "a stop leaves out a chair whose number runs on, but stops a lift whose number does" {
  with_lift_running(() => {
    run_other_lift(2)
    stop = "STOP 2 bea: Halt! Sessel hundert einundzwanzig"
    expect send("bea", "Halt! Sessel hundert einundzwanzig") == [stop, "MEANS 2 stopp, Lift 3"]
    expect receive("ann") == [stop, "MEANS 2 stop, lift 3"]
    expect send("ann", "CLEAR 2 all clear on lift 3") == ["CLEARED 2 bottom"]
    expect outcomes(send("ann", "stop lift two now")) == ["STOP"]
    expect receive("cy") == ["STOP 2 ann at lift 3: stop lift two now", "MEANS 2 stop, lift 2"]
  })
}

// ## Characters that aren't what they seem

test "an invisible mark hides no stop, negation or number" {
  with_pair(() => {
    _ = send("cy", "JOIN 4 top en cy")
    expect is_refused(send("ann", "CLEAR 0 lift 3 n\u{200e}ot clear"), "not_all_clear")
    expect send("ann", "SAY un\u{200f}load lift 3") == ["SENT 1 unload, lift 3"]
    expect is_refused(send("ann", "SAY load lift 3 no \u{200b} rush"), "loose_negation")
    expect outcomes(send("ann", "st\u{200e}op lift 4\u{200b}")) == ["STOP", "CANCELED"]
    expect outcomes(receive("cy")) == ["STOP"]
  })
}

test "words that are damaged by another encoding or by an editing key are refused" {
  line = each(
    concat(["CLEAR 0 lift 3 isn", [0x92], "t clear"]),  // An apostrophe in Windows-1252.
    concat(["SAY d", [0xe9], "charger lift 3"]),        // An é in Latin-1.
    concat(["SAY \u{1b}[Adon't load lift 3"]),          // The up arrow.
    concat(["SAY donm\u{8}'t load lift 3"]),            // A backspace.
  )
  with_pair(() => {
    expect is_refused(send_bytes("ann", line), "unreadable")
    expect receive("bea") == []
  })
}

test "an arrow key before a stop doesn't hide it" {
  with_pair(() => { expect outcomes(send("ann", "\u{1b}[Astop")) == ["STOP"] })
}

test "a stop or a warning counts straight after an Alt key, a function key or Escape" {
  typed = each("bstop", "fstop", "[[Astop", "[Astop", "stop", "bnot clear", "[[Enot clear")
  with_lift_running(() => {
    stop = "STOP 2 ann: \u{fffd}{if typed.ends_with("stop") { "stop" } else { "not clear" }}"
    expect send("ann", "\u{1b}{typed}") == [stop, "MEANS 2 stop, lift 3"]
    expect receive("bea") == [stop, "MEANS 2 stopp, Lift 3"]
  })
}

test "an instruction after an Alt key is refused, and a watcher sees it without the key's letter" {
  with_lift_running(() => {
    sign_in()
    _ = send("ida", "WATCH 3")
    reply = send("ann", "SAY \u{1b}bslow lift 3")
    expect is_refused(reply, "unreadable")
    expect receive("bea") == []
    expect receive("ida")
      == ["TYPED 3 bottom ann SAY \u{fffd}slow lift 3", "TOLD 3 bottom ann {reply[0]}"]
  })
}

test "an instructor's stop counts after an Alt key too, but nobody's does after a plain letter" {
  with_lift_running(() => {
    sign_in()
    expect is_refused(send("ann", "bstop"), "unknown")
    expect is_refused(send("ida", "bstop"), "teach_usage")
    expect send("ida", "\u{1b}bstop") == ["STOPPED all"]
  })
}
