// What the scenes in this folder share. Ann and Bea are the trainees on lift 3, and Ida is the
// instructor. Each connection is known by its person's name.
import server/scenarios { write_bytes }
import ../main { token, with_server }

// ## Sending and receiving

// Sends a line on the named connection, which stays open, and returns the lines that arrive.
pub fn send(connection: Str, line: Str) -> List<Text> { exchange(connection, "{line}\n") }

pub fn send_bytes(connection: Str, line: [u8]) -> List<Text> {
  _ = write_bytes(connection, line, 200ms)
  send(connection, "")
}

pub fn receive(connection: Str) -> List<Text> { exchange(connection, "") }

pub fn exchange(connection: Str, text: Str) -> List<Text> {
  write_bytes(connection, text, 200ms).bytes().utf8_lossy().lines().map(line => "{line}")
}

// ## Looking at the lines

pub fn labels(lines: [Text]) -> List<Text> { lines.map(line => "{line.cut(' ').0}") }

pub fn outcomes(lines: [Text]) -> List<Text> {
  labels(lines).filter(word => word is "CONFIRMED" | "CANCELED" | "STOP" | "RUNNING")
}

pub fn after_prefix(lines: [Text], prefix: Str) -> List<Text> {
  lines.filter_map(line => line.strip_prefix(prefix).map(rest => "{rest}"))
}

pub fn is_refused(lines: [Text], code: Str) -> Bool {
  lines is [line] and line.starts_with("ERR {code} ")
}

pub fn is_refused_for(lines: [Text], word: Str) -> Bool {
  is_refused(lines, "unknown_word") and lines[0].contains("'{word}'")
}

// Whether a warning took something back, as `withdrawal` tells, and was then refused.
pub fn is_refused_after(lines: [Text], withdrawal: [Text], code: Str) -> Bool {
  lines.first_items(withdrawal.size) == withdrawal and is_refused(lines[withdrawal.size..], code)
}

// ## Steps of an exercise

pub fn partner_of(name: Str) -> Str {
  if name == "ann" { "bea" } else { "ann" }
}

pub fn sign_in(connection: Str = "ida") {
  expect send(connection, "TEACH {token}") == ["TEACHING ida"]
}

pub fn clear_both(stop: Int) {
  expect send("ann", "CLEAR {stop} lift 3 all clear").last() == "CLEARED {stop} bottom"
  expect send("bea", "CLEAR {stop} Lift 3 alles frei").last() == "CLEARED {stop} top"
  _ = receive("ann")
}

// Cy and Di join that lift, and start it.
pub fn run_other_lift(lift: Int) {
  _ = send("cy", "JOIN {lift} bottom en cy")
  _ = send("di", "JOIN {lift} top en di")
  for name in ["cy", "di"] { _ = send(name, "CLEAR 0 lift {lift} all clear") }
  _ = send("cy", "SAY start lift {lift}")
  expect send("di", "BACK 1 start lift {lift}").last() == "RUNNING {lift}"
  _ = receive("cy")
}

pub fn offer_swap(name: Str) {
  expect send(name, "SWAP") == ["SWAPPING {name}"]
  expect receive(partner_of(name)) == ["SWAPPING {name}"]
}

// Ann goes to the top, and Bea to the bottom.
pub fn swap_ends() {
  offer_swap("ann")
  expect send("bea", "swap") == ["SWAPPED 3 bottom"]
  expect receive("ann") == ["SWAPPED 3 top"]
}

// Has Ida, who has signed in, garble a number on lift 3.
pub fn order_garble(noun: Str) {
  expect send("ida", "GARBLE 3 {noun}") == ["GARBLING 3 {noun}"]
}

// Ann sends chair 12, and Bea hears chair 21.
pub fn send_garbled() {
  order_garble("chair")
  _ = send("ann", "SAY check lift 3 chair 12")
  _ = receive("bea")
}

// Bea says back the garbled number, and Ann hears that with no verdict.
pub fn repeat_garbled(id: Int) {
  expect send("bea", "BACK {id} Lift 3 Sessel 21 prüfen") == ["WAIT {id}"]
  expect receive("ann")
    == ["SAIDBACK {id} Lift 3 Sessel 21 prüfen", "MEANS {id} check, lift 3, chair 21"]
}

// Returns a trainee's counts, as Ida is sent them.
pub fn score(name: Str) -> Text {
  lines = send("ida", "SCORES")
  [counts] =
    lines.filter_map(line => line.strip_prefix("SCORE {name} ")) else panic("a name has one score")
  counts
}

pub const blank_score = "agreed=0 slips=0 caught=0 missed=0 false_alarms=0"

// Has Ann type that many long lines at once, which are refused.
pub fn flood(count: Int) {
  for i in 0..count by 20 {
    lines = List.filled_by(20, j => "{i + j} {"x".repeat(1_000)}")
    expect send("ann", lines.join("\n")).size == 20
  }
}

// ## Places to begin

// Seats Ann at the bottom of lift 3, in English, and Bea at the top, usually in German.
pub fn with_pair(scenario: fn(), bea_speaks: Str = "de") {
  with_server(() => {
    _ = send("ann", "JOIN 3 bottom en ann")
    _ = send("bea", "JOIN 3 top {bea_speaks} bea")
    _ = receive("ann")
    scenario()
  })
}

// Both have cleared stop 0, and Ann's start waits as instruction 1.
pub fn with_start_waiting(scenario: fn(), bea_speaks: Str = "de") {
  with_pair(bea_speaks: bea_speaks, () => {
    clear_both(0)
    expect send("ann", "SAY start lift 3") == ["SENT 1 start, lift 3"]
    _ = receive("bea")
    scenario()
  })
}

// The lift is running, and the next instruction is number 2.
pub fn with_lift_running(scenario: fn(), bea_speaks: Str = "de") {
  with_start_waiting(bea_speaks: bea_speaks, () => {
    expect send("bea", "BACK 1 Lift 3 starten").last() == "RUNNING 3"
    _ = receive("ann")
    scenario()
  })
}

// What WATCH 3 then answers.
pub const both_running = "WATCHING 3 running bottom=ann top=bea"

// Lift 3 is running, and so is lift 4, with Cy and Di. Ida has signed in.
pub fn with_two_lifts_running(scenario: fn()) {
  with_lift_running(() => {
    run_other_lift(4)
    sign_in()
    scenario()
  })
}

// The lift is running, Ida has signed in, and Bea has repeated the garble in instruction 2.
pub fn with_verdict_held(scenario: fn()) {
  with_lift_running(() => {
    sign_in()
    send_garbled()
    repeat_garbled(2)
    scenario()
  })
}

// What Bea might send while that verdict is held.
pub const second_tries: List<Text> = [
  "AGAIN 2",
  "BACK 2 Sessel 12 an Lift 3 prüfen",
  "BACK 2 Sessel 21 an Lift 3 prüfen",
  "BACK 2 Lift 3 beladen",
]
