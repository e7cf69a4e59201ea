// Follows a line from its bytes to what the relay makes of it.
import unicode
import ./meaning { Meaning }
import ./phrases { Language }
import ./reading { Line, Message, Stop }
import ./samples

// `meaning` is none if the words are refused.
data Understanding { stop: Stop?, is_warning: Bool, meaning: Meaning? }

fn understand(table: phrases.Table, language: Language, bytes: [u8]) -> Understanding {
  line = printable(table, bytes)
  meaning: Meaning? = Message(table, language, line).read() catch _ { none }
  Understanding {
    stop: Line(table, language, "SAY {line}").find_stop(),
    is_warning: Line(table, language, line).is_warning(),
    meaning,
  }
}

const messages: List<(Language, Text)> = [
  ("en", "don't unload lift 3 chair 12"),
  ("en", "slow down lift 3 no rush"),
  ("en", "lift 3 isn't clear"),
  ("en", "stop lift 14"),
  ("de", "Lift 3 nicht anhalten"),
  ("fr", "déchargez télésiège 3 siège dix-sept"),
]

// Returns the text with `extra` in each place where it could go.
fn insertions(text: Str, extra: [u8]) -> List<List<u8>> {
  var lines: List<List<u8>> = [concat([text, extra])]
  for (at, _) in unicode.char_indices(text) {
    lines.push(concat([text.bytes[..at], extra, text.bytes[at..]]))
  }

  lines
}

test "an invisible character changes nothing, wherever it is" {
  table = samples.table()
  (language, text) = each(messages)
  plain = understand(table, language, text)
  var misread = List<Text>()
  for code in 0..0x1_0000 {
    c = Char.of(u32(code)) else continue
    if not unicode.is_default_ignorable(c) { continue }
    for line in insertions(text, "{c}") {
      if understand(table, language, line) != plain { misread.push(line.utf8_lossy()) }
    }
  }

  expect misread == []
}

// What arrives for a letter in another encoding, and for a key that the client doesn't handle.
fn stray_bytes() -> List<List<u8>> {
  var strays = List<List<u8>>()
  for code in 0..256 {
    if code is 0..=8 | 14..=31 | 127..=255 { strays.push([u8(code)]) }
  }

  for key in ["[A", "[B", "[C", "[D", "[H", "[F", "OA", "OP", "[3~", "[15~", "[1;5D", "[0m"] {
    strays.push(concat(["\u{1b}", key]))
  }

  strays
}

test "no message with a stray byte or key is given a meaning" {
  table = samples.table()
  (language, text) = each(messages)
  var misread = List<Text>()
  for stray in stray_bytes() {
    for line in insertions(text, stray) {
      if understand(table, language, line).meaning is not none { misread.push(line.utf8_lossy()) }
    }
  }

  expect misread == []
}

test "a stray byte or key beside a stop or a warning doesn't hide it" {
  table = samples.table()
  for stray in stray_bytes() {
    expect understand(table, "en", concat([stray, "stop", stray])).stop is not none
    expect understand(table, "en", concat([stray, "not", stray, "clear", stray])).is_warning
  }
}

// What terminals send for Escape alone, for Alt with each character, and for function keys.
fn escape_keys() -> List<Text> {
  var endings: List<Text> = ["", "é", "ß", "ж", "\u{7f}", "\u{1b}[D", "\u{1b}OP"]
  for code in 32..127 { endings.push("{Char(u8(code))}") }
  function_keys = "[[A [[B [[C [[D [[E OP OQ OR OS O2P [1;2P [15~ [11^ [23$ [M [224z [57376;1:1u"
  for key in function_keys.words() { endings.push(key) }
  endings.map(ending => "\u{1b}{ending}")
}

test "each phrase of a stop or a warning counts straight after any key that sends ESC" {
  table = samples.table()
  language = table.languages[each(0..4)]
  var missed = List<Text>()
  for key in escape_keys() {
    for phrase in samples.all_phrases("stop") {
      if understand(table, language, "{key}{phrase}").stop is none { missed.push("{key}{phrase}") }
    }

    negated = samples.all_phrases("not").map(phrase => "{key}{phrase} {key}clear")
    go_aheads = samples.all_phrases("start") + samples.all_phrases("clear")
    for line in negated + go_aheads.map(phrase => "{key}{phrase} \u{1b}not") {
      if not understand(table, language, line).is_warning { missed.push(line) }
    }

    line = "{key}lift 4 {key}chair 12 {key}STOP"
    if understand(table, language, line).stop != (Stop { lifts: [4], chair: 12 }) {
      missed.push(line)
    }
  }

  expect missed == []
}

test "only what a key may have sent is skipped, so the end of a longer word is no stop" {
  table = samples.table()
  for line in [
    "bstop",
    "\u{8}bstop",
    "\u{1b} bstop",
    "\u{1b}nonstop",
    "\u{1b}[Asalt",
    "\u{1b}[[Abstop",
  ] {
    expect understand(table, "en", line).stop is none
  }
}

test "any line is made safe to print" (line: List<u8>) {
  expect not printable(samples.table(), line).chars.any(c => c.is_unsafe_to_print())
}

expect printable(samples.table(), "a\tb \u{1b}stop \u{1b}[3~é \u{1b}[é")
  == "a b \u{fffd}stop \u{fffd}é \u{fffd}[é"
