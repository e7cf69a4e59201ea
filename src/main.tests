// A scene runs the real main on a simulated network and clock, so a wait takes no time and a race
// can be repeated. Those here are about starting up, and scenes/ has the rest.
import server/scenarios { checkpoint }
import ./samples
import ./scenes/steps { is_refused, send }

with scenarios

pub const token = "0123456789abcdef0123456789abcdef"
const arguments: List<Text> = ["--listen", "127.0.0.1:8090", "--phrases", "phrases.csv"]

pub fn with_server(scenario: fn()) {
  scenarios.run(
    main,
    settings: arguments + ["INSTRUCTORS=ida:{token}"],
    files: [("phrases.csv", samples.table_file)],
    scenario,
  )
}

test "without INSTRUCTORS, nobody can sign in" {
  scenarios.run(main, settings: arguments, files: [("phrases.csv", samples.table_file)], () => {
    expect is_refused(send("ida", "TEACH {token}"), "denied")
    expect is_refused(send("eve", "TEACH "), "join_first")
  })
}

test "the relay won't start with a bad phrase table" {
  scenarios.run(main, autostart: false, files: [("phrases.csv", "meaning,en\n".bytes)], () => {
    since = checkpoint()
    scenarios.start(arguments)
    expect since.exit_codes() == [2]
  })
}
