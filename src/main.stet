// say-it-back --listen HOST:PORT --phrases FILE
//
// A line relay between ski lift stations. README.md describes the protocol. INSTRUCTORS holds
// `name:token` pairs, and without it nobody can sign in as an instructor.

import cli
import io
import net
import settings
import tasks
import server/auth_throttle
import server/config
import server/listener
import ./drill_record { Drill }
import ./feeds { Feeds }
import ./lifts { Lift }
import ./phrases
import ./relay { Relay, Shared }
import ./review
import ./scoreboard { Scores }
import ./stations { Stations }
import ./talk

// **Agreement.** No station is told CONFIRMED or RUNNING except in answer to a say-back that a lift
// has confirmed. The claims of `Relay.say` and `Relay.compare` say what the lift compares.
claim before Stations.tell(_, _, _, label, _) inside Relay.join,
  Relay.leave,
  Relay.obey,
  Relay.order_stop,
  Relay.end_hold {
    if label is :confirmed | :running { Lift.say_back returned :confirmed }
  }

claim never uses Lift.instruct except [Relay.say]
claim never uses Lift.say_back except [Relay.compare]
claim never uses Relay.compare except [Relay.say_back]

// **Restarts.** An all-clear only comes from a station's line.
claim never uses Lift.give_all_clear except [Relay.obey]

// **Swaps.** Nobody changes ends except by a station's SWAP. These functions' claims say when.
claim never uses Relay.carry_out except [Relay.obey]
claim never uses Relay.ask_to_swap except [Relay.carry_out]
claim never uses Lift.ask_to_swap except [Relay.ask_to_swap]
claim never uses Stations.swap_ends except [Relay.ask_to_swap]

// **Instructors.** Only a connection whose token has been accepted can garble, review, watch, see
// scores or use the instructor's stop.
claim before Relay.order_garble(_, _, _) inside talk.handle_connection { is_instructor() }
claim before review.report(_, _) inside talk.handle_connection { is_instructor() }
claim before Feeds.watch(_, _, _) inside talk.handle_connection { is_instructor() }
claim before Feeds.take_output(_, _, _) inside talk.handle_connection { is_instructor() }
claim before Scores.report(_) inside talk.handle_connection { is_instructor() }
claim before Relay.order_stop(_, _, _, _, _, _) inside talk.handle_connection { is_instructor() }

// The claims of these two say who gets the credit for catching a garble.
claim never uses Drill.credit except [Relay.carry_out, Relay.end_hold]

// **Scores.** Only relay/scoring_rules.stet counts anything. The claims of the four methods that
// are named here say what.
claim never uses Scores.add except [
  Relay.score_say_back,
  Relay.score_asking_again,
  relay.score_reveal,
  relay.score_repeated_garble,
]

claim never uses relay.score_reveal except [Relay.reveal_garble]
claim never uses relay.score_repeated_garble except [Relay.hold_verdict]

spec fn is_instructor() -> Bool { auth_throttle.verify_token_text returned :valid(_) }

data Options is cli.Cli {
  listen: net.Address,  // where stations connect
  phrases: cli.File,    // the phrase table, in CSV
}

fn load_phrases(file: cli.File) -> phrases.Table {
  phrases.parse(io.read_text(file.path())) catch phrases.BadTable(bad) {
    fail config.exit_error(2, "can't use the phrase table: {bad.problem}")
  }
}

// The exit code is 2 for a bad option or a mistake in the phrase table, and 1 for any other
// failure.
fn main() {
  Options { listen: address, phrases: file } = cli.read<Options>("say-it-back")
  table = load_phrases(file)
  instructors = if settings.has("INSTRUCTORS") {
    config.tokens_from_env("INSTRUCTORS")
  } else {
    config.empty_tokens()
  }

  with Shared = relay.new() {
    has_listened = listener.serve(
      address.host,
      address.port,
      talk.options,
      port => Console.line("listening on {address.line_with_port(port)}"),
      connection => talk.handle_connection(edit connection, table, instructors),
      talk.send_goodbye,
      background: () => talk.end_holds(table),
    )
    if not has_listened { tasks.quit(1) }
  }
}
