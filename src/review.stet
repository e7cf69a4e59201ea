// The instructor's review of a lift's drills.
import ./drill_record { Drill }
import ./lifts { Lift }

// Returns a line with the totals, and then one for each drill, oldest first.
pub fn report(lift: Lift, history: [Drill]) -> Text {
  totals = ["receiver", "sender", "relay", "nobody", "open"].map(word => {
    "{word}={history.count(drill => outcome(lift, drill) == word)}"
  })

  var text = "REVIEW {lift.number} drills={history.size} {totals.join(" ")}"
  for drill in history {
    text.add("\nDRILL {drill.id} {outcome(lift, drill)} {drill.sender} to {drill.receiver}: ")
    text.add("{drill.garble.describe()}, {verdict(lift, drill)}")
  }

  text
}

fn outcome(lift: Lift, drill: Drill) -> Text {
  if drill.caught_by is some(catcher) { return catcher.name }
  if lift.unconfirmed.has(drill.id) { "open" } else { "nobody" }
}

fn verdict(lift: Lift, drill: Drill) -> Text {
  if drill.catcher_name() is some(name) { return "caught by {name}" }
  if lift.unconfirmed.has(drill.id) { "not caught yet" } else { "canceled before anyone caught it" }
}
