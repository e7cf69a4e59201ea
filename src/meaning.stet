// The essential parts of a message, whatever language it was in.
import ./seats { Number }

// The relay has rules for the first three. The phrase table names the others: a `move` needs the
// lift to be running, and a `task` doesn't.
pub type Action = stop | clear | start | move(name: Text) | task(name: Text)

pub data Meaning {
  action: Action,
  is_negated: Bool = false,
  lift: Number? = none,
  chair: Number? = none,
}

pub fn Meaning.is_restart(self) -> Bool { @action is :start and not @is_negated }

pub fn Meaning.is_all_clear(self) -> Bool { @action is :clear and not @is_negated }

// Whether this is a start or an all-clear.
pub fn Meaning.is_go_ahead(self) -> Bool { @action is :start | :clear and not @is_negated }

// Whether obeying this would have the lift moving.
pub fn Meaning.moves_lift(self) -> Bool {
  match @action {
    :start | :move(_) => not @is_negated
    :stop => @is_negated
    :clear | :task(_) => false
  }
}

// What a number in a message counts.
pub type Noun = lift | chair

pub fn Meaning.number(self, noun: Noun) -> Number? {
  match noun {
    :lift => @lift
    :chair => @chair
  }
}

pub type Part = action | negation | lift | chair

// Returns the parts in which a say-back differs from what was sent. Leaving a number out is a
// difference, and so is adding one.
pub fn differences(sent: Meaning, said_back: Meaning) -> List<Part> {
  claim result.has(:action) == (sent.action != said_back.action)
  claim result.has(:negation) == (sent.is_negated != said_back.is_negated)
  claim result.has(:lift) == (sent.lift != said_back.lift)
  claim result.has(:chair) == (sent.chair != said_back.chair)
  claim result.is_empty() == (sent == said_back)

  var parts = List<Part>()
  if sent.action != said_back.action { parts.push(:action) }
  if sent.is_negated != said_back.is_negated { parts.push(:negation) }
  if sent.lift != said_back.lift { parts.push(:lift) }
  if sent.chair != said_back.chair { parts.push(:chair) }
  parts
}
