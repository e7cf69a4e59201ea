// The essential parts of a message, whatever language it was in.
import ./seats { Number }

// The relay has rules for the first three. The phrase table names the others: a `move` needs the
// lift to be running, and a `task` doesn't.
pub type Action = stop | clear | start | move(name: Text) | task(name: Text)

pub data Meaning {
  action: Action,
  is_negated: Bool = false,
  lift: Number? = none,
  chair: Number? = none,
}

// What a number in a message counts.
pub type Noun = lift | chair
