// The essential parts of a message, whatever language it was in.

// The relay has rules for the first three. The phrase table names the others: a `move` needs the
// lift to be running, and a `task` doesn't.
pub type Action = stop | clear | start | move(name: Text) | task(name: Text)
