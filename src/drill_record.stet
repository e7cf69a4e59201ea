// The record of a drill, which is one instruction in which an instructor had a number garbled.
// relay/drill_steps.stet runs it.
import ./lifts { Id, Lift }
import ./meaning { Meaning, Noun }
import ./scoreboard { Mark }
import ./seats { Name, Number }

// Returns a likely slip for a number: its last two digits swapped, or else its neighbor.
pub fn mishear(number: Number) -> Number {
  claim result != number

  (tens, ones) = (number / 10 % 10, number % 10)
  if number >= 10 and tens != ones { return number / 100 * 100 + ones * 10 + tens }
  if ones == 9 { number - 1 } else { number + 1 }
}

pub data Garble { noun: Noun, right: Number, wrong: Number } where right != wrong

// Returns none if the instruction has no such number.
pub fn garble(sent: Meaning, noun: Noun) -> Garble? {
  claim (result is none) == (sent.number(noun) is none)
  claim if result is some(chosen) { chosen.noun == noun and sent.number(noun) == chosen.right }

  right = try sent.number(noun)
  Garble { noun, right, wrong: mishear(right) }
}

// Returns the instruction as the receiver hears it.
pub fn Garble.applied_to(self, sent: Meaning) -> Meaning {
  claim result.number(@noun) == @wrong

  // So repeating what was heard can never pass for repeating what was sent.
  claim if sent.number(@noun) == @right { result != sent }

  match @noun {
    :lift => Meaning { ..sent, lift: @wrong }
    :chair => Meaning { ..sent, chair: @wrong }
  }
}

pub fn Garble.describe(self) -> Text { "{@noun.name} {@right} arrived as {@wrong}" }

pub type Catcher = receiver | sender | relay

pub type Drill {
  pub readonly id: Id,
  pub readonly sender: Name,
  pub readonly receiver: Name,
  pub readonly garble: Garble,
  pub readonly heard: Meaning,  // The instruction as it reached the receiver.
  pub readonly caught_by: Catcher? = none,
  pub readonly was_repeated: Bool = false,  // The receiver has said it back just as they heard it.
}
  // The credit stays with whoever caught it first.
  claim every method { old @caught_by is none or @caught_by == old @caught_by }
  // A receiver who has repeated the garble never gets the credit for it.
  claim if @was_repeated { @caught_by is not some(:receiver) }
  claim every method { @was_repeated or not old @was_repeated }
  // **Scores.** No drill is both caught and missed from one station, and a miss is never undone.
  claim every role: Catcher { not (@caught_by == role and @is_missed_by(role)) }
  claim every method {
    every role: Catcher { @is_missed_by(role) or not (old self).is_missed_by(role) }
  }

spec fn Drill.is_missed_by(self, role: Catcher) -> Bool {
  match role {
    :receiver => @was_repeated or @caught_by is some(:relay)
    :sender => @was_repeated and @caught_by is some(:relay)
    :relay => false
  }
}

// Whether that trainee has caught or missed the drill since it was `earlier`.
pub spec fn Drill.has_earned(self, earlier: Drill, name: Name, mark: Mark) -> Bool {
  (name == @receiver and @is_marked(:receiver, mark) and not earlier.is_marked(:receiver, mark))
    or (name == @sender and @is_marked(:sender, mark) and not earlier.is_marked(:sender, mark))
}

spec fn Drill.is_marked(self, role: Catcher, mark: Mark) -> Bool {
  (mark is :caught and @caught_by == role) or (mark is :missed and @is_missed_by(role))
}

// Whether the lift has had this drill's instruction and, if that's still waiting, `heard` is its
// meaning with the garble.
pub spec fn Drill.agrees_with(self, lift: Lift) -> Bool {
  @id <= lift.last_id
    and if lift.unconfirmed.get(@id) is some(sent) { @heard == @garble.applied_to(sent.meaning) }
}

pub fn Drill.new(id: Id, sender: Name, receiver: Name, sent: Meaning, garble: Garble) -> Drill {
  Drill { id, sender, receiver, garble, heard: garble.applied_to(sent) }
}

// Returns false if it had been caught already.
pub fn Drill.credit(edit self, catcher: Catcher) -> Bool {
  proved require catcher is not :receiver or not @awaits_sender()

  claim result == (old @caught_by is none)
  claim if result { @caught_by == catcher }

  if @caught_by is not none { return false }
  @caught_by = catcher
  true
}

// Whom a say-back shows to have caught the garble. It's none if the receiver repeated just what
// they heard, since the sender gets a chance then.
pub fn Drill.catcher_of(self, sent: Meaning, said: Meaning) -> Catcher? {
  // A right say-back never begins a wait.
  claim if said == sent { result == :receiver }

  if said == sent { return :receiver }
  if said == @heard { return none }
  if said.number(@garble.noun) == @garble.right { :receiver } else { :relay }
}

pub fn Drill.note_repeated(edit self) {
  proved require @caught_by is none

  @was_repeated = true
}

// Whether the relay is holding its verdict, to see if the sender notices.
pub fn Drill.awaits_sender(self) -> Bool { @was_repeated and @caught_by is none }

pub fn Drill.catcher_name(self) -> Text? {
  match try @caught_by {
    :receiver => "{@receiver}"
    :sender => "{@sender}"
    :relay => "the relay"
  }
}

expect [3, 9, 11, 12, 99, 120, 9_999].map(number => mishear(number))
  == [4, 8, 12, 21, 98, 102, 9_998]
