// One lift, and the rules for agreeing on its instructions. Other modules can't write its fields.
import ./meaning { Meaning, Part }
import ./refusal { Refusal }
import ./seats { End, Number }

const max_unconfirmed = 20

// Each lift numbers its own messages.
pub type Id = Int

pub data Instruction { from: End, meaning: Meaning }

pub type Lift {
  pub readonly number: Number,
  pub readonly last_id: Id = 0,
  pub readonly last_stop: Id = 0,
  pub readonly unconfirmed: Map<Id, Instruction> = Map(),
}
  // Nothing from before the latest stop is still waiting to be confirmed.
  claim @last_stop <= @last_id and every id, _ in @unconfirmed { @last_stop < id <= @last_id }
  // An instruction never changes while it waits, and one that has ended never comes back.
  claim every method {
    @last_id >= old @last_id and every id, instruction in @unconfirmed {
      id > old @last_id or (old @unconfirmed).get(id) == instruction
    }
  }

pub fn Lift.new(number: Number) -> Lift { Lift { number } }

pub fn Lift.instruction(self, id: Id) -> Instruction {
  @unconfirmed.get(id) else fail Refusal.not_open
}

pub fn Lift.instruct(edit self, instruction: Instruction) -> Id {
  claim if succeeds {
    result > old @last_id and @unconfirmed.get(result) == instruction
  }

  if instruction.meaning.lift != @number { fail Refusal.wrong_lift }
  if @unconfirmed.size >= max_unconfirmed { fail Refusal.too_many }
  @last_id += 1
  @unconfirmed[@last_id] = instruction
  @last_id
}

pub type Verdict = confirmed | differs(parts: List<Part>)

pub fn Lift.say_back(edit self, by: End, id: Id, said: Meaning) -> Verdict {
  // **Agreement.** An instruction is confirmed exactly when it's still waiting, and the other
  // station repeats every essential part.
  spec is_repeated = (old @unconfirmed).get(id) is some(sent)
    and sent.from != by
    and said.action == sent.meaning.action
    and said.lift == sent.meaning.lift
    and said.chair == sent.meaning.chair
    and said.is_negated == sent.meaning.is_negated

  claim (succeeds and result is :confirmed) == is_repeated
  claim if is_repeated { not @unconfirmed.has(id) } else { identical(self, old self) }

  instruction = @instruction(id)
  if instruction.from == by { fail Refusal.not_receiver }
  parts = meaning.differences(instruction.meaning, said)
  if not parts.is_empty() { return :differs(parts) }

  @unconfirmed.retain((other, _) => other != id)
  :confirmed
}

pub fn Lift.cancel(edit self, by: End, id: Id) {
  claim if succeeds { not @unconfirmed.has(id) }

  if @instruction(id).from != by { fail Refusal.not_sender }
  @unconfirmed.retain((other, _) => other != id)
}

// Returns the instructions that it canceled.
pub fn Lift.stop(edit self) -> List<Id> {
  // **Stops.** A stop can't be refused, and cancels every unconfirmed instruction.
  claim succeeds and @unconfirmed.is_empty() and @last_stop > old @last_id
  claim result == (old @unconfirmed).keys()

  canceled = @unconfirmed.keys()
  @unconfirmed = Map()
  @last_id += 1
  @last_stop = @last_id
  canceled
}
