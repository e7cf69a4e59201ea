// One lift, and the rules for agreeing on its instructions. Other modules can't write its fields.
import ./meaning { Meaning }
import ./refusal { Refusal }
import ./seats { End, Number }

const max_unconfirmed = 20

// Each lift numbers its own messages.
pub type Id = Int

pub data Instruction { from: End, text: Text, meaning: Meaning }

// A lift begins stopped, as if by message 0.
pub type Lift {
  pub readonly number: Number,
  pub readonly last_id: Id = 0,
  pub readonly last_stop: Id = 0,
  pub readonly unconfirmed: Map<Id, Instruction> = Map(),
  pub readonly is_running: Bool = false,
  // The stop that the trainee who is now at each end has answered with an all-clear.
  pub readonly bottom_cleared: Id? = none,
  pub readonly top_cleared: Id? = none,
  // Where all-clears have been given since the latest stop. A swap doesn't move these.
  cleared_ends: Set<End> = Set(),
  pub readonly swap_offered_by: End? = none,
  pub readonly is_swapped: Bool = false,  // It has had an odd number of swaps.
}
  // **Restarts.** A lift only runs if both stations have answered its latest stop with an
  // all-clear.
  claim if @is_running { @bottom_cleared == @last_stop and @top_cleared == @last_stop }
  // Nor does it run, or have a start waiting, unless each end has been cleared.
  claim if @is_running { @are_ends_cleared() }
  claim every _, instruction in @unconfirmed {
    if instruction.meaning.is_restart() { @are_ends_cleared() }
  }
  claim every method except [give_all_clear] {
    every end in @cleared_ends {
      (old @cleared_ends).has(end) and @last_stop == old @last_stop
    }
  }
  // Nobody can clear a stop ahead of time, and no other step counts as an all-clear.
  claim (@bottom_cleared else @last_stop) <= @last_stop
    and (@top_cleared else @last_stop) <= @last_stop
  claim every method except [give_all_clear] {
    if @is_swapped == old @is_swapped {
      (@bottom_cleared is none or @bottom_cleared == old @bottom_cleared)
        and (@top_cleared is none or @top_cleared == old @top_cleared)
    } else {
      @bottom_cleared == old @top_cleared and @top_cleared == old @bottom_cleared
    }
  }
  claim every method except [stop] { @last_stop == old @last_stop }
  claim every method except [say_back] { old @is_running or not @is_running }
  // While it's stopped, the only movement that can be agreed on is a restart that both have
  // cleared.
  claim every _, instruction in @unconfirmed {
    if instruction.meaning.moves_lift() and not @is_running {
      instruction.meaning.is_restart()
        and @bottom_cleared == @last_stop
        and @top_cleared == @last_stop
    }
  }
  // Nothing from before the latest stop is still waiting to be confirmed.
  claim @last_stop <= @last_id and every id, _ in @unconfirmed { @last_stop < id <= @last_id }
  // An instruction keeps its words and its sender while it waits, and one that has ended never
  // comes back.
  claim every method {
    @last_id >= old @last_id and every id, instruction in @unconfirmed {
      id > old @last_id or (old @unconfirmed).get(id) == @as_it_was(instruction, old self)
    }
  }
  // **Swaps.** No other step makes an offer or moves anyone, and no offer outlasts a stop.
  claim every method except [ask_to_swap] {
    @is_swapped == old @is_swapped
      and @swap_offered_by == if @last_stop == old @last_stop { old @swap_offered_by } else { none }
  }

// The instruction, with the end where its sender was at that earlier time.
spec fn Lift.as_it_was(self, instruction: Instruction, earlier: Lift) -> Instruction {
  if @is_swapped == earlier.is_swapped { return instruction }
  Instruction { ..instruction, from: instruction.from.other() }
}

// Whether this could be that lift at a later time.
pub spec fn Lift.follows(self, earlier: Lift) -> Bool {
  @last_id >= earlier.last_id
    and @last_stop >= earlier.last_stop
    and every id, instruction in @unconfirmed {
      id > earlier.last_id or earlier.unconfirmed.get(id) == @as_it_was(instruction, earlier)
    }
}

pub fn Lift.new(number: Number) -> Lift { Lift { number } }

pub fn Lift.instruction(self, id: Id) -> Instruction {
  @unconfirmed.get(id) else fail Refusal.not_open
}

fn Lift.refusal(self, meaning: Meaning) -> Refusal? {
  if meaning.is_all_clear() { return :use_clear }
  if meaning.lift != @number { return :wrong_lift }
  if meaning.moves_lift() and not @is_running {
    if not meaning.is_restart() { return :stopped }
    if not (@has_cleared(:bottom) and @has_cleared(:top) and @are_ends_cleared()) {
      return :not_clear
    }
  }

  if @unconfirmed.size >= max_unconfirmed { :too_many } else { none }
}

pub fn Lift.instruct(edit self, instruction: Instruction) -> Id {
  claim if succeeds {
    result > old @last_id and @unconfirmed.get(result) == instruction
  }

  if @refusal(instruction.meaning) is some(reason) { fail reason }
  @last_id += 1
  @unconfirmed[@last_id] = instruction
  @last_id
}

pub type Verdict = confirmed | differs

pub fn Lift.say_back(edit self, by: End, id: Id, said: Meaning) -> Verdict {
  // **Agreement.** An instruction is confirmed exactly when it's still waiting, and the other
  // station repeats every essential part.
  spec is_repeated = (old @unconfirmed).get(id) is some(sent)
    and sent.from != by
    and said.action == sent.meaning.action
    and said.lift == sent.meaning.lift
    and said.chair == sent.meaning.chair
    and said.is_negated == sent.meaning.is_negated

  claim (succeeds and result is :confirmed) == is_repeated
  claim if succeeds { (old @unconfirmed).get(id) is some(sent) and sent.from != by }
  claim if is_repeated { not @unconfirmed.has(id) } else { identical(self, old self) }
  claim @is_running
    == (old @is_running or (is_repeated and said.action is :start and not said.is_negated))

  instruction = @instruction(id)
  if instruction.from == by { fail Refusal.not_receiver }
  if said != instruction.meaning { return :differs }

  @unconfirmed.retain((other, _) => other != id)
  if instruction.meaning.is_restart() { @is_running = true }
  :confirmed
}

pub fn Lift.cancel(edit self, by: End, id: Id) {
  claim if succeeds { not @unconfirmed.has(id) }

  if @instruction(id).from != by { fail Refusal.not_sender }
  @unconfirmed.retain((other, _) => other != id)
}

// Returns the instructions that it canceled.
pub fn Lift.stop(edit self) -> List<Id> {
  // **Stops.** A stop can't be refused, and cancels every unconfirmed instruction.
  claim succeeds and @unconfirmed.is_empty() and @last_stop > old @last_id
  claim not @is_running and not @has_cleared(:bottom) and not @has_cleared(:top)
  claim result == (old @unconfirmed).keys()

  canceled = @unconfirmed.keys()
  @unconfirmed = Map()
  @is_running = false
  @cleared_ends = Set()
  @swap_offered_by = none
  @last_id += 1
  @last_stop = @last_id
  canceled
}

// Whether the trainee at that end has given an all-clear since the latest stop.
pub fn Lift.has_cleared(self, end: End) -> Bool {
  match end {
    :bottom => @bottom_cleared == @last_stop
    :top => @top_cleared == @last_stop
  }
}

fn Lift.are_ends_cleared(self) -> Bool { @cleared_ends.has(:bottom) and @cleared_ends.has(:top) }

// An all-clear quotes the stop that it answers, so one that crosses a newer stop doesn't count.
pub fn Lift.give_all_clear(edit self, by: End, stop: Id, said: Meaning) {
  claim succeeds
    == (not old @is_running
      and stop == @last_stop
      and said == Meaning { action: :clear, lift: @number })
  claim if succeeds { @has_cleared(by) } else { identical(self, old self) }
  claim @has_cleared(by.other()) == old @has_cleared(by.other())
  claim @cleared_ends.has(by.other()) == (old @cleared_ends).has(by.other())

  if @is_running { fail Refusal.running }
  if stop != @last_stop { fail Refusal.stale }
  if said != (Meaning { action: :clear, lift: @number }) { fail Refusal.not_all_clear }
  @cleared_ends.add(by)
  match by {
    :bottom => @bottom_cleared = stop
    :top => @top_cleared = stop
  }
}

// Returns the restarts that it canceled.
pub fn Lift.withdraw_all_clear(edit self, by: End) -> List<Id> {
  require not @is_running

  claim not @has_cleared(by)

  canceled =
    @unconfirmed.filter_map((id, waiting) => if waiting.meaning.is_restart() { id } else { none })
  @unconfirmed.retain((_, waiting) => not waiting.meaning.is_restart())
  match by {
    :bottom => @bottom_cleared = none
    :top => @top_cleared = none
  }

  // Unless the partner has one too, any all-clear at the other end was the speaker's own.
  @cleared_ends.swap_remove(by)
  if not @has_cleared(by.other()) { @cleared_ends = Set() }
  canceled
}

// Returns true if the partner had asked already, so that the two have changed ends. Each keeps
// their own instructions and all-clear, or one trainee could act for both.
pub fn Lift.ask_to_swap(edit self, by: End) -> Bool {
  // **Swaps.** They change ends exactly when both have asked, and that uses the offer up.
  claim result == (old @swap_offered_by is some(first) and first != by)
  claim (@is_swapped != old @is_swapped) == result
  claim if result { @swap_offered_by is none } else { @swap_offered_by == by }

  // It's no stop or start, takes no number and ends no instruction.
  claim @is_running == old @is_running and @last_id == old @last_id
  claim every id: Id { @unconfirmed.has(id) == (old @unconfirmed).has(id) }

  if @swap_offered_by != by.other() {
    @swap_offered_by = by
    return false
  }

  @swap_offered_by = none
  @is_swapped = not @is_swapped
  swap(edit @bottom_cleared, edit @top_cleared)
  for _, edit waiting in @unconfirmed { waiting.from = waiting.from.other() }
  true
}
