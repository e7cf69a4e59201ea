// One lift, and the rules for agreeing on its instructions. Other modules can't write its fields.
import ./meaning { Meaning }
import ./refusal { Refusal }
import ./seats { End, Number }

const max_unconfirmed = 20

// Each lift numbers its own messages.
pub type Id = Int

pub data Instruction { from: End, text: Text, meaning: Meaning }

// Who gave an all-clear, and at which end. A trainee is known by their `home`, as in a Link, so a
// swap changes neither part.
pub data AllClear { home: End, given_at: End }

// A lift begins stopped, as if by message 0.
pub type Lift {
  pub readonly number: Number,
  pub readonly last_id: Id = 0,
  pub readonly last_stop: Id = 0,
  pub readonly unconfirmed: Map<Id, Instruction> = Map(),
  pub readonly is_running: Bool = false,
  // Those that answer the latest stop, and still stand.
  pub readonly all_clears: Set<AllClear> = Set(),
  pub readonly swap_offered_by: End? = none,
  pub readonly is_swapped: Bool = false,  // It has had an odd number of swaps.
}
  // **Restarts.** A lift only runs, or has a start waiting, while an all-clear stands from each
  // trainee and from each end.
  claim if @is_running {
    every end: End {
      (any given in @all_clears { given.home == end })
        and (any given in @all_clears { given.given_at == end })
    }
  }
  claim every _, instruction in @unconfirmed {
    if instruction.meaning.is_restart() { @is_fully_cleared() }
  }
  // No other step gives an all-clear, changes one or brings one back, and none outlasts a stop.
  claim every method except [give_all_clear] {
    every given in @all_clears {
      (old @all_clears).has(given) and @last_stop == old @last_stop
    }
  }
  claim every method except [stop] { @last_stop == old @last_stop }
  claim every method except [say_back] { old @is_running or not @is_running }
  // While it's stopped, the only movement that can be agreed on is a restart.
  claim every _, instruction in @unconfirmed {
    if instruction.meaning.moves_lift() and not @is_running { instruction.meaning.is_restart() }
  }
  // Nothing from before the latest stop is still waiting to be confirmed.
  claim @last_stop <= @last_id and every id, _ in @unconfirmed { @last_stop < id <= @last_id }
  // An instruction keeps its words and its sender while it waits, and one that has ended never
  // comes back.
  claim every method {
    @last_id >= old @last_id and every id, instruction in @unconfirmed {
      id > old @last_id or (old @unconfirmed).get(id) == @as_it_was(instruction, old self)
    }
  }
  // **Swaps.** No other step makes an offer or moves anyone, and no offer outlasts a stop.
  claim every method except [ask_to_swap] {
    @is_swapped == old @is_swapped
      and @swap_offered_by == if @last_stop == old @last_stop { old @swap_offered_by } else { none }
  }

// The instruction, with the end where its sender was at that earlier time.
spec fn Lift.as_it_was(self, instruction: Instruction, earlier: Lift) -> Instruction {
  if @is_swapped == earlier.is_swapped { return instruction }
  Instruction { ..instruction, from: instruction.from.other() }
}

// Whether this could be that lift at a later time.
pub spec fn Lift.follows(self, earlier: Lift) -> Bool {
  @last_id >= earlier.last_id
    and @last_stop >= earlier.last_stop
    and every id, instruction in @unconfirmed {
      id > earlier.last_id or earlier.unconfirmed.get(id) == @as_it_was(instruction, earlier)
    }
}

pub fn Lift.new(number: Number) -> Lift { Lift { number } }

pub fn Lift.instruction(self, id: Id) -> Instruction {
  @unconfirmed.get(id) else fail Refusal.not_open
}

fn Lift.refusal(self, meaning: Meaning) -> Refusal? {
  if meaning.is_all_clear() { return :use_clear }
  if meaning.lift != @number { return :wrong_lift }
  if meaning.moves_lift() and not @is_running {
    if not meaning.is_restart() { return :stopped }
    if not @is_fully_cleared() { return :not_clear }
  }

  if @unconfirmed.size >= max_unconfirmed { :too_many } else { none }
}

pub fn Lift.instruct(edit self, instruction: Instruction) -> Id {
  claim if succeeds {
    result > old @last_id and @unconfirmed.get(result) == instruction
  }

  if @refusal(instruction.meaning) is some(reason) { fail reason }
  @last_id += 1
  @unconfirmed[@last_id] = instruction
  @last_id
}

pub type Verdict = confirmed | differs

pub fn Lift.say_back(edit self, by: End, id: Id, said: Meaning) -> Verdict {
  // **Agreement.** An instruction is confirmed exactly when it's still waiting, and the other
  // station repeats every essential part.
  spec is_repeated = (old @unconfirmed).get(id) is some(sent)
    and sent.from != by
    and said.action == sent.meaning.action
    and said.lift == sent.meaning.lift
    and said.chair == sent.meaning.chair
    and said.is_negated == sent.meaning.is_negated

  claim (succeeds and result is :confirmed) == is_repeated
  claim if succeeds { (old @unconfirmed).get(id) is some(sent) and sent.from != by }
  claim if is_repeated { not @unconfirmed.has(id) } else { identical(self, old self) }
  claim @is_running
    == (old @is_running or (is_repeated and said.action is :start and not said.is_negated))

  instruction = @instruction(id)
  if instruction.from == by { fail Refusal.not_receiver }
  if said != instruction.meaning { return :differs }

  @unconfirmed.retain((other, _) => other != id)
  if instruction.meaning.is_restart() { @is_running = true }
  :confirmed
}

pub fn Lift.cancel(edit self, by: End, id: Id) {
  claim if succeeds { not @unconfirmed.has(id) }

  if @instruction(id).from != by { fail Refusal.not_sender }
  @unconfirmed.retain((other, _) => other != id)
}

// Returns the instructions that it canceled.
pub fn Lift.stop(edit self) -> List<Id> {
  // **Stops.** A stop can't be refused, and cancels every unconfirmed instruction.
  claim succeeds and @unconfirmed.is_empty() and @last_stop > old @last_id
  claim not @is_running and @all_clears.is_empty()
  claim result == (old @unconfirmed).keys()

  canceled = @unconfirmed.keys()
  @unconfirmed = Map()
  @is_running = false
  @all_clears = Set()
  @swap_offered_by = none
  @last_id += 1
  @last_stop = @last_id
  canceled
}

fn Lift.home_of(self, end: End) -> End {
  if @is_swapped { end.other() } else { end }
}

// Whether the trainee who is now at that end has an all-clear that stands, wherever they gave it.
pub fn Lift.has_cleared(self, end: End) -> Bool {
  @all_clears.has(AllClear { home: @home_of(end), given_at: :bottom })
    or @all_clears.has(AllClear { home: @home_of(end), given_at: :top })
}

// Whether an all-clear that was given at that end stands, whoever gave it.
pub fn Lift.is_cleared_at(self, end: End) -> Bool {
  @all_clears.has(AllClear { home: :bottom, given_at: end })
    or @all_clears.has(AllClear { home: :top, given_at: end })
}

fn Lift.is_fully_cleared(self) -> Bool {
  @has_cleared(:bottom) and @has_cleared(:top) and @is_cleared_at(:bottom) and @is_cleared_at(:top)
}

// An all-clear quotes the stop that it answers, so one that crosses a newer stop doesn't count.
pub fn Lift.give_all_clear(edit self, by: End, stop: Id, said: Meaning) {
  claim succeeds
    == (not old @is_running
      and stop == @last_stop
      and said == Meaning { action: :clear, lift: @number })
  claim if succeeds { @has_cleared(by) } else { identical(self, old self) }
  claim every given: AllClear {
    @all_clears.has(given)
      == ((old @all_clears).has(given)
        or (succeeds and given.home == @home_of(by) and given.given_at == by))
  }

  if @is_running { fail Refusal.running }
  if stop != @last_stop { fail Refusal.stale }
  if said != (Meaning { action: :clear, lift: @number }) { fail Refusal.not_all_clear }
  @all_clears.add(AllClear { home: @home_of(by), given_at: by })
}

// The ends where the withdrawn all-clears were given, bottom first, and the canceled restarts.
pub data Withdrawal { ends: List<End>, canceled: List<Id> }

pub fn Lift.withdraw_all_clears(edit self, by: End) -> Withdrawal {
  require not @is_running

  // **Warnings.** Nothing that the speaker gave still stands, and nor does anything for their end.
  claim not @has_cleared(by) and not @is_cleared_at(by)

  // The partner's all-clear for the other end is left alone.
  spec partners = AllClear { home: (old self).home_of(by.other()), given_at: by.other() }
  claim @all_clears.has(partners) == (old @all_clears).has(partners)

  home = @home_of(by)
  withdrawn = @all_clears.filter(given => given.home == home or given.given_at == by)
  @all_clears.retain(given => not withdrawn.has(given))
  ends = End.all.filter(end => withdrawn.any(given => given.given_at == end))

  canceled =
    @unconfirmed.filter_map((id, waiting) => if waiting.meaning.is_restart() { id } else { none })
  @unconfirmed.retain((_, waiting) => not waiting.meaning.is_restart())
  Withdrawal { ends, canceled }
}

// Returns true if the partner had asked already, so that the two have changed ends. Each keeps
// their own instructions and all-clear, or one trainee could act for both.
pub fn Lift.ask_to_swap(edit self, by: End) -> Bool {
  // **Swaps.** They change ends exactly when both have asked, and that uses the offer up.
  claim result == (old @swap_offered_by is some(first) and first != by)
  claim (@is_swapped != old @is_swapped) == result
  claim if result { @swap_offered_by is none } else { @swap_offered_by == by }

  // It's no stop or start, takes no number and ends no instruction.
  claim @is_running == old @is_running and @last_id == old @last_id
  claim every id: Id { @unconfirmed.has(id) == (old @unconfirmed).has(id) }
  claim identical(@all_clears, old @all_clears)

  if @swap_offered_by != by.other() {
    @swap_offered_by = by
    return false
  }

  @swap_offered_by = none
  @is_swapped = not @is_swapped
  for _, edit waiting in @unconfirmed { waiting.from = waiting.from.other() }
  true
}
