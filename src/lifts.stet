// One lift, and the rules for agreeing on its instructions. Other modules can't write its fields.
import ./meaning { Meaning }
import ./refusal { Refusal }
import ./seats { End, Member, Number }

const max_unconfirmed = 20

// Each lift numbers its own messages.
pub type Id = Int

pub data Instruction { from: Member, text: Text, meaning: Meaning }

pub data AllClear { by: Member, given_at: End }

// A lift begins stopped, as if by message 0.
pub type Lift {
  pub readonly number: Number,
  pub readonly last_id: Id = 0,
  pub readonly last_stop: Id = 0,
  pub readonly unconfirmed: Map<Id, Instruction> = Map(),
  pub readonly is_running: Bool = false,
  // Those that answer the latest stop, and still stand.
  pub readonly all_clears: Set<AllClear> = Set(),
  pub readonly swap_offered_by: Member? = none,
}
  // **Restarts.** A lift only runs, or has a start waiting, while an all-clear stands from each
  // trainee and from each end.
  claim if @is_running {
    (every member: Member {
      any given in @all_clears { given.by == member }
    })
      and (every end: End {
        any given in @all_clears { given.given_at == end }
      })
  }
  claim every _, instruction in @unconfirmed {
    if instruction.meaning.is_restart() { @is_fully_cleared() }
  }
  // No other step gives an all-clear, changes one or brings one back, and none outlasts a stop.
  claim every method except [give_all_clear] {
    every given in @all_clears {
      (old @all_clears).has(given) and @last_stop == old @last_stop
    }
  }
  claim every method except [stop] { @last_stop == old @last_stop }
  claim every method except [say_back] { old @is_running or not @is_running }
  // While it's stopped, the only movement that can be agreed on is a restart.
  claim every _, instruction in @unconfirmed {
    if instruction.meaning.moves_lift() and not @is_running { instruction.meaning.is_restart() }
  }
  // Nothing from before the latest stop is still waiting to be confirmed.
  claim @last_stop <= @last_id and every id, _ in @unconfirmed { @last_stop < id <= @last_id }
  // An instruction keeps its words and its sender while it waits, and one that has ended never
  // comes back.
  claim every method {
    @last_id >= old @last_id and every id, instruction in @unconfirmed {
      id > old @last_id or (old @unconfirmed).get(id) == instruction
    }
  }
  // **Swaps.** No other step makes an offer, and no offer outlasts a stop.
  claim every method except [ask_to_swap] {
    @swap_offered_by == if @last_stop == old @last_stop { old @swap_offered_by } else { none }
  }

// Whether this could be that lift at a later time.
pub spec fn Lift.follows(self, earlier: Lift) -> Bool {
  @last_id >= earlier.last_id
    and @last_stop >= earlier.last_stop
    and every id, instruction in @unconfirmed {
      id > earlier.last_id or earlier.unconfirmed.get(id) == instruction
    }
}

pub fn Lift.new(number: Number) -> Lift { Lift { number } }

pub fn Lift.instruction(self, id: Id) -> Instruction {
  @unconfirmed.get(id) else fail Refusal.not_open
}

fn Lift.refusal(self, meaning: Meaning) -> Refusal? {
  if meaning.is_all_clear() { return :use_clear }
  if meaning.lift != @number { return :wrong_lift }
  if meaning.moves_lift() and not @is_running {
    if not meaning.is_restart() { return :stopped }
    if not @is_fully_cleared() { return :not_clear }
  }

  if @unconfirmed.size >= max_unconfirmed { :too_many } else { none }
}

pub fn Lift.instruct(edit self, instruction: Instruction) -> Id {
  claim if succeeds {
    result > old @last_id and @unconfirmed.get(result) == instruction
  }

  if @refusal(instruction.meaning) is some(reason) { fail reason }
  @last_id += 1
  @unconfirmed[@last_id] = instruction
  @last_id
}

pub type Verdict = confirmed | differs

pub fn Lift.say_back(edit self, by: Member, id: Id, said: Meaning) -> Verdict {
  // **Agreement.** An instruction is confirmed exactly when it's still waiting, and the other
  // station repeats every essential part.
  spec is_repeated = (old @unconfirmed).get(id) is some(sent)
    and sent.from != by
    and said.action == sent.meaning.action
    and said.lift == sent.meaning.lift
    and said.chair == sent.meaning.chair
    and said.is_negated == sent.meaning.is_negated

  claim (succeeds and result is :confirmed) == is_repeated
  claim if succeeds { (old @unconfirmed).get(id) is some(sent) and sent.from != by }
  claim if is_repeated { not @unconfirmed.has(id) } else { identical(self, old self) }
  claim @is_running
    == (old @is_running or (is_repeated and said.action is :start and not said.is_negated))

  instruction = @instruction(id)
  if instruction.from == by { fail Refusal.not_receiver }
  if said != instruction.meaning { return :differs }

  @unconfirmed.retain((other, _) => other != id)
  if instruction.meaning.is_restart() { @is_running = true }
  :confirmed
}

pub fn Lift.cancel(edit self, by: Member, id: Id) {
  claim if succeeds { not @unconfirmed.has(id) }

  if @instruction(id).from != by { fail Refusal.not_sender }
  @unconfirmed.retain((other, _) => other != id)
}

// Returns the instructions that it canceled.
pub fn Lift.stop(edit self) -> List<Id> {
  // **Stops.** A stop can't be refused, and cancels every unconfirmed instruction.
  claim succeeds and @unconfirmed.is_empty() and @last_stop > old @last_id
  claim not @is_running and @all_clears.is_empty()
  claim result == (old @unconfirmed).keys()

  canceled = @unconfirmed.keys()
  @unconfirmed = Map()
  @is_running = false
  @all_clears = Set()
  @swap_offered_by = none
  @last_id += 1
  @last_stop = @last_id
  canceled
}

// Whether that trainee has an all-clear that stands, wherever they gave it.
pub fn Lift.is_cleared_by(self, member: Member) -> Bool {
  @all_clears.has(AllClear { by: member, given_at: :bottom })
    or @all_clears.has(AllClear { by: member, given_at: :top })
}

// Whether an all-clear that was given at that end stands, whoever gave it.
pub fn Lift.is_cleared_at(self, end: End) -> Bool {
  @all_clears.has(AllClear { by: :first, given_at: end })
    or @all_clears.has(AllClear { by: :second, given_at: end })
}

fn Lift.is_fully_cleared(self) -> Bool {
  @is_cleared_by(:first)
    and @is_cleared_by(:second)
    and @is_cleared_at(:bottom)
    and @is_cleared_at(:top)
}

// An all-clear quotes the stop that it answers, so one that crosses a newer stop doesn't count.
pub fn Lift.give_all_clear(edit self, by: Member, at: End, stop: Id, said: Meaning) {
  claim succeeds
    == (not old @is_running
      and stop == @last_stop
      and said == Meaning { action: :clear, lift: @number })
  claim if succeeds { @is_cleared_by(by) } else { identical(self, old self) }
  claim every given: AllClear {
    @all_clears.has(given)
      == ((old @all_clears).has(given) or (succeeds and given.by == by and given.given_at == at))
  }

  if @is_running { fail Refusal.running }
  if stop != @last_stop { fail Refusal.stale }
  if said != (Meaning { action: :clear, lift: @number }) { fail Refusal.not_all_clear }
  @all_clears.add(AllClear { by, given_at: at })
}

// The ends where the withdrawn all-clears were given, bottom first, and the canceled restarts.
pub data Withdrawal { ends: List<End>, canceled: List<Id> }

pub fn Lift.withdraw_all_clears(edit self, by: Member, at: End) -> Withdrawal {
  require not @is_running

  // **Warnings.** Nothing that the speaker gave still stands, and nor does anything for their end.
  claim not @is_cleared_by(by) and not @is_cleared_at(at)

  // The partner's all-clear for the other end is left alone.
  spec partners = AllClear { by: by.other(), given_at: at.other() }
  claim @all_clears.has(partners) == (old @all_clears).has(partners)

  withdrawn = @all_clears.filter(given => given.by == by or given.given_at == at)
  @all_clears.retain(given => not withdrawn.has(given))
  ends = End.all.filter(end => withdrawn.any(given => given.given_at == end))

  canceled =
    @unconfirmed.filter_map((id, waiting) => if waiting.meaning.is_restart() { id } else { none })
  @unconfirmed.retain((_, waiting) => not waiting.meaning.is_restart())
  Withdrawal { ends, canceled }
}

// Returns true if the partner had asked already, so that the two are to change ends.
pub fn Lift.ask_to_swap(edit self, by: Member) -> Bool {
  // **Swaps.** A swap is agreed exactly when both have asked, and that uses the offer up.
  claim result == (old @swap_offered_by is some(asker) and asker != by)
  claim if result { @swap_offered_by is none } else { @swap_offered_by == by }

  // It's no stop or start, takes no number and ends no instruction.
  claim @is_running == old @is_running and @last_id == old @last_id
  claim every id: Id { @unconfirmed.has(id) == (old @unconfirmed).has(id) }
  claim identical(@all_clears, old @all_clears)

  if @swap_offered_by != by.other() {
    @swap_offered_by = by
    return false
  }

  @swap_offered_by = none
  true
}
