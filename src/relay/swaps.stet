// How two trainees change ends.
part of relay

fn Relay.ask_to_swap(edit self, edit tx: Tx, speaker: TraineeId) {
  claim fails == ((old @stations).trainee(speaker.partner()) is none)
  claim if fails { identical(self, old self) }

  // Just this lift's two trainees move, and only if the partner's offer stood.
  spec is_agreed =
    succeeds and (old @lifts).at(speaker.lift).swap_offered_by == speaker.member.other()
  claim every who: TraineeId {
    earlier = (old @stations).seating.seat_of(who)
    @stations.seating.seat_of(who)
      == if is_agreed and who.lift == speaker.lift { earlier.opposite() } else { earlier }
  }

  // Every connection still finds its own trainee, and their unsent lines ahead of any new one.
  claim every who: TraineeId { @stations.carries_on(old @stations, who) }

  claim if succeeds {
    @stations.have_been_told(speaker.lift, if is_agreed { :swapped } else { :swapping })
  }

  claim Stations.tell.calls.size <= 2
  claim @is_stopped(speaker.lift) == (old self).is_stopped(speaker.lift)
  claim @has_same_ends_cleared(old self)
  claim @still_needs_all_clears(old self)

  if @stations.trainee(speaker.partner()) is none { fail Refusal.alone }
  if not @lifts.at_to_edit(speaker.lift).ask_to_swap(speaker.member) {
    name = @trainee(speaker).name
    return @stations.tell_both(edit tx, speaker.lift, :swapping, _ => "{name}")
  }

  @stations.swap_ends(speaker.lift)
  at_bottom = @stations.seating.id_at(Seat { lift: speaker.lift, end: :bottom })
  @stations.tell(edit tx, at_bottom, :swapped, "{speaker.lift} bottom")
  @stations.tell(edit tx, at_bottom.partner(), :swapped, "{speaker.lift} top")
}
