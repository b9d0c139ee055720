// Why what's claimed of the chosen entries also holds of the statement, and of the whole history.
part of statement

spec fn is_reordered(shown: Grounds, kept: Grounds) -> Bool {
  shown == Grounds { ..kept, leaves: shown.leaves } and is_permutation(shown.leaves, kept.leaves)
}

proof fn the_choice_is_stated(
  found: CareerAge,
  margin: Int,
  kept: Grounds,
  offered: Grounds,
  fellowship: Fellowship,
  spare: Int,
) {
  spec is_stated = is_well_chosen(found.claimed, offered, fellowship, spare, min(spare, margin))

  require any room: Int { is_well_chosen(kept, offered, fellowship, spare, room) }
  require found.adds_up(fellowship), is_reordered(found.claimed, kept)
  require every added: Int { (added <= margin) == found.wins_with(fellowship, added) }

  claim is_stated, margin >= 0

  prove every room: Int {
    if is_well_chosen(kept, offered, fellowship, spare, room) { is_stated }
  } by {
    order_is_ignored(found.claimed, kept, offered, fellowship, spare, room)
    room_is_the_margin(found, margin, offered, fellowship, spare, room)
  }
}

proof fn order_is_ignored(
  shown: Grounds,
  kept: Grounds,
  offered: Grounds,
  fellowship: Fellowship,
  spare: Int,
  room: Int,
) {
  require is_well_chosen(kept, offered, fellowship, spare, room), is_reordered(shown, kept)
  claim is_well_chosen(shown, offered, fellowship, spare, room)

  grain = offered.grain()
  claiming.can_stand_in(shown, kept, offered, fellowship, room, grain)
  claiming.illness_is_still_needed(shown.leaves, kept.leaves, offered, fellowship, 0, grain)
  age.qualifies_on_more(
    claiming.with_illnesses(shown.leaves, offered),
    claiming.with_illnesses(kept.leaves, offered),
    fellowship,
    room + 1,
    grain,
  )
}

proof fn room_is_the_margin(
  found: CareerAge,
  margin: Int,
  offered: Grounds,
  fellowship: Fellowship,
  spare: Int,
  room: Int,
) {
  require is_well_chosen(found.claimed, offered, fellowship, spare, room), found.adds_up(fellowship)
  require every added: Int { (added <= margin) == found.wins_with(fellowship, added) }
  claim room == min(spare, margin)

  grain = offered.grain()
  unfold is_well_chosen(found.claimed, offered, fellowship, spare, room)
  age.wins_as_claimed(found, fellowship, room, grain)

  // If these entries had a day more to spare, so would the fullest claim.
  age.wins_as_claimed(found, fellowship, room + 1, grain)
  fullest = claiming.with_illnesses(found.claimed.leaves, offered)
  age.qualifies_on_more(found.claimed, fullest, fellowship, room + 1, grain)
}

// What's fair to claim from the entries on paper is fair to claim from the whole history.
proof fn holds_of_the_whole(
  claimed: Grounds,
  on_paper: Grounds,
  whole: Grounds,
  fellowship: Fellowship,
  spare: Int,
  room: Int,
) {
  spec grain = whole.grain()

  require is_well_chosen(claimed, on_paper, fellowship, spare, room)
  require on_paper.has_all_papers(), is_honest(on_paper, whole)

  claim claimed.has_all_papers(), is_honest(claimed, whole), claimed.fits(grain)
  claim age.is_fair(claimed, whole, fellowship, grain)

  unfold is_well_chosen(claimed, on_paper, fellowship, spare, room)
  prove every day in whole.doctorate.day_number()..whole.round.day_number() {
    clock.shortfall_on(day, claimed.jobs, grain) <= clock.shortfall_on(day, on_paper.jobs, grain)
  } by {
    clock.shortfalls_compare_alike(day, claimed.jobs, on_paper.jobs, on_paper.grain(), grain)
  }
}

proof fn illness_is_a_last_resort(
  claimed: Grounds,
  on_paper: Grounds,
  fellowship: Fellowship,
  spare: Int,
  room: Int,
) {
  require is_well_chosen(claimed, on_paper, fellowship, spare, room)
  claim every leave in claimed.leaves {
    if leave.kind is :illness { needs_an_illness(on_paper, fellowship) }
  } by {
    rest = claiming.without_leave(claiming.with_illnesses(claimed.leaves, on_paper), leave)
    age.qualifies_on_more(claiming.without_illness(on_paper), rest, fellowship, 0, on_paper.grain())
  }
}

// A round that's won on paper is won in the report.
proof fn the_report_wins_too(
  best: CareerAge,
  on_paper: Grounds,
  researcher: Researcher,
  fellowship: Fellowship,
  round: Date,
) {
  spec whole = grounds.recognized(researcher, fellowship, round)

  require researcher.doctorate <= round
  require best.is_right(on_paper, fellowship), is_honest(on_paper, whole)

  claim best.is_eligible == best.wins_with(fellowship, 0)
  claim if age.at_round(researcher, fellowship, round) returns some(reported) {
    reported.is_eligible or not best.is_eligible
  }

  age.eligible_if_it_wins(best, fellowship)
  if age.at_round(researcher, fellowship, round) returns some(reported) {
    age.no_younger_on_less(best, reported, whole, fellowship, whole.grain())
  }
}

// What follows for the researcher, from a statement that's right for the entries on paper.
proof fn holds_of_the_history(
  statement: Statement,
  on_paper: Grounds,
  researcher: Researcher,
  fellowship: Fellowship,
  round: Date,
  spare: Int,
) {
  spec whole = grounds.recognized(researcher, fellowship, round)
  spec claimed = statement.age.claimed

  require researcher.doctorate <= round, statement.is_right(on_paper, fellowship, spare)
  require on_paper.has_all_papers(), is_honest(on_paper, whole)
  require on_paper.leaves == whole.leaves.filter(leave => whole.has_papers_for(leave))

  claim claimed.has_all_papers(), is_honest(claimed, whole)
  claim every leave in claimed.leaves {
    every listed in researcher.leaves { listed.papers or not listed.is_same_as(leave) }
  }

  claim if claiming.has_illness(claimed.leaves) { needs_an_illness(on_paper, fellowship) }
  claim if age.at_round(researcher, fellowship, round) returns some(reported) {
    reported.days.top() * statement.age.days.bottom()
        <= statement.age.days.top() * reported.days.bottom()
      and reported.rounded.count <= statement.age.rounded.count
      and reported.is_eligible
  }

  room = min(spare, statement.days_to_spare)
  holds_of_the_whole(claimed, on_paper, whole, fellowship, spare, room)
  grounds.no_mark_is_missed(researcher, fellowship, round)
  prove every leave in claimed.leaves { on_paper.leaves.has(leave) }
  illness_is_a_last_resort(claimed, on_paper, fellowship, spare, room)
  if age.at_round(researcher, fellowship, round) returns some(reported) {
    age.no_younger_on_less(statement.age, reported, whole, fellowship, whole.grain())
  }
}
