// The rules that `State.rules` holds every change to. Each compares the State as it was `before` a
// change with the State `after` it.
part of state

// ## People

fn only_hosts_set_standings(before: State, after: State, tx: Tx) -> Bool {
  tx.role >= Role.host.rank() or after.people.all_changes(before.people, (id, was, now) => {
    is_joining = was is none and now?.standing == :waiting
    id == tx.user_id and (is_joining or was?.standing == now?.standing)
  })
}

fn hosts_stay_hosts(before: State, after: State) -> Bool {
  after.people.all_changes(before.people, (_, was, now) => {
    was?.standing != :host or now?.standing == :host
  })
}

// ## Profiles

fn only_own_profile(before: State, after: State, tx: Tx) -> Bool {
  after.profiles.all_changes(
    before.profiles,
    (id, _, _) => id == tx.user_id and before.is_member(id),
  )
}

fn only_adults(before: State, after: State, tx: Tx) -> Bool {
  after.profiles.all_new_values(
    before.profiles,
    profile => profile.details.born,
    born => age.is_adult(born, tx.now),
  )
}

// ## Matchmakers

// Either of the two may end the arrangement.
fn only_singles_choose(before: State, after: State, tx: Tx) -> Bool {
  after.choices.all_changes(before.choices, (key, _, choice) => {
    (single, matchmaker) = key
    if choice is none { return tx.user_id == single or tx.user_id == matchmaker }
    tx.user_id == single
      and matchmaker != single
      and after.profiles.has(single)
      and after.is_member(matchmaker)
  })
}

// ## Ruling out

fn only_owner_or_address_changes_a_list(before: State, after: State, tx: Tx) -> Bool {
  after.exclusions.all_changes(before.exclusions, (key, _, now) => {
    (owner, other) = key
    is_owners_doing = tx.user_id == owner
      and after.is_member(owner)
      and (now is none or (other != owner and after.is_member(other)))
    is_owners_doing or follows_its_address(before, after, key)
  })
}

// Whether this is either half of an entry's passing to the next member at the same address.
fn follows_its_address(before: State, after: State, key: ExclusionKey) -> Bool {
  (owner, other) = key
  address = after.people.get(other)?.shared_address else return false
  (some(earlier), some(later)) =
    (before.listed_as.get(address), after.listed_as.get(address)) else return false
  (other == earlier or other == later)
    and not after.is_member(earlier)
    and after.is_member(later)
    and before.exclusions.has((owner, earlier))
    and after.exclusions.has((owner, later))
}

// Otherwise an entry could stay with an account that's gone, and the next one would miss it.
spec fn leaves_no_entry_behind(before: State, after: State) -> Bool {
  every address: Text {
    if before.listed_as.row(address) is some(earlier) {
      after.listed_as.row(address) is some(later) and every owner: Text {
        if later != earlier and before.is_on_list_of(owner, earlier) {
          after.is_on_list_of(owner, later)
        }
      }
    }
  }
}

// ## Suggestions

fn only_own_suggestions(before: State, after: State, tx: Tx) -> Bool {
  after.suggestions.all_changes(before.suggestions, (key, _, _) => key.2 == tx.user_id)
}

fn only_matchmakers_suggest(before: State, after: State) -> Bool {
  after.suggestions.all_changes(before.suggestions, (key, was, _) => {
    (first, second, matchmaker) = key
    is_chosen = after.choices.has((first, matchmaker)) or after.choices.has((second, matchmaker))
    was is not none
      or (is_chosen and first < second and matchmaker != first and matchmaker != second)
  })
}

fn only_for_who_had_chosen(before: State, after: State) -> Bool {
  after.suggestions.all_changes(before.suggestions, (key, was, now) => {
    (first, second, author) = key
    saved = now else return true
    if was is some(earlier) {
      saved.is_for_first == earlier.is_for_first and saved.is_for_second == earlier.is_for_second
    } else {
      saved.is_for_first == before.choices.has((first, author))
        and saved.is_for_second == before.choices.has((second, author))
    }
  })
}

// ## Introductions

fn two_friends_thought_so(before: State, after: State) -> Bool {
  after.introductions.all_changes(before.introductions, (couple, was, now) => {
    if was is none and now is some(made) { after.justifies(couple, made) } else { true }
  })
}

fn State.justifies(self, couple: Couple, made: Introduction) -> Bool {
  @agree(couple, made.first.matchmaker, made.second.matchmaker)
    and @quotes_its_matchmaker(couple, made.first)
    and @quotes_its_matchmaker(couple, made.second)
    and @is_free_to_meet(couple.0)
    and @is_free_to_meet(couple.1)
}

// This doesn't call `is_looking`, so that one slip can't change both the rule and the code.
fn State.is_free_to_meet(self, id: Str) -> Bool {
  @people.get(id)?.standing == :member
    and @profiles.get(id) is some(profile)
    and not profile.is_on_break
}

// This spells out the brief's rule from the tables, and shares no helper with the code that makes
// introductions, so that one slip can't change both.
fn State.agree(self, couple: Couple, for_first: Str, for_second: Str) -> Bool {
  (first, second) = couple
  for_first != for_second
    and @choices.has((first, for_first))
    and @choices.has((second, for_second))
    and @suggestions.get((first, second, for_first))?.is_for_first == true
    and @suggestions.get((first, second, for_second))?.is_for_second == true
    and @people.get(for_first)?.standing == :member
    and @people.get(for_second)?.standing == :member
    and not @is_ruled_out_by_either(couple, for_first)
    and not @is_ruled_out_by_either(couple, for_second)
}

fn State.is_ruled_out_by_either(self, couple: Couple, id: Str) -> Bool {
  @exclusions.has((couple.0, id)) or @exclusions.has((couple.1, id))
}

fn State.quotes_its_matchmaker(self, couple: Couple, side: Side) -> Bool {
  @suggestions.get((couple.0, couple.1, side.matchmaker))?.reason == side.reason
}

fn only_the_willing_meet(before: State, after: State, tx: Tx) -> Bool {
  after.introductions.all_changes(before.introductions, (couple, was, _) => {
    was is not none or after.would_meet_each_other(couple, tx.now)
  })
}

fn State.would_meet_each_other(self, couple: Couple, now: Moment) -> Bool {
  @would_meet(couple.0, couple.1, now) and @would_meet(couple.1, couple.0, now)
}

fn State.would_meet(self, me: Str, them: Str, now: Moment) -> Bool {
  not @exclusions.has((me, them)) and @fits_firm_wishes(them, me, now)
}

// This reads the profiles and not their cards, so that one slip can't change both it and the code.
fn State.fits_firm_wishes(self, them: Str, me: Str, now: Moment) -> Bool {
  (some(mine), some(theirs)) =
    (@profiles.get(me)?.details, @profiles.get(them)?.details) else return true
  years = age.years(theirs.born, now)
  is_old_enough = if mine.ages.youngest is some(youngest) { youngest <= years } else { true }
  is_young_enough = if mine.ages.oldest is some(oldest) { years <= oldest } else { true }
  not mine.is_firm or (mine.seeking.has(theirs.gender) and is_old_enough and is_young_enough)
}

// The other rules would all hold if nobody were ever introduced. A birthday can leave a couple
// waiting with no change at all, so this doesn't ask that nobody was waiting before.
spec fn keeps_nobody_else_waiting(before: State, after: State, now: Moment) -> Bool {
  every couple: Couple {
    every one: Text {
      every other: Text {
        if after.is_owed(couple, one, other, now) { before.is_owed(couple, one, other, now) }
      }
    }
  }
}

spec fn State.leaves_nobody_waiting(self, now: Moment) -> Bool {
  every couple: Couple {
    every one: Text {
      every other: Text { not @is_owed(couple, one, other, now) }
    }
  }
}

// Whether these two matchmakers call for an introduction that hasn't been made.
spec fn State.is_owed(self, couple: Couple, for_first: Str, for_second: Str, now: Moment) -> Bool {
  couple.0 < couple.1
    and @agree(couple, for_first, for_second)
    and @is_free_to_meet(couple.0)
    and @is_free_to_meet(couple.1)
    and @would_meet_each_other(couple, now)
    and not @introductions.has(couple)
}

pub proof fn new_state_leaves_nobody_waiting(now: Moment) {
  claim State {}.leaves_nobody_waiting(now)
}

// A couple has only one possible key. The row under it is never removed or made afresh.
fn offered_only_once(before: State, after: State) -> Bool {
  after.introductions.all_changes(before.introductions, (couple, was, now) => {
    earlier = was else return couple.0 < couple.1
    now is some(later) and as_first_made(later) == as_first_made(earlier)
  })
}

fn as_first_made(made: Introduction) -> Introduction {
  Introduction {
    ..made,
    first: Side { ..made.first, answer: none },
    second: Side { ..made.second, answer: none },
    is_ended: false,
    are_reminders_queued: false,
  }
}

// This goes for every introduction. If only a declined one stayed over, that would tell the answer.
spec fn nothing_reopens(before: State, after: State) -> Bool {
  every couple: Couple {
    if before.is_over(couple) { after.is_over(couple) }
  }
}

// This covers the endings that leave no mark, too.
spec fn nobody_else_ends_one(before: State, after: State, user_id: Str) -> Bool {
  every couple: Couple {
    if after.is_over(couple) and not before.is_over(couple) {
      user_id == couple.0 or user_id == couple.1 or after.has_one_removed(couple)
    }
  }
}

// Whether they were introduced, and that has since ended.
spec fn State.is_over(self, couple: Couple) -> Bool {
  @introductions.row(couple) is some(made)
    and (made.is_ended or @lacks_a_profile(couple) or @has_one_removed(couple))
}

fn State.has_one_removed(self, couple: Couple) -> Bool {
  @people.get(couple.0)?.standing == :removed or @people.get(couple.1)?.standing == :removed
}

fn State.lacks_a_profile(self, couple: Couple) -> Bool {
  not @profiles.has(couple.0) or not @profiles.has(couple.1)
}

// Anyone else may only mark one that a removal has already ended, as a host does by letting in.
fn only_the_couple_mark_an_end(before: State, after: State, tx: Tx) -> Bool {
  after.introductions.all_changes(before.introductions, (couple, was, now) => {
    earlier = was else return now?.is_ended != true
    may_mark = tx.user_id == couple.0 or tx.user_id == couple.1 or before.has_one_removed(couple)
    now?.is_ended == earlier.is_ended or (now?.is_ended == true and may_mark)
  })
}

fn only_own_answer(before: State, after: State, tx: Tx) -> Bool {
  after.introductions.all_changes(before.introductions, (couple, was, now) => {
    may_become(was?.first.answer, now?.first.answer, is_own: tx.user_id == couple.0)
      and may_become(was?.second.answer, now?.second.answer, is_own: tx.user_id == couple.1)
  })
}

fn may_become(was: Answer?, now: Answer?, is_own: Bool) -> Bool {
  now == was or (was is none and is_own)
}

// ## Reminders

// A mark comes off if the relay didn't take the mail, which reminder_mail.stet has a claim about.
fn only_the_silent_are_reminded(before: State, after: State, tx: Tx) -> Bool {
  after.reminded.all_changes(before.reminded, (key, was, now) => {
    now is none or (was is none and after.has_left_unanswered(key.0, key.1, tx.now))
  })
}

// This doesn't call `needs_reminder`, so that one slip can't change both the rule and the code.
fn State.has_left_unanswered(self, me: Str, them: Str, now: Moment) -> Bool {
  couple: Couple = if me <= them { (me, them) } else { (them, me) }
  made = @introductions.get(couple) else return false
  (if me <= them { made.first.answer } else { made.second.answer }) is none
    and now >= made.made_at + 168h
    and not (made.is_ended or @lacks_a_profile(couple) or @has_one_removed(couple))
}
