// How the tables agree with one another. `State.invariants` checks the rows that a change edits,
// and proves that this is enough to keep the whole State valid.
part of state

pub spec fn State.is_valid(self) -> Bool {
  profiles_fit = every id: Text {
    if @profiles.row(id) is not none { is_admitted(@people.row(id)) }
  }

  choices_fit = every key: ChoiceKey {
    if @choices.row(key) is not none {
      @profiles.row(key.0) is not none and is_admitted(@people.row(key.1))
    }
  }

  introductions_fit = every couple: Couple {
    if @introductions.row(couple) is not none { couple.0 < couple.1 }
  }

  exclusions_fit = every key: ExclusionKey { @has_no_ties_if_ruled_out(key.0, key.1) }

  profiles_fit and choices_fit and introductions_fit and exclusions_fit
}

pub proof fn new_state_is_valid() { claim State {}.is_valid() }

// A removed member's rows stay, in case they come back.
fn is_admitted(person: Person?) -> Bool { person?.standing is some(:member | :removed) }

fn only_admitted_take_part(before: State, after: State) -> Bool {
  new_singles_are = after.profiles.all_changes(before.profiles, (id, was, _) => {
    was is not none or is_admitted(after.people.get(id))
  })

  new_matchmakers_are = after.choices.all_changes(before.choices, (key, was, _) => {
    was is not none or is_admitted(after.people.get(key.1))
  })

  all_stay_so = after.people.all_changes(before.people, (_, was, now) => {
    not is_admitted(was) or is_admitted(now)
  })

  new_singles_are and new_matchmakers_are and all_stay_so
}

fn only_singles_have_matchmakers(before: State, after: State) -> Bool {
  choosers_are_single = after.choices.all_changes(before.choices, (key, _, now) => {
    now is none or after.profiles.has(key.0)
  })

  none_are_left_over = after.profiles.all_changes(before.profiles, (id, _, now) => {
    now is not none or after.choices.count_under(id) == 0
  })

  choosers_are_single and none_are_left_over
}

fn couples_are_in_order(before: State, after: State) -> Bool {
  after.introductions.all_changes(before.introductions, (couple, was, _) => {
    was is not none or couple.0 < couple.1
  })
}

fn ruling_out_cuts_ties(before: State, after: State) -> Bool {
  new_entries_do = after.exclusions.all_changes(before.exclusions, (key, _, now) => {
    now is none or after.has_no_ties_if_ruled_out(key.0, key.1)
  })

  none_is_chosen = after.choices.all_changes(before.choices, (key, _, now) => {
    now is none or not after.exclusions.has(key)
  })

  none_is_opened = after.introductions.all_changes(before.introductions, (couple, was, now) => {
    is_opened = was?.is_ended != false and now?.is_ended == false
    not is_opened
      or not (after.exclusions.has(couple) or after.exclusions.has((couple.1, couple.0)))
  })

  new_entries_do and none_is_chosen and none_is_opened
}

fn State.has_no_ties_if_ruled_out(self, owner: Str, other: Str) -> Bool {
  not @exclusions.has((owner, other))
    or (not @choices.has((owner, other))
      and @introductions.get(couple_of(owner, other))?.is_ended != false)
}
