// The rules that `State.rules` holds every change to. Each compares the State as it was `before` a
// change with the State `after` it.
part of state

// ## People

fn only_hosts_set_standings(before: State, after: State, tx: Tx) -> Bool {
  tx.role >= Role.host.rank() or after.people.all_changes(before.people, (id, was, now) => {
    is_joining = was is none and now?.standing == :waiting
    id == tx.user_id and (is_joining or was?.standing == now?.standing)
  })
}

fn hosts_stay_hosts(before: State, after: State) -> Bool {
  after.people.all_changes(before.people, (_, was, now) => {
    was?.standing != :host or now?.standing == :host
  })
}

// ## Profiles

fn only_own_profile(before: State, after: State, tx: Tx) -> Bool {
  after.profiles.all_changes(
    before.profiles,
    (id, _, _) => id == tx.user_id and before.is_member(id),
  )
}

fn only_adults(before: State, after: State, tx: Tx) -> Bool {
  after.profiles.all_new_values(
    before.profiles,
    profile => profile.details.born,
    born => age.is_adult(born, tx.now),
  )
}

// ## Matchmakers

// Either of the two may end the arrangement.
fn only_singles_choose(before: State, after: State, tx: Tx) -> Bool {
  after.choices.all_changes(before.choices, (key, _, choice) => {
    (single, matchmaker) = key
    if choice is none { return tx.user_id == single or tx.user_id == matchmaker }
    tx.user_id == single
      and matchmaker != single
      and after.profiles.has(single)
      and after.is_member(matchmaker)
  })
}

// ## Suggestions

fn only_own_suggestions(before: State, after: State, tx: Tx) -> Bool {
  after.suggestions.all_changes(before.suggestions, (key, _, _) => key.2 == tx.user_id)
}

fn only_matchmakers_suggest(before: State, after: State) -> Bool {
  after.suggestions.all_changes(before.suggestions, (key, was, _) => {
    (first, second, matchmaker) = key
    is_chosen = after.choices.has((first, matchmaker)) or after.choices.has((second, matchmaker))
    was is not none
      or (is_chosen and first < second and matchmaker != first and matchmaker != second)
  })
}
