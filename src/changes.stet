// How rows are changed. A function that takes a Tx acts for its user, and refuses in words that
// they'd understand.
part of state

// ## People

pub fn State.add_person(edit self, id: Str, take person: Person) { @people.insert(id, person) }

pub fn State.add_invitee(edit self, host: Staff, id: Str, email: Str, name: Name, role: Role) {
  claim if succeeds and role is :member { @has_entries_from(old self, email, id) }

  if @people.has(id) {
    fail calls.invalid("They're already invited. To start again, uninvite them.", field: "email")
  }

  check_new_name(name)
  standing: Standing = if role is :host { :host } else { :member }
  @put_person(id, Person { name, standing, invited_by: host.id })
  @take_over_entries(id, email)
}

pub fn State.uninvite(edit self, host: Staff, id: Str, email: Str) {
  claim if succeeds { @listed_as.has(address_key(email)) }

  @set_removed(host, id)
  @record_address(id, email)
}

pub fn State.rename(edit self, tx: Tx, name: Name) {
  person = @people.get(tx.user_id) else fail calls.not_found()
  check_new_name(name)
  @put_person(tx.user_id, Person { ..person, name })
}

pub fn State.let_in(edit self, _host: Staff, edit tx: Tx, id: Str, email: Str) {
  claim if succeeds and (old self).people.row(id)?.standing is some(:waiting | :removed) {
    @has_entries_from(old self, email, id)
  }

  person = @people.get(id) else fail calls.not_found("There's no such person.")
  if person.standing is :waiting | :removed {
    @put_person(id, Person { ..person, standing: :member })
    @take_over_entries(id, email)
    @tell_once_a_day(edit tx, id, :let_in)
  }

  // Any introductions that they have were ended by their removal, and have to stay so.
  if person.standing is :removed { @end_introductions_of(id) }
  @introduce_around(edit tx, id)
}

// A host's standing never changes. Removing one only disables their account.
pub fn State.set_removed(edit self, _host: Staff, id: Str) {
  person = @people.get(id) else fail calls.not_found("There's no such person.")
  if person.standing is not :host { @people.put(id, Person { ..person, standing: :removed }) }
}

// Someone who is waiting may have any name, or they could use this to find out who is a member.
fn State.put_person(edit self, id: Str, take person: Person) {
  namesakes = @people.all_with_key(it => it.member_likeness, likeness(person.name)).keys()
  if person.standing is :member and namesakes.any(other_id => other_id != id) {
    fail calls.invalid(
      "Another member is already called {person.name}. One of the two needs a fuller name, so that friends can tell them apart."
    )
  }

  @people.put(id, person)
}

// ## Profiles

pub fn State.add_profile(edit self, tx: Tx, take details: Details) {
  @check_member(tx.user_id)
  if @profiles.has(tx.user_id) { fail calls.invalid("You already have a profile.") }
  check_age(details, tx.now)
  @profiles.insert(tx.user_id, Profile { details })

  // Any introductions that they have were of a profile that they deleted.
  @end_introductions_of(tx.user_id)
}

pub fn State.set_details(edit self, edit tx: Tx, take details: Details) {
  claim @keeps_introductions_of(old self)

  profile = @profile_to_change(tx)
  check_age(details, tx.now)
  @profiles.put(tx.user_id, Profile { ..profile, details })
  @introduce_around(edit tx, tx.user_id)
}

fn check_age(details: Details, now: Moment) {
  if not age.is_adult(details.born, now) {
    fail calls.invalid("You have to be 18 or older to have a profile.", field: "born")
  }

  if age.years(details.born, now) > 120 {
    fail calls.invalid("Check the year of your birth.", field: "born")
  }
}

pub fn State.set_photo(edit self, tx: Tx, take photo: Photo?) {
  profile = @profile_to_change(tx)
  if photo?.file.is_picture() == false { fail calls.invalid("That isn't a picture.") }
  @profiles.put(tx.user_id, Profile { ..profile, photo })
}

pub fn State.set_break(edit self, edit tx: Tx, is_on_break: Bool) {
  profile = @profile_to_change(tx)
  @profiles.put(tx.user_id, Profile { ..profile, is_on_break })
  @introduce_around(edit tx, tx.user_id)
}

pub fn State.remove_profile(edit self, tx: Tx) {
  @check_member(tx.user_id)
  @profiles.remove(tx.user_id)
  _ = @choices.remove_range(:under(tx.user_id))
}

// ## Matchmakers

pub fn State.add_choice(edit self, edit tx: Tx, friend_id: Str) {
  spec me = old tx.user_id
  claim succeeds == (old self).may_choose(me, friend_id)
  claim if succeeds { @choices.has((me, friend_id)) }
  claim if (old self).is_on_list_of(friend_id, me) { news.tell(news: :chosen) never called }

  _ = @profile_to_change(tx)
  if friend_id == tx.user_id { fail calls.invalid("You can't be your own matchmaker.") }
  if not @is_member(friend_id) { fail calls.not_found("They aren't in the circle.") }
  if @exclusions.has((tx.user_id, friend_id)) {
    fail calls.invalid("You've ruled them out. To choose them, lift that first.")
  }

  if @choices.has((tx.user_id, friend_id)) { return }
  @choices.insert((tx.user_id, friend_id), Choice { made_at: tx.now })

  // If they've ruled the single out, the choice still stands, since a refusal would tell.
  if not @exclusions.has((friend_id, tx.user_id)) { @tell_once_a_day(edit tx, friend_id, :chosen) }
  @introduce_around(edit tx, friend_id)
}

pub fn State.dismiss(edit self, tx: Tx, friend_id: Str) {
  @check_member(tx.user_id)
  @choices.remove((tx.user_id, friend_id))
}

pub fn State.step_down(edit self, tx: Tx, friend_id: Str) {
  @check_member(tx.user_id)
  @choices.remove((friend_id, tx.user_id))
}

// ## Ruling out

pub fn State.rule_out(edit self, tx: Tx, other_id: Str) {
  claim succeeds == (old self).may_rule_out(tx.user_id, other_id)
  claim if succeeds { @is_on_list_of(tx.user_id, other_id) }
  claim @exclusions.differs_only_at(old @exclusions, (tx.user_id, other_id))

  @check_member(tx.user_id)
  if other_id == tx.user_id { fail calls.invalid("You can't rule yourself out.") }
  if not @is_member(other_id) { fail calls.not_found("They aren't in the circle.") }
  if @exclusions.has((tx.user_id, other_id)) { return }
  @exclusions.insert((tx.user_id, other_id), Exclusion { made_at: tx.now })
  @dismiss(tx, other_id)
  if @introductions.has(couple_of(tx.user_id, other_id)) { @end_introduction(tx, other_id) }
}

pub fn State.lift(edit self, edit tx: Tx, other_id: Str) {
  spec me = old tx.user_id
  spec entry = (old self).entry_for(me, other_id)
  claim succeeds == old @has_member(me)
  claim if succeeds {
    not @is_on_list_of(me, other_id) and not @exclusions.has(entry)
  }

  claim @exclusions.differs_only_at(old @exclusions, entry)

  @check_member(tx.user_id)
  key = @entry_for(tx.user_id, other_id)
  if not @exclusions.has(key) { return }
  @exclusions.remove(key)
  @introduce_around(edit tx, tx.user_id)
}

// ## Suggestions

pub fn State.add_suggestion(edit self, edit tx: Tx, friend_id: Str, other_id: Str, reason: Reason) {
  spec me = old tx.user_id
  claim succeeds == (old self).may_suggest(me, friend_id, other_id)
  claim if succeeds { @has_suggested(me, friend_id, other_id, reason) }

  @check_matchmaker(tx.user_id, friend_id)
  if other_id == friend_id { fail calls.invalid("A couple takes two people.") }
  if friend_id == tx.user_id or other_id == tx.user_id {
    fail calls.forbidden("You can't suggest yourself.")
  }

  if not @appears_to(tx.user_id, other_id) {
    fail calls.invalid("They aren't looking at the moment.")
  }

  couple = couple_of(friend_id, other_id)
  key = key_of(couple, tx.user_id)
  if @suggestions.has(key) { fail calls.invalid("You've already suggested these two.") }
  @suggestions.insert(key, Suggestion {
    reason,
    made_at: tx.now,
    is_for_first: @acts_for(tx.user_id, couple.0),
    is_for_second: @acts_for(tx.user_id, couple.1),
  })

  @introduce_around(edit tx, tx.user_id)
}

pub fn State.set_reason(edit self, tx: Tx, couple: Couple, reason: Reason) {
  saved = @suggestion_to_change(tx, couple)
  @suggestions.put(key_of(couple, tx.user_id), Suggestion { ..saved, reason })
}

pub fn State.remove_suggestion(edit self, tx: Tx, couple: Couple) {
  @suggestions.remove(key_of(couple, tx.user_id))
}

// ## Introductions

pub fn State.answer(edit self, edit tx: Tx, other_id: Str, answer: Answer) {
  spec me = old tx.user_id
  spec is_unanswered = (old self).side_of(me, other_id) is some(side) and side.answer is none
  claim succeeds == (is_unanswered and (old self).is_ongoing(couple_of(me, other_id)))
  claim if succeeds { @side_of(me, other_id)?.answer == answer }

  _ = @profile_to_change(tx)
  couple = couple_of(tx.user_id, other_id)
  var made = @introductions.get(couple) else fail calls.not_found("You haven't been introduced.")
  has_ended = @has_ended(couple, made)

  edit mine = made.own_side(couple, tx.user_id)
  if mine.answer is some(given) { fail calls.invalid("You've already said {given.name}.") }
  if has_ended { fail calls.invalid("This introduction has ended.") }
  mine.answer = answer
  @introductions.put(couple, made)
  if made.first.answer == :yes and made.second.answer == :yes {
    news.tell(edit tx, other_id, :both_said_yes)
  }
}

pub fn State.end_introduction(edit self, tx: Tx, other_id: Str) {
  spec ours = couple_of(tx.user_id, other_id)
  claim succeeds == old (@has_member(tx.user_id) and @introductions.has(ours))
  claim if succeeds { @is_over(ours) }
  claim @introductions.differs_only_at(old @introductions, ours)

  @check_member(tx.user_id)
  couple = couple_of(tx.user_id, other_id)
  made = @introductions.get(couple) else fail calls.not_found("You haven't been introduced.")
  @introductions.put(couple, Introduction { ..made, is_ended: true })
}

// Marks those that someone's absence has ended, so that their return doesn't reopen them.
fn State.end_introductions_of(edit self, id: Str) {
  ended = Map.of(
    @introductions_of(id),
    ((couple, made)) => (couple, Introduction { ..made, is_ended: true }),
  )

  put_all(edit @introductions, ended)
}

fn put_all(
  edit saved: store.Table<Couple, Introduction, store.InMemory, IntroductionIndexes>,
  rows: Map<Couple, Introduction>,
) {
  claim every couple: Couple {
    saved.row(couple) == (if rows.has(couple) { rows.get(couple) } else { (old saved).row(couple) })
  }

  for couple, made in rows { saved.put(couple, made) }
}

// ## Mail

// For news of a change that can be undone and made again, which could otherwise flood a mailbox.
fn State.tell_once_a_day(edit self, edit tx: Tx, person_id: Str, what: news.News) {
  key = (tx.user_id, Text(person_id))
  if @last_mailed.get(key) is some(mailed_at) and tx.now < mailed_at + 24h { return }
  @last_mailed.put(key, tx.now)
  news.tell(edit tx, person_id, what)
}
