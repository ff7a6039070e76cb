// Proofs that replies give no secret away. Each makes one call in two States that differ only in
// what its caller may not know. Nothing calls them. access.tests tries the same on the whole
// server.
part of state

type Outcome<T, E> = replied(T) | refused(E)

// A refusal could give a secret away too.
fn outcome<T, E>(call: fn() -> T fails E) -> Outcome<T, E> {
  :replied(call() catch refusal { return :refused(refusal) })
}

// ## Suggestions, choices and private details

// Everyone else's suggestions, lists and private details may differ, and so may all the
// introductions, and any choice of a matchmaker that I'm no part of. Someone who has ruled me out
// in one may be on a break in the other.
spec fn are_alike_to_member(one: State, other: State, me: Str, now: Moment) -> Bool {
  same_cards = every id: Text {
    have_same_card(one.profiles.row(id), other.profiles.row(id), now)
  }

  same_absences = every id: Text { seems_to_rest(one, id, me) == seems_to_rest(other, id, me) }
  same_list = every id: Text {
    one.exclusions.has((me, id)) == other.exclusions.has((me, id))
  }

  same_choices = every key: ChoiceKey {
    if key.0 == me or key.1 == me { identical(one.choices.row(key), other.choices.row(key)) }
  }

  same_suggestions = every key: SuggestionKey {
    if key.2 == me {
      identical(one.suggestions.row(key), other.suggestions.row(key))
    }
  }

  identical(one.people, other.people)
    and identical(one.listed_as, other.listed_as)
    and identical(one.profiles.row(me), other.profiles.row(me))
    and same_cards
    and same_absences
    and same_list
    and same_choices
    and same_suggestions
}

spec fn seems_to_rest(db: State, id: Str, me: Str) -> Bool {
  db.profiles.row(id) is some(profile) and (profile.is_on_break or db.exclusions.has((id, me)))
}

// The contact details and a break may differ, and so may the date of birth, if it gives the same
// age.
spec fn have_same_card(one: Profile?, other: Profile?, now: Moment) -> Bool {
  first = one else return other is none
  second = other else return false
  Details { born, contact, .. } = second.details
  details = Details { ..first.details, born, contact }
  identical(Profile { ..first, details, is_on_break: second.is_on_break }, second)
    and age.years(first.details.born, now) == age.years(born, now)
}

pub fn own_screens_hide_secrets(one: State, other: State, user: User, now: Now) -> ProofOnly<Bool>
    fails nothing {
  proved require are_alike_to_member(one, other, user.id, now)
  claim result

  first = (
    outcome(() => account.me(user, one)),
    outcome(() => my_profile.get(user, one, now)),
    outcome(() => matchmakers.list(user, one)),
  )
  second = (
    outcome(() => account.me(user, other)),
    outcome(() => my_profile.get(user, other, now)),
    outcome(() => matchmakers.list(user, other)),
  )
  proof_only(identical(first, second))
}

proof fn cards_agree(one: State, other: State, me: Str, now: Moment) {
  require are_alike_to_member(one, other, me, now)
  claim every id: Text { identical(one.card(id, now), other.card(id, now)) }
  claim every id: Text { one.appears_to(me, id) == other.appears_to(me, id) }
  claim every id: Text { one.is_single(id) == other.is_single(id) }
}

proof fn card_lists_agree(one: State, other: State, people: [Named], now: Moment) {
  require every id: Text { identical(one.card(id, now), other.card(id, now)) }
  claim identical(
    people.filter_map(it => one.card(it.id, now)),
    people.filter_map(it => other.card(it.id, now)),
  )

  if people.size > 0 { card_lists_agree(one, other, people[..people.size - 1], now) }
}

pub fn my_friends_hide_secrets(one: State, other: State, user: User, now: Now) -> ProofOnly<Bool>
    fails nothing {
  proved require are_alike_to_member(one, other, user.id, now)
  claim result

  member = Member { id: user.id }
  everyone = one.other_members(member)
  proof filter_same(
    everyone,
    it => one.acts_for(member.id, it.id),
    it => other.acts_for(member.id, it.id),
  )
  prove identical(one.singles_who_chose(member), other.singles_who_chose(member))
  prove every id: Text {
    identical(one.friends_card(member, id, now), other.friends_card(member, id, now))
  }

  first = outcome(() => browsing.friends(user, one, now))
  second = outcome(() => browsing.friends(user, other, now))
  proof_only(identical(first, second))
}

pub fn browsing_hides_secrets(
  one: State,
  other: State,
  user: User,
  now: Now,
  friend_id: Text,
) -> ProofOnly<Bool> fails nothing {
  proved require are_alike_to_member(one, other, user.id, now)
  claim result

  proof cards_agree(one, other, user.id, now)
  member = Member { id: user.id }
  everyone = one.other_members(member)
  prove identical(everyone, other.other_members(member))
  proof filter_same(
    everyone,
    it => it.id != friend_id and one.appears_to(user.id, it.id),
    it => it.id != friend_id and other.appears_to(user.id, it.id),
  )
  proof card_lists_agree(
    one,
    other,
    everyone.filter(it => it.id != friend_id and one.appears_to(user.id, it.id)),
    now,
  )
  ones = outcome(() => one.cards_to_browse(member, friend_id, now))
  others = outcome(() => other.cards_to_browse(member, friend_id, now))
  prove identical(ones, others)
  prove identical(
    one.friends_card(member, friend_id, now),
    other.friends_card(member, friend_id, now),
  )
  first = outcome(() => browsing.board(user, one, now, friend_id))
  second = outcome(() => browsing.board(user, other, now, friend_id))
  proof_only(identical(first, second))
}

pub fn my_suggestions_hide_secrets(
  one: State,
  other: State,
  user: User,
  now: Now,
) -> ProofOnly<Bool> fails nothing {
  proved require are_alike_to_member(one, other, user.id, now)
  claim result

  // Two walks of an index agree if they find the same rows, since each is in order.
  member = Member { id: user.id }
  (ones, others) = (one.own_suggestions(member), other.own_suggestions(member))
  proof same_members_sorted(ones, others, (a, b) => a.0 < b.0)
  prove identical(ones, others)
  proof cards_agree(one, other, user.id, now)
  prove every id: Text { one.acts_for(user.id, id) == other.acts_for(user.id, id) }
  prove every couple: Couple {
    one.could_suggest(member, couple) == other.could_suggest(member, couple)
  }

  prove every couple: Couple {
    one.warns_of_clash(member, couple, now) == other.warns_of_clash(member, couple, now)
  }

  first = outcome(() => suggesting.mine(user, one, now))
  second = outcome(() => suggesting.mine(user, other, now))
  proof_only(identical(first, second))
}

// Each write gets the same reply or refusal, and leaves the two still alike, so that no query
// that only needs `are_alike_to_member` can tell them apart afterward.
pub fn suggesting_hides_secrets(
  edit one: State,
  edit other: State,
  edit one_tx: Tx,
  edit other_tx: Tx,
  friend_id: Text,
  other_id: Text,
  reason: Reason,
) -> ProofOnly<Bool> fails nothing {
  proved require identical(one_tx, other_tx)
    and are_alike_to_member(one, other, one_tx.user_id, one_tx.now)
  claim result

  first = outcome(() => suggesting.suggest(edit one, edit one_tx, friend_id, other_id, reason))
  second = outcome(() => suggesting.suggest(edit other, edit other_tx, friend_id, other_id, reason))
  proof_only(
    identical(first, second) and are_alike_to_member(one, other, one_tx.user_id, one_tx.now)
  )
}

pub fn rewording_hides_secrets(
  edit one: State,
  edit other: State,
  edit tx: Tx,
  friend_id: Text,
  other_id: Text,
  change: calls.Edit<Reason>,
) -> ProofOnly<Bool> fails nothing {
  proved require are_alike_to_member(one, other, tx.user_id, tx.now)
  claim result

  first = outcome(() => suggesting.reword(edit one, edit tx, friend_id, other_id, change))
  second = outcome(() => suggesting.reword(edit other, edit tx, friend_id, other_id, change))
  proof_only(identical(first, second) and are_alike_to_member(one, other, tx.user_id, tx.now))
}

pub fn withdrawing_hides_secrets(
  edit one: State,
  edit other: State,
  edit tx: Tx,
  friend_id: Text,
  other_id: Text,
  seen: calls.Seen<Reason>,
) -> ProofOnly<Bool> fails nothing {
  proved require are_alike_to_member(one, other, tx.user_id, tx.now)
  claim result

  first = outcome(() => suggesting.withdraw(edit one, edit tx, friend_id, other_id, seen))
  second = outcome(() => suggesting.withdraw(edit other, edit tx, friend_id, other_id, seen))
  proof_only(identical(first, second) and are_alike_to_member(one, other, tx.user_id, tx.now))
}

pub fn choosing_hides_secrets(
  edit one: State,
  edit other: State,
  edit one_tx: Tx,
  edit other_tx: Tx,
  friend_id: Text,
) -> ProofOnly<Bool> fails nothing {
  proved require identical(one_tx, other_tx)
    and are_alike_to_member(one, other, one_tx.user_id, one_tx.now)
  claim result

  first = outcome(() => matchmakers.choose(edit one, edit one_tx, friend_id))
  second = outcome(() => matchmakers.choose(edit other, edit other_tx, friend_id))
  proof_only(
    identical(first, second) and are_alike_to_member(one, other, one_tx.user_id, one_tx.now)
  )
}

pub fn editing_hides_secrets(
  edit one: State,
  edit other: State,
  edit one_tx: Tx,
  edit other_tx: Tx,
  change: calls.Edit<Details>,
) -> ProofOnly<Bool> fails nothing {
  proved require identical(one_tx, other_tx)
    and are_alike_to_member(one, other, one_tx.user_id, one_tx.now)
  claim result

  first = outcome(() => my_profile.update(edit one, edit one_tx, change))
  second = outcome(() => my_profile.update(edit other, edit other_tx, change))
  proof_only(
    identical(first, second) and are_alike_to_member(one, other, one_tx.user_id, one_tx.now)
  )
}

// ## Answers

// The two also have the same introductions of mine, but who made them may differ, and so may the
// other's answer until I've said yes, and their contact details until we both have.
spec fn are_alike_to_single(one: State, other: State, me: Str, now: Moment) -> Bool {
  are_alike_to_member(one, other, me, now) and every couple: Couple {
    identical(known_part(one, couple, me), known_part(other, couple, me))
  }
}

spec data Known {
  made_at: Moment,
  is_ended: Bool,
  reasons: (Text, Text),
  my_answer: Answer?,
  their_answer: Answer?,
  contact: Text?,
}

spec fn known_part(db: State, couple: Couple, me: Str) -> Known? {
  if couple.0 != me and couple.1 != me { return none }
  made = try db.introductions.row(couple)
  (mine, theirs) = if couple.0 == me {
    (made.first, made.second)
  } else {
    (made.second, made.first)
  }

  them = if couple.0 == me { couple.1 } else { couple.0 }
  Known {
    made_at: made.made_at,
    is_ended: made.is_ended,
    reasons: (mine.reason, theirs.reason),
    my_answer: mine.answer,
    their_answer: if mine.answer == :yes { theirs.answer } else { none },
    contact: if mine.answer == :yes and theirs.answer == :yes {
      db.profiles.row(them)?.details.contact
    } else {
      none
    },
  }
}

pub fn my_introductions_hide_secrets(
  one: State,
  other: State,
  user: User,
  now: Now,
) -> ProofOnly<Bool> fails nothing {
  proved require are_alike_to_single(one, other, user.id, now)
  claim result

  // The two walks find the same couples in the same order.
  member = Member { id: user.id }
  (ones, others) = (one.introductions_of(user.id), other.introductions_of(user.id))
  prove every row in ones { known_part(other, row.0, user.id) is not none }
  prove every row in others { known_part(one, row.0, user.id) is not none }
  proof same_members_sorted(ones.map(row => row.0), others.map(row => row.0), (a, b) => a < b)
  prove ones.size == others.size
  prove every i in 0..ones.size { ones[i].0 == others[i].0 }
  prove every i in 0..ones.size {
    identical(known_part(one, ones[i].0, user.id), known_part(other, ones[i].0, user.id))
  }

  // Each offer is made from just the known part and a card.
  proof cards_agree(one, other, user.id, now)
  (one_offers, other_offers) = (one.offers(member, now), other.offers(member, now))
  prove every i in 0..ones.size { identical(one_offers[i], other_offers[i]) }
  prove identical(one_offers, other_offers)
  first = outcome(() => introductions.mine(user, one, now))
  second = outcome(() => introductions.mine(user, other, now))
  proof_only(identical(first, second))
}

pub fn photos_hide_secrets(
  one: State,
  other: State,
  user: User,
  now: Now,
  id: Text,
) -> ProofOnly<Bool> fails nothing {
  proved require one.is_valid()
    and other.is_valid()
    and are_alike_to_single(one, other, user.id, now)
  claim result

  first = outcome(() => photos.file_for(one, user, id))
  second = outcome(() => photos.file_for(other, user, id))
  proof_only(identical(first, second))
}

// No refusal tells me their answer, and nor does anything that I'm shown after saying no.
pub fn answering_hides_secrets(
  edit one: State,
  edit other: State,
  edit one_tx: Tx,
  edit other_tx: Tx,
  other_id: Text,
  given: Answer,
) -> ProofOnly<Bool> fails nothing {
  proved require identical(one_tx, other_tx)
    and are_alike_to_single(one, other, one_tx.user_id, one_tx.now)
  claim result

  couple = couple_of(one_tx.user_id, other_id)
  prove identical(
    known_part(one, couple, one_tx.user_id),
    known_part(other, couple, one_tx.user_id),
  )
  first = outcome(() => introductions.answer(edit one, edit one_tx, other_id, given))
  second = outcome(() => introductions.answer(edit other, edit other_tx, other_id, given))
  proof_only(
    identical(first, second)
      and (given == :yes or are_alike_to_single(one, other, one_tx.user_id, one_tx.now))
  )
}

// Nor does whether I'm reminded.
pub fn reminding_hides_answers(
  edit one: State,
  edit other: State,
  edit tx: Tx,
  me: Text,
  them: Text,
) -> ProofOnly<Bool> fails nothing {
  proved require are_alike_to_single(one, other, me, tx.now)
    and one.reminded.has((me, them)) == other.reminded.has((me, them))
  claim result

  couple = couple_of(me, them)
  prove identical(known_part(one, couple, me), known_part(other, couple, me))
  are_needed_alike = one.needs_reminder(me, them) == other.needs_reminder(me, them)
  first = one.mark_reminded(tx, me, them)
  second = other.mark_reminded(tx, me, them)
  proof_only(are_needed_alike and first == second)
}

// ## Endings

// The viewer may be either single, or anyone else. They can tell the two apart no better afterward.
pub fn ending_hides_answers(
  edit one: State,
  edit other: State,
  edit tx: Tx,
  other_id: Text,
  viewer: Text,
) -> ProofOnly<Bool> fails nothing {
  proved require are_alike_to_single(one, other, viewer, tx.now)
  claim result

  couple = couple_of(tx.user_id, other_id)
  prove identical(known_part(one, couple, viewer), known_part(other, couple, viewer))
  first = outcome(() => introductions.end(edit one, edit tx, other_id))
  second = outcome(() => introductions.end(edit other, edit tx, other_id))
  proof_only(
    (viewer != tx.user_id or identical(first, second))
      and are_alike_to_single(one, other, viewer, tx.now)
  )
}

// Nobody but the two can tell the State from what it was `before`.
pub fn ending_shows_others_nothing(
  edit db: State,
  before: State,
  edit tx: Tx,
  other_id: Text,
  viewer: Text,
  host: Staff,
) -> ProofOnly<Bool> fails nothing {
  proved require identical(db, before) and viewer != tx.user_id and viewer != other_id
  claim result

  _ = outcome(() => introductions.end(edit db, edit tx, other_id))
  proof_only(
    are_alike_to_single(db, before, viewer, tx.now)
      and are_alike_to_host(db, before)
      and introductions.count(host, db) == introductions.count(host, before)
  )
}

// ## Ruling out

pub fn my_exclusions_hide_secrets(one: State, other: State, user: User, now: Now) -> ProofOnly<Bool>
    fails nothing {
  proved require are_alike_to_member(one, other, user.id, now)
  claim result

  member = Member { id: user.id }
  (ones, others) = (one.own_exclusions(member), other.own_exclusions(member))
  proof same_members_sorted(ones, others, (a, b) => a < b)
  prove identical(ones, others)
  everyone = one.other_members(member)
  prove identical(everyone, other.other_members(member))
  proof filter_same(
    everyone,
    it => not one.has_ruled_out(member, it.id),
    it => not other.has_ruled_out(member, it.id),
  )
  prove every id: Text {
    one.is_fellow_member(member, id) == other.is_fellow_member(member, id)
  }

  first = outcome(() => ruling_out.list(user, one))
  second = outcome(() => ruling_out.list(user, other))
  proof_only(identical(first, second))
}

// Whoever rules someone out can tell the two apart no better afterward.
pub fn ruling_out_hides_secrets(
  edit one: State,
  edit other: State,
  edit tx: Tx,
  other_id: Text,
) -> ProofOnly<Bool> fails nothing {
  proved require are_alike_to_single(one, other, tx.user_id, tx.now)
  claim result

  couple = couple_of(tx.user_id, other_id)
  prove identical(known_part(one, couple, tx.user_id), known_part(other, couple, tx.user_id))
  first = outcome(() => ruling_out.add(edit one, edit tx, other_id))
  second = outcome(() => ruling_out.add(edit other, edit tx, other_id))
  proof_only(identical(first, second) and are_alike_to_single(one, other, tx.user_id, tx.now))
}

// Whoever is ruled out in `one` can't tell it from the `other`, where they're dismissed, their
// introduction is ended, and the caller's profile is put on a break.
pub fn ruling_out_looks_like_a_break(
  edit one: State,
  edit other: State,
  edit tx: Tx,
  viewer: Text,
) -> ProofOnly<Bool> fails nothing {
  proved require identical(one, other) and one.is_valid() and one.may_rule_out(tx.user_id, viewer)
  claim result

  _ = outcome(() => ruling_out.add(edit one, edit tx, viewer))
  _ = outcome(() => matchmakers.dismiss(edit other, edit tx, viewer))
  _ = outcome(() => introductions.end(edit other, edit tx, viewer))
  _ = other.profiles.update(tx.user_id, profile => { profile.is_on_break = true })
  proof_only(are_alike_to_single(one, other, viewer, tx.now))
}

// Nobody but the two can tell the State from what it was `before`.
pub fn ruling_out_shows_others_nothing(
  edit db: State,
  before: State,
  edit tx: Tx,
  other_id: Text,
  viewer: Text,
  host: Staff,
) -> ProofOnly<Bool> fails nothing {
  proved require identical(db, before) and viewer != tx.user_id and viewer != other_id
  claim result

  _ = outcome(() => ruling_out.add(edit db, edit tx, other_id))
  proof_only(
    are_alike_to_single(db, before, viewer, tx.now)
      and are_alike_to_host(db, before)
      and introductions.count(host, db) == introductions.count(host, before)
  )
}

// Whoever lifts an entry can tell the two apart no better afterward, but for any introductions.
pub fn lifting_hides_secrets(
  edit one: State,
  edit other: State,
  edit one_tx: Tx,
  edit other_tx: Tx,
  other_id: Text,
) -> ProofOnly<Bool> fails nothing {
  proved require identical(one_tx, other_tx)
    and are_alike_to_member(one, other, one_tx.user_id, one_tx.now)
  claim result

  first = outcome(() => ruling_out.lift(edit one, edit one_tx, other_id))
  second = outcome(() => ruling_out.lift(edit other, edit other_tx, other_id))
  proof_only(
    identical(first, second) and are_alike_to_member(one, other, one_tx.user_id, one_tx.now)
  )
}

// Anyone else can only tell by an introduction that's new.
pub fn lifting_shows_others_only_introductions(
  edit db: State,
  before: State,
  edit tx: Tx,
  other_id: Text,
  viewer: Text,
) -> ProofOnly<Bool> fails nothing {
  proved require identical(db, before)
    and viewer != tx.user_id
    and viewer != db.entry_for(tx.user_id, other_id).1
  claim result

  _ = outcome(() => ruling_out.lift(edit db, edit tx, other_id))
  proof_only(
    are_alike_to_member(db, before, viewer, tx.now)
      and are_alike_to_host(db, before)
      and db.keeps_introductions_of(before)
  )
}
