// Proofs that replies give no secret away. Each makes one call in two States that differ only in
// what its caller may not know. Nothing calls them. access.tests tries the same on the whole
// server.
part of state

type Outcome<T, E> = replied(T) | refused(E)

// A refusal could give a secret away too.
fn outcome<T, E>(call: fn() -> T fails E) -> Outcome<T, E> {
  :replied(call() catch refusal { return :refused(refusal) })
}

// ## Suggestions

// Everyone else's suggestions may differ, and so may all the introductions.
spec fn are_alike_to_matchmaker(one: State, other: State, me: Str) -> Bool {
  identical(one.people, other.people)
    and identical(one.profiles, other.profiles)
    and identical(one.choices, other.choices)
    and every key: SuggestionKey {
      if key.2 == me {
        identical(one.suggestions.row(key), other.suggestions.row(key))
      }
    }
}

pub fn browsing_hides_others_suggestions(
  one: State,
  other: State,
  user: User,
  now: Now,
  friend_id: Text,
) -> ProofOnly<Bool> fails nothing {
  proved require are_alike_to_matchmaker(one, other, user.id)
  claim result

  first = (
    outcome(() => browsing.friends(user, one, now)),
    outcome(() => browsing.board(user, one, now, friend_id)),
  )
  second = (
    outcome(() => browsing.friends(user, other, now)),
    outcome(() => browsing.board(user, other, now, friend_id)),
  )
  proof_only(identical(first, second))
}

pub fn my_list_hides_others_suggestions(one: State, other: State, user: User) -> ProofOnly<Bool>
    fails nothing {
  proved require are_alike_to_matchmaker(one, other, user.id)
  claim result

  member = Member { id: user.id }
  (ones, others) = (one.own_suggestions(member), other.own_suggestions(member))
  proof same_members_sorted(ones, others, (a, b) => a.0 < b.0)
  first = outcome(() => suggesting.mine(user, one))
  second = outcome(() => suggesting.mine(user, other))
  proof_only(identical(first, second))
}

// Each write gets the same reply or refusal, and leaves the two still alike, so that no later call
// can tell them apart either.
pub fn suggesting_hides_others_suggestions(
  edit one: State,
  edit other: State,
  edit one_tx: Tx,
  edit other_tx: Tx,
  friend_id: Text,
  other_id: Text,
  reason: Reason,
) -> ProofOnly<Bool> fails nothing {
  proved require identical(one_tx, other_tx) and are_alike_to_matchmaker(one, other, one_tx.user_id)
  claim result

  first = outcome(() => suggesting.suggest(edit one, edit one_tx, friend_id, other_id, reason))
  second = outcome(() => suggesting.suggest(edit other, edit other_tx, friend_id, other_id, reason))
  proof_only(identical(first, second) and are_alike_to_matchmaker(one, other, one_tx.user_id))
}

pub fn rewording_hides_others_suggestions(
  edit one: State,
  edit other: State,
  edit tx: Tx,
  friend_id: Text,
  other_id: Text,
  change: calls.Edit<Reason>,
) -> ProofOnly<Bool> fails nothing {
  proved require are_alike_to_matchmaker(one, other, tx.user_id)
  claim result

  first = outcome(() => suggesting.reword(edit one, edit tx, friend_id, other_id, change))
  second = outcome(() => suggesting.reword(edit other, edit tx, friend_id, other_id, change))
  proof_only(identical(first, second) and are_alike_to_matchmaker(one, other, tx.user_id))
}

pub fn withdrawing_hides_others_suggestions(
  edit one: State,
  edit other: State,
  edit tx: Tx,
  friend_id: Text,
  other_id: Text,
  seen: calls.Seen<Reason>,
) -> ProofOnly<Bool> fails nothing {
  proved require are_alike_to_matchmaker(one, other, tx.user_id)
  claim result

  first = outcome(() => suggesting.withdraw(edit one, edit tx, friend_id, other_id, seen))
  second = outcome(() => suggesting.withdraw(edit other, edit tx, friend_id, other_id, seen))
  proof_only(identical(first, second) and are_alike_to_matchmaker(one, other, tx.user_id))
}

// ## Answers

// The two have the same introductions of mine, but who made them may differ, and so may the other's
// answer until I've said yes.
spec fn are_alike_to_single(one: State, other: State, me: Str) -> Bool {
  are_alike_to_matchmaker(one, other, me) and every couple: Couple {
    identical(known_part(one, couple, me), known_part(other, couple, me))
  }
}

spec data Known {
  made_at: Moment,
  reasons: (Text, Text),
  my_answer: Answer?,
  their_answer: Answer?,
}

spec fn known_part(db: State, couple: Couple, me: Str) -> Known? {
  if couple.0 != me and couple.1 != me { return none }
  made = try db.introductions.row(couple)
  (mine, theirs) = if couple.0 == me {
    (made.first, made.second)
  } else {
    (made.second, made.first)
  }

  Known {
    made_at: made.made_at,
    reasons: (mine.reason, theirs.reason),
    my_answer: mine.answer,
    their_answer: if mine.answer == :yes { theirs.answer } else { none },
  }
}

pub fn my_introductions_hide_secrets(
  one: State,
  other: State,
  user: User,
  now: Now,
) -> ProofOnly<Bool> fails nothing {
  proved require are_alike_to_single(one, other, user.id)
  claim result

  member = Member { id: user.id }
  (ones, others) = (one.own_introductions(member), other.own_introductions(member))
  prove every row in ones { known_part(other, row.0, user.id) is not none }
  prove every row in others { known_part(one, row.0, user.id) is not none }
  proof same_members_sorted(ones.map(row => row.0), others.map(row => row.0), (a, b) => a < b)
  prove ones.size == others.size
  prove every i in 0..ones.size { ones[i].0 == others[i].0 }
  (one_offers, other_offers) = (one.offers(member, now), other.offers(member, now))
  prove every i in 0..ones.size { identical(one_offers[i], other_offers[i]) }
  prove identical(one_offers, other_offers)
  first = outcome(() => introductions.mine(user, one, now))
  second = outcome(() => introductions.mine(user, other, now))
  proof_only(identical(first, second))
}

pub fn photos_hide_secrets(one: State, other: State, user: User, id: Text) -> ProofOnly<Bool>
    fails nothing {
  proved require one.is_valid() and other.is_valid() and are_alike_to_single(one, other, user.id)
  claim result

  prove identical(
    known_part(one, (user.id, id), user.id),
    known_part(other, (user.id, id), user.id),
  )
  prove identical(
    known_part(one, (id, user.id), user.id),
    known_part(other, (id, user.id), user.id),
  )
  first = outcome(() => photos.file_for(one, user, id))
  second = outcome(() => photos.file_for(other, user, id))
  proof_only(identical(first, second))
}

pub fn answering_hides_secrets(
  edit one: State,
  edit other: State,
  edit one_tx: Tx,
  edit other_tx: Tx,
  other_id: Text,
  given: Answer,
) -> ProofOnly<Bool> fails nothing {
  proved require identical(one_tx, other_tx) and are_alike_to_single(one, other, one_tx.user_id)
  claim result

  couple = couple_of(one_tx.user_id, other_id)
  prove identical(
    known_part(one, couple, one_tx.user_id),
    known_part(other, couple, one_tx.user_id),
  )
  first = outcome(() => introductions.answer(edit one, edit one_tx, other_id, given))
  second = outcome(() => introductions.answer(edit other, edit other_tx, other_id, given))
  proof_only(
    identical(first, second) and (given == :yes or are_alike_to_single(one, other, one_tx.user_id))
  )
}
