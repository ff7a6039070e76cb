// Proofs that replies give no secret away. Each makes one call in two States that differ only in
// what its caller may not know. Nothing calls them. access.tests tries the same on the whole
// server.
part of state

type Outcome<T, E> = replied(T) | refused(E)

// A refusal could give a secret away too.
fn outcome<T, E>(call: fn() -> T fails E) -> Outcome<T, E> {
  :replied(call() catch refusal { return :refused(refusal) })
}

// Until I've said yes, an introduction looks the same to me whatever the other has answered.
pub fn offer_hides_their_answer(
  db: State,
  member: Member,
  other_id: Text,
  made: Introduction,
  secret: Answer?,
  now: Moment,
) -> ProofOnly<Bool> fails nothing {
  claim result

  Introduction { first: mine, second: theirs, made_at } = made
  if mine.answer == :yes { return proof_only(true) }
  before = db.offer(member, other_id, mine, theirs, made_at, now)
  after = db.offer(member, other_id, mine, Side { ..theirs, answer: secret }, made_at, now)
  proof_only(identical(before, after))
}

// ## Suggestions

// Everyone else's suggestions may differ, and so may all the introductions.
spec fn are_alike_to_matchmaker(one: State, other: State, me: Str) -> Bool {
  identical(one.people, other.people)
    and identical(one.profiles, other.profiles)
    and identical(one.choices, other.choices)
    and every key: SuggestionKey {
      if key.2 == me {
        identical(one.suggestions.row(key), other.suggestions.row(key))
      }
    }
}

pub fn browsing_hides_others_suggestions(
  one: State,
  other: State,
  user: User,
  now: Now,
  friend_id: Text,
) -> ProofOnly<Bool> fails nothing {
  proved require are_alike_to_matchmaker(one, other, user.id)
  claim result

  first = (
    outcome(() => browsing.friends(user, one, now)),
    outcome(() => browsing.board(user, one, now, friend_id)),
  )
  second = (
    outcome(() => browsing.friends(user, other, now)),
    outcome(() => browsing.board(user, other, now, friend_id)),
  )
  proof_only(identical(first, second))
}

pub fn my_list_hides_others_suggestions(one: State, other: State, user: User) -> ProofOnly<Bool>
    fails nothing {
  proved require are_alike_to_matchmaker(one, other, user.id)
  claim result

  member = Member { id: user.id }
  (ones, others) = (one.own_suggestions(member), other.own_suggestions(member))
  proof same_members_sorted(ones, others, (a, b) => a.0 < b.0)
  first = outcome(() => suggesting.mine(user, one))
  second = outcome(() => suggesting.mine(user, other))
  proof_only(identical(first, second))
}

// Each write gets the same reply or refusal, and leaves the two still alike, so that no later call
// can tell them apart either.
pub fn suggesting_hides_others_suggestions(
  edit one: State,
  edit other: State,
  edit one_tx: Tx,
  edit other_tx: Tx,
  friend_id: Text,
  other_id: Text,
  reason: Reason,
) -> ProofOnly<Bool> fails nothing {
  proved require identical(one_tx, other_tx) and are_alike_to_matchmaker(one, other, one_tx.user_id)
  claim result

  first = outcome(() => suggesting.suggest(edit one, edit one_tx, friend_id, other_id, reason))
  second = outcome(() => suggesting.suggest(edit other, edit other_tx, friend_id, other_id, reason))
  proof_only(identical(first, second) and are_alike_to_matchmaker(one, other, one_tx.user_id))
}

pub fn rewording_hides_others_suggestions(
  edit one: State,
  edit other: State,
  edit tx: Tx,
  friend_id: Text,
  other_id: Text,
  change: calls.Edit<Reason>,
) -> ProofOnly<Bool> fails nothing {
  proved require are_alike_to_matchmaker(one, other, tx.user_id)
  claim result

  first = outcome(() => suggesting.reword(edit one, edit tx, friend_id, other_id, change))
  second = outcome(() => suggesting.reword(edit other, edit tx, friend_id, other_id, change))
  proof_only(identical(first, second) and are_alike_to_matchmaker(one, other, tx.user_id))
}

pub fn withdrawing_hides_others_suggestions(
  edit one: State,
  edit other: State,
  edit tx: Tx,
  friend_id: Text,
  other_id: Text,
  seen: calls.Seen<Reason>,
) -> ProofOnly<Bool> fails nothing {
  proved require are_alike_to_matchmaker(one, other, tx.user_id)
  claim result

  first = outcome(() => suggesting.withdraw(edit one, edit tx, friend_id, other_id, seen))
  second = outcome(() => suggesting.withdraw(edit other, edit tx, friend_id, other_id, seen))
  proof_only(identical(first, second) and are_alike_to_matchmaker(one, other, tx.user_id))
}
