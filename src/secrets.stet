// Proofs that replies give no secret away. Each makes a reply, changes a secret, and makes the
// reply again. Nothing calls them. access.tests tries the same on the whole server.
part of state

type Outcome<T, E> = replied(T) | refused(E)

// A refusal could give a secret away too.
fn outcome<T, E>(call: fn() -> T fails E) -> Outcome<T, E> {
  :replied(call() catch refusal { return :refused(refusal) })
}

// What a matchmaker browses is the same whether or not someone else has suggested a couple.
pub fn browsing_hides_others_suggestions(
  edit db: State,
  user: User,
  now: Now,
  friend_id: Text,
  key: SuggestionKey,
  secret: Suggestion,
) -> ProofOnly<Bool> fails nothing {
  claim result

  if key.2 == user.id { return proof_only(true) }
  before = (
    outcome(() => browsing.friends(user, db, now)),
    outcome(() => browsing.board(user, db, now, friend_id)),
  )
  db.suggestions.put(key, secret)
  after = (
    outcome(() => browsing.friends(user, db, now)),
    outcome(() => browsing.board(user, db, now, friend_id)),
  )
  proof_only(identical(before, after))
}

// None of a matchmaker's screens depends on who has been introduced, or on how they answered.
pub fn matchmaking_hides_introductions(
  edit db: State,
  user: User,
  now: Now,
  friend_id: Text,
  couple: Couple,
  secret: Introduction,
) -> ProofOnly<Bool> fails nothing {
  claim result

  before = (
    outcome(() => browsing.friends(user, db, now)),
    outcome(() => browsing.board(user, db, now, friend_id)),
    outcome(() => suggesting.mine(user, db)),
  )
  db.introductions.put(couple, secret)
  after = (
    outcome(() => browsing.friends(user, db, now)),
    outcome(() => browsing.board(user, db, now, friend_id)),
    outcome(() => suggesting.mine(user, db)),
  )
  proof_only(identical(before, after))
}

// Until I've said yes, an introduction looks the same to me whatever the other has answered.
pub fn offer_hides_their_answer(
  db: State,
  member: Member,
  other_id: Text,
  made: Introduction,
  secret: Answer?,
  now: Moment,
) -> ProofOnly<Bool> fails nothing {
  claim result

  Introduction { first: mine, second: theirs, made_at } = made
  if mine.answer == :yes { return proof_only(true) }
  before = db.offer(member, other_id, mine, theirs, made_at, now)
  after = db.offer(member, other_id, mine, Side { ..theirs, answer: secret }, made_at, now)
  proof_only(identical(before, after))
}
