// Proofs that a host learns only the count, and that someone who is waiting or was removed learns
// nothing. They work as those in secrets.stet do.
part of state

// Every profile, choice, list, suggestion and introduction may differ.
spec fn are_alike_to_host(one: State, other: State) -> Bool {
  identical(one.people, other.people) and identical(one.listed_as, other.listed_as)
}

pub fn host_sees_only_the_count(
  one: State,
  other: State,
  host: Staff,
  listed: members.Member,
) -> ProofOnly<Bool> fails nothing {
  proved require are_alike_to_host(one, other)
  claim result

  first = people.describe(host, one, listed)
  second = people.describe(host, other, listed)
  proof_only(
    identical(first, second)
      and introductions.count(host, one) == one.introductions.contents().size()
  )
}

// `people.let_in` reaches the tables by this call alone.
pub fn letting_in_hides_secrets(
  edit one: State,
  edit other: State,
  edit one_tx: Tx,
  edit other_tx: Tx,
  host: Staff,
  id: Text,
  email: Text,
) -> ProofOnly<Bool> fails nothing {
  proved require identical(one_tx, other_tx) and are_alike_to_host(one, other)
  claim result

  first = outcome(() => one.let_in(host, edit one_tx, id, email))
  second = outcome(() => other.let_in(host, edit other_tx, id, email))
  prove identical(first, second)
  prove identical(one.listed_as, other.listed_as)
  prove identical(one.people, other.people)
  proof_only(identical(first, second) and are_alike_to_host(one, other))
}

// `people.remove` reaches the tables by these two calls, and by uninviting a host's invitees.
pub fn removing_hides_secrets(
  edit one: State,
  edit other: State,
  host: Staff,
  id: Text,
) -> ProofOnly<Bool> fails nothing {
  proved require are_alike_to_host(one, other)
  claim result

  are_read_alike = one.person_for_host(host, id) == other.person_for_host(host, id)
  first = outcome(() => one.set_removed(host, id))
  second = outcome(() => other.set_removed(host, id))
  proof_only(are_read_alike and identical(first, second) and are_alike_to_host(one, other))
}

// `people.uninvite` reaches the tables by this call alone.
pub fn uninviting_hides_secrets(
  edit one: State,
  edit other: State,
  host: Staff,
  id: Text,
  email: Text,
) -> ProofOnly<Bool> fails nothing {
  proved require are_alike_to_host(one, other)
  claim result

  first = outcome(() => one.uninvite(host, id, email))
  second = outcome(() => other.uninvite(host, id, email))
  proof_only(identical(first, second) and are_alike_to_host(one, other))
}

pub fn inviting_hides_secrets(
  edit one: State,
  edit other: State,
  host: Staff,
  id: Text,
  email: Text,
  name: Name,
  role: Role,
) -> ProofOnly<Bool> fails nothing {
  proved require are_alike_to_host(one, other)
  claim result

  first = outcome(() => one.add_invitee(host, id, email, name, role))
  second = outcome(() => other.add_invitee(host, id, email, name, role))
  prove identical(first, second)
  prove identical(one.listed_as, other.listed_as)
  prove identical(one.people, other.people)
  proof_only(identical(first, second) and are_alike_to_host(one, other))
}

// ## A member's calls
// Anyone who is signed in can make these. Each refuses whoever isn't a member, in the words that
// they'd get from any `other` State that has the same people.

type Refusal = of_call(calls.CallError) | of_server(error.Error)

fn refusal_of<T>(call: fn() -> T fails calls.CallError | error.Error) -> Refusal? {
  _ = call() catch failure {
    return match failure {
      calls.CallError(it) => Refusal.of_call(it)
      error.Error(it) => Refusal.of_server(it)
    }
  }

  none
}

pub fn queries_refuse_outsiders(
  db: State,
  other: State,
  user: User,
  now: Now,
  id: Text,
) -> ProofOnly<Bool> fails nothing {
  proved require are_alike_to_host(db, other) and not db.has_member(user.id)
  claim result

  refusal = refusal_of(() => other.check_member(user.id))
  refusals = [
    refusal_of(() => my_profile.get(user, db, now)),
    refusal_of(() => matchmakers.list(user, db)),
    refusal_of(() => ruling_out.list(user, db)),
    refusal_of(() => browsing.friends(user, db, now)),
    refusal_of(() => browsing.board(user, db, now, id)),
    refusal_of(() => suggesting.mine(user, db, now)),
    refusal_of(() => introductions.mine(user, db, now)),
    refusal_of(() => photos.file_for(db, user, id)),
  ]

  proof_only(refusal is not none and every it in refusals { identical(it, refusal) })
}

// These are the writes that name someone else.
pub fn writes_refuse_outsiders(
  edit db: State,
  other: State,
  edit tx: Tx,
  id: Text,
  other_id: Text,
  reason: Reason,
  change: calls.Edit<Reason>,
  seen: calls.Seen<Reason>,
  given: Answer,
) -> ProofOnly<Bool> fails nothing {
  proved require are_alike_to_host(db, other) and not db.has_member(tx.user_id)
  claim result

  refusal = refusal_of(() => other.check_member(tx.user_id))
  refusals = [
    refusal_of(() => matchmakers.choose(edit db, edit tx, id)),
    refusal_of(() => matchmakers.dismiss(edit db, edit tx, id)),
    refusal_of(() => browsing.step_down(edit db, edit tx, id)),
    refusal_of(() => suggesting.suggest(edit db, edit tx, id, other_id, reason)),
    refusal_of(() => suggesting.reword(edit db, edit tx, id, other_id, change)),
    refusal_of(() => suggesting.withdraw(edit db, edit tx, id, other_id, seen)),
    refusal_of(() => introductions.answer(edit db, edit tx, id, given)),
    refusal_of(() => introductions.end(edit db, edit tx, id)),
  ]

  proof_only(refusal is not none and every it in refusals { identical(it, refusal) })
}

// These two name someone else too. With them in it, the proof above takes too long.
pub fn ruling_out_refuses_outsiders(
  edit db: State,
  other: State,
  edit tx: Tx,
  id: Text,
) -> ProofOnly<Bool> fails nothing {
  proved require are_alike_to_host(db, other) and not db.has_member(tx.user_id)
  claim result

  refusal = refusal_of(() => other.check_member(tx.user_id))
  refusals = [
    refusal_of(() => ruling_out.add(edit db, edit tx, id)),
    refusal_of(() => ruling_out.lift(edit db, edit tx, id)),
  ]

  proof_only(refusal is not none and every it in refusals { identical(it, refusal) })
}
