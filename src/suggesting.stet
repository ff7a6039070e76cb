// A matchmaker's own suggestions. No reply or refusal here depends on anyone else's, or on whether
// a couple has been introduced.
import calls { Edit, Seen }
import server/backend { Now, Tx, User }
import ./person { Named }
import ./state { Member, State }
import ./suggestion { Couple, Reason, Suggestion, couple_of }

pub data OwnSuggestion {
  friend: Named,
  other: Named,
  reason: Reason,
  made_at: Moment,
  is_on_hold: Bool,
  clashes: Bool,           // with a firm wish on either card
  chosen_late_by: Named?,  // a friend for whom it doesn't count
}

// The newest comes first.
export query mine(user: User, db: State, now: Now) -> List<OwnSuggestion> {
  claim succeeds == db.has_member(user.id)
  claim if succeeds {
    every it in result {
      db.has_suggested(user.id, it.friend.id, it.other.id, it.reason)
    }
  }

  member = db.member(user)
  described =
    db.own_suggestions(member).map(((couple, saved)) => describe(db, member, couple, saved, now))
  described.sorted_by(it => it.made_at).reversed()
}

fn describe(
  db: State,
  member: Member,
  couple: Couple,
  saved: Suggestion,
  now: Moment,
) -> OwnSuggestion {
  (friend, other) = if db.was_chosen_by(member, couple.0) {
    (couple.0, couple.1)
  } else {
    (couple.1, couple.0)
  }

  chosen_late_by: Named? = if not saved.is_for_first and db.was_chosen_by(member, couple.0) {
    db.named(member, couple.0)
  } else if not saved.is_for_second and db.was_chosen_by(member, couple.1) {
    db.named(member, couple.1)
  } else {
    none
  }

  OwnSuggestion {
    friend: db.named(member, friend),
    other: db.named(member, other),
    reason: saved.reason,
    made_at: saved.made_at,
    is_on_hold: not db.could_suggest(member, couple),
    clashes: db.warns_of_clash(member, couple, now),
    chosen_late_by,
  }
}

export mutation suggest(
  edit db: State,
  edit tx: Tx,
  friend_id: Text,
  other_id: Text,
  reason: Reason,
) {
  db.add_suggestion(edit tx, friend_id, other_id, reason)
}

export mutation reword(
  edit db: State,
  edit tx: Tx,
  friend_id: Text,
  other_id: Text,
  change: Edit<Reason>,
) -> Reason {
  couple = couple_of(friend_id, other_id)
  reason = change.over(db.suggestion_to_change(tx, couple).reason)
  db.set_reason(tx, couple, reason)
  reason
}

export mutation withdraw(
  edit db: State,
  edit tx: Tx,
  friend_id: Text,
  other_id: Text,
  seen: Seen<Reason>,
) {
  couple = couple_of(friend_id, other_id)
  seen.check_unchanged(db.suggestion_to_change(tx, couple).reason)
  db.remove_suggestion(tx, couple)
}
