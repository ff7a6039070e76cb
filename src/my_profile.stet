// A member's own profile. Having one is what makes them a single.
import calls { Edit }
import server/backend { Now, Tx, User }
import ./profile { Card, Details }
import ./state { State }

pub data OwnProfile { details: Details, card: Card, is_on_break: Bool }

export query get(user: User, db: State, now: Now) -> OwnProfile? {
  profile = try db.own_profile(db.member(user))
  card = profile.card(user.id, db.own_account(user).name, now)
  OwnProfile { details: profile.details, card, is_on_break: profile.is_on_break }
}

export mutation create(edit db: State, edit tx: Tx, details: Details) {
  db.add_profile(tx, details)
}

// An Edit can't overwrite one that was made on another device.
export mutation update(edit db: State, edit tx: Tx, change: Edit<Details>) -> Details {
  details = change.over(db.profile_to_change(tx).details)
  db.set_details(edit tx, details)
  details
}

export mutation set_break(edit db: State, edit tx: Tx, is_on_break: Bool) {
  db.set_break(edit tx, is_on_break)
}

export mutation delete(edit db: State, edit tx: Tx) { db.remove_profile(tx) }
