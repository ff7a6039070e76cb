// A matchmaker's friends, and the profiles that they can browse for each.
import server/backend { Now, Tx, User }
import ./profile { Card }
import ./state { State }
import ./suggestion { couple_of }

// `card` is none unless `appears_to` allows it, so a break or a ruling out hides it. A ruling out
// is also a dismissal, though, so that friend isn't listed at all.
pub data SingleFriend { key id: Text, name: Text, card: Card? }

pub data Candidate { card: Card, is_suggested_by_me: Bool, fits_both: Bool, clashes: Bool }
pub data Board { friend: Card, candidates: List<Candidate> }

export query friends(user: User, db: State, now: Now) -> List<SingleFriend> {
  claim if succeeds {
    every friend in result {
      if friend.card is some(card) { db.may_browse_for(user.id, card.id) }
    }
  }

  member = db.member(user)
  db.singles_who_chose(member)
    .map(it => SingleFriend { id: it.id, name: it.name, card: db.friends_card(member, it.id, now) })
}

export query board(user: User, db: State, now: Now, friend_id: Text) -> Board {
  claim succeeds == db.may_browse_for(user.id, friend_id)
  claim if succeeds {
    result.friend.id == friend_id
      and every it in result.candidates { db.may_be_shown(user.id, it.card.id) }
  }

  member = db.member(user)
  cards = db.cards_to_browse(member, friend_id, now)
  friend = db.friends_card(member, friend_id, now) else panic("browsing has checked the friend")
  candidates = cards.map(card => Candidate {
    card,
    is_suggested_by_me: db.own_suggestion(member, couple_of(friend_id, card.id)) is not none,
    fits_both: friend.seeks(card) and card.seeks(friend),
    clashes: friend.clashes_with(card),
  })

  Board { friend, candidates }
}

export mutation step_down(edit db: State, edit tx: Tx, friend_id: Text) {
  db.step_down(tx, friend_id)
}
