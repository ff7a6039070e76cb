// A single's introductions and answers, and the host's count.
import server/backend { Now, Staff, Tx, User }
import ./introduction { Answer, Offer }
import ./state { State }

// The newest comes first.
export query mine(user: User, db: State, now: Now) -> List<Offer> {
  claim succeeds == db.has_member(user.id)
  claim if succeeds {
    every offer in result { db.is_offer_for(user.id, offer) }
  }

  claim if succeeds { db.has_every_offer_for(user.id, result) }
  claim if succeeds and db.is_valid() { result.all_distinct(offer => offer.other.id) }
  claim if succeeds and db.is_valid() {
    every offer in result {
      if db.is_on_list_of(offer.other.id, user.id) { offer.card is none and offer.contact is none }
    }
  }

  db.offers(db.member(user), now).sorted_by(it => it.made_at).reversed()
}

export mutation answer(edit db: State, edit tx: Tx, other_id: Text, given: Answer) {
  db.answer(edit tx, other_id, given)
}

export mutation end(edit db: State, edit tx: Tx, other_id: Text) {
  db.end_introduction(tx, other_id)
}

// This is all that a host learns of the matchmaking.
export query count(host: Staff, db: State) -> Int { db.introduction_count(host) }
