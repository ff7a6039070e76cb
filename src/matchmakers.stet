// The friends whom a single has chosen to act for them.
import server/backend { Tx, User }
import ./person { Named }
import ./state { State }

// `others` are the members who could be chosen too.
pub data Matchmakers { is_single: Bool, chosen: List<Named>, others: List<Named> }

export query list(user: User, db: State) -> Matchmakers {
  member = db.member(user)
  everyone = db.other_members(member)
  Matchmakers {
    is_single: db.own_profile(member) is not none,
    chosen: everyone.filter(it => db.has_chosen(member, it.id)),
    others: everyone.filter(
      it => not db.has_chosen(member, it.id) and not db.has_ruled_out(member, it.id)
    ),
  }
}

export mutation choose(edit db: State, edit tx: Tx, friend_id: Text) {
  db.add_choice(edit tx, friend_id)
}

export mutation dismiss(edit db: State, edit tx: Tx, friend_id: Text) { db.dismiss(tx, friend_id) }
