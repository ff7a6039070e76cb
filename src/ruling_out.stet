// The people whom a member won't meet. No reply or refusal here depends on who is single, or on
// anyone else's list.
import unicode
import server/backend { Tx, User }
import ./person { Named }
import ./state { State }

pub data Entry { key id: Text, name: Text, is_in_circle: Bool }

// `others` are the members who could be ruled out too.
pub data RuledOut { entries: List<Entry>, others: List<Named> }

export query list(user: User, db: State) -> RuledOut {
  claim succeeds == db.has_member(user.id)
  claim if succeeds {
    every id: Text {
      result.entries.any(it => it.id == id) == db.is_on_list_of(user.id, id)
    }
  }

  member = db.member(user)
  entries = db.own_exclusions(member).map(id => Entry {
    id,
    name: db.named(member, id).name,
    is_in_circle: db.is_fellow_member(member, id),
  })

  RuledOut {
    entries: entries.sorted_by(it => unicode.name_key(it.name)),
    others: db.other_members(member).filter(it => not db.has_ruled_out(member, it.id)),
  }
}

export mutation add(edit db: State, edit tx: Tx, other_id: Text) { db.rule_out(tx, other_id) }

export mutation lift(edit db: State, edit tx: Tx, other_id: Text) { db.lift(edit tx, other_id) }
