// How rows are changed. A function that takes a Tx acts for its user, and refuses in words that
// they'd understand.
part of state

// ## People

pub fn State.add_person(edit self, id: Str, take person: Person) { @people.insert(id, person) }

pub fn State.rename(edit self, tx: Tx, name: Name) {
  person = @people.get(tx.user_id) else fail calls.not_found()
  @put_person(tx.user_id, Person { ..person, name })
}

// A host's standing never changes. Removing one only disables their account.
pub fn State.set_standing(edit self, _host: Staff, id: Str, standing: Standing) {
  person = @people.get(id) else fail calls.not_found("There's no such person.")
  if person.standing is not :host { @put_person(id, Person { ..person, standing }) }
}

// Someone who is waiting may have any name, or they could use this to find out who is a member.
fn State.put_person(edit self, id: Str, take person: Person) {
  namesake = @people.find(it => it.member_name, unicode.name_key(person.name))
  if person.standing is :member and namesake is some((other_id, _)) and other_id != id {
    fail calls.invalid(
      "Another member is already called {person.name}. One of the two needs a fuller name, so that friends can tell them apart."
    )
  }

  @people.put(id, person)
}
