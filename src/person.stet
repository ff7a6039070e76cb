// What's saved about everyone who has an account.
import unicode
import server/store
import ../share/names { Name, likeness }

// Only a member takes part in the matchmaking.
pub type Standing = waiting | member | removed | host

// `invited_by` is a host's id. It's none if they asked to join, or if their invitation was saved
// with no sender. `shared_address` is an address that another account has had too, which
// addresses.stet explains.
pub data Person {
  name: Name,
  standing: Standing,
  invited_by: Text? = none,
  shared_address: Text? = none,
}

pub fn Person.may_be_invitee_of(self, host_id: Str) -> Bool {
  @invited_by is none or @invited_by == host_id
}

// All that any member may know of another.
pub data Named { key id: Text, name: Text }

pub data PersonIndexes { member_name: store.Index<Text>, member_likeness: store.Index<Text> }

pub PersonIndexes is store.Indexes<Text, Person> {
  // Singles choose their matchmakers by name, so no two members may share one.
  fn add_keys(edit self, _id: Text, person: Person) {
    if person.standing is not :member { return }
    @member_name.add_unique(unicode.name_key(person.name))

    // If this were unique, two look-alikes that are already saved would stop the server starting.
    @member_likeness.add(likeness(person.name))
  }
}
