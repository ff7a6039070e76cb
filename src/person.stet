// What's saved about everyone who has an account.
import unicode
import server/store

// A form shows the message that follows each `where`.
pub type Name = Text
  where not it.is_blank() and it.char_count() <= 60, "Enter a name of up to 60 characters."

// Only a member takes part in the matchmaking.
pub type Standing = waiting | member | removed | host

pub data Person { name: Name, standing: Standing }

// All that any member may know of another.
pub data Named { key id: Text, name: Text }

pub data PersonIndexes { member_name: store.Index<Text> }

pub PersonIndexes is store.Indexes<Text, Person> {
  // Singles choose their matchmakers by name, so no two members may share one.
  fn add_keys(edit self, _id: Text, person: Person) {
    if person.standing is :member { @member_name.add_unique(unicode.name_key(person.name)) }
  }
}
