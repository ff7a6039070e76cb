// Who may see what. Queries get all of their rows from these functions, and don't test the caller
// themselves.
part of state

// A caller who takes part in the circle. Only this module can make one, so a query can't skip the
// check, or ask as someone else.
pub check Member { pub readonly id: Text }

pub fn State.member(self, user: User) -> Member {
  @check_member(user.id)
  Member { id: user.id }
}

fn State.check_member(self, id: Str) {
  claim succeeds == @is_member(id)

  match @people.get(id)?.standing {
    some(:member) => {}
    some(:host) => fail calls.forbidden("A host's account takes no part in the matchmaking.")
    else => fail calls.forbidden("The host hasn't let you in yet.")
  }
}

fn State.is_member(self, id: Str) -> Bool { @people.get(id)?.standing == :member }

// ## People

// This is all that someone may see while they wait to be let in.
pub fn State.own_account(self, user: User) -> Person {
  @people.get(user.id) else fail calls.not_found()
}

// This is all that a host may see of anyone.
pub fn State.person_for_host(self, _host: Staff, id: Str) -> Person? { @people.get(id) }

// They're in the order of their names.
pub fn State.other_members(self, member: Member) -> List<Named> {
  everyone =
    @people.all_by(it => it.member_name).map(row => Named { id: row.key(), name: row.value().name })
  everyone.filter(it => it.id != member.id)
}

// ## Profiles

pub fn State.own_profile(self, member: Member) -> Profile? { @profiles.get(member.id) }

pub fn State.profile_to_change(self, tx: Tx) -> Profile {
  @check_member(tx.user_id)
  @profiles.get(tx.user_id) else fail calls.invalid("You need to write a profile first.")
}

// ## Matchmakers

pub fn State.has_chosen(self, member: Member, friend_id: Str) -> Bool {
  @choices.has((member.id, friend_id))
}
