// How an entry in a list of people ruled out follows an address. An entry names an account, but
// withdrawing an invitation deletes its account, so the next member at that address has a new id.
//
// 1. `record_address` notes the address, as the invitation is withdrawn.
// 2. `take_over_entries` moves the entries, once someone there is a member.
// 3. `entry_for` finds a moved entry for an owner who still has the earlier id.
//
// The State has no other record of an address, so the link is saved in both directions.
// `State.listed_as` goes from an address to the account that lists know it by, for step 2.
// `Person.shared_address` goes from each account that entries have passed from or to, back to the
// address. Step 3 and the rule `follows_its_address` need that, since they start from an id.
part of state

// Accounts take two addresses for the same one if they differ only in capitals.
fn address_key(email: Str) -> Text { unicode.fold_simple(email) }

// An address that's already recorded keeps its account, which is the one that has the entries. A
// member who was invited there since has taken them over, and so is that account. A host hasn't,
// and recording them would leave the entries behind.
fn State.record_address(edit self, id: Str, email: Str) {
  address = address_key(email)
  if not @listed_as.has(address) { @listed_as.insert(address, id) }
}

// Has a new member take the place, on every list, of whoever was uninvited at their address. This
// waits until they're a member, since a list mustn't give the name of someone who is only waiting.
fn State.take_over_entries(edit self, id: Str, email: Str) {
  address = address_key(email)
  earlier_id = @listed_as.get(address) else return
  if not @is_member(id) or @is_member(earlier_id) { return }

  @listed_as.put(address, id)
  @note_shared_address(earlier_id, address)
  @note_shared_address(id, address)
  pass_entries(edit @exclusions, earlier_id, id)

  // Nobody may have a matchmaker or an open introduction that they've ruled out. An account that
  // takes over entries has never been a member before, so it's neither. The tables don't record
  // that, so the proof of that invariant rests on this check.
  if not @has_no_ties_to_lists(id) { panic("a new member has no ties") }
}

fn State.has_no_ties_to_lists(self, id: Str) -> Bool {
  claim if result {
    every owner: Text { @has_no_ties_if_ruled_out(owner, id) }
  }

  keys = @exclusions.all_with_key(it => it.other, id).keys()
  keys.all(key => @has_no_ties_if_ruled_out(key.0, id))
}

fn State.note_shared_address(edit self, id: Str, address: Str) {
  person = @people.get(id) else panic("a person's row is never deleted")
  @people.put(id, Person { ..person, shared_address: address })
}

fn pass_entries(edit entries: Exclusions, from: Str, to: Str) {
  require from != to
  claim every key: ExclusionKey {
    entries.row(key)
      == if (old entries).has((key.0, from)) {
        passed_row(old entries, key, from, to)
      } else {
        (old entries).row(key)
      }
  }

  spec before = entries
  rows = entries.all_with_key(it => it.other, from).to_map()
  prove every key: ExclusionKey {
    rows.get(key) == if key.1 == from { before.row(key) } else { none }
  }

  for key, entry in rows {
    invariant every it: ExclusionKey {
      entries.row(it)
        == if rows.has((it.0, from)) and not _rest.has((it.0, from)) {
          passed_row(before, it, from, to)
        } else {
          before.row(it)
        }
    }

    entries.remove(key)
    entries.put((key.0, to), entry)
  }
}

// The row under this key once its owner's entry has passed on.
spec fn passed_row(before: Exclusions, key: ExclusionKey, from: Str, to: Str) -> Exclusion? {
  if key.1 == from {
    none
  } else {
    before.row(if key.1 == to { (key.0, from) } else { key })
  }
}

// An entry may have passed to a new account since its owner was shown it.
fn State.entry_for(self, owner: Str, id: Str) -> ExclusionKey {
  if not @exclusions.has((owner, id))
      and @people.get(id)?.shared_address is some(address)
      and @listed_as.get(address) is some(later_id) {
    return (owner, later_id)
  }

  (owner, id)
}
