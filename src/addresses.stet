// How an entry in a list of people ruled out follows an address. Withdrawing an invitation deletes
// its account, so the next member at that address has a new id.
part of state

// Has a new member take the place, on every list, of whoever was uninvited at their address. This
// waits until they're a member, since a list mustn't give the name of someone who is only waiting.
fn State.take_over_entries(edit self, id: Str, email: Str) {
  address = address_key(email)
  earlier_id = @listed_as.get(address) else return
  if not @is_member(id) or @is_member(earlier_id) { return }

  @listed_as.put(address, id)
  @note_shared_address(earlier_id, address)
  @note_shared_address(id, address)
  pass_entries(edit @exclusions, earlier_id, id)
  if not @has_no_ties_to_lists(id) { panic("a new member has no ties") }
}

fn State.has_no_ties_to_lists(self, id: Str) -> Bool {
  claim if result {
    every owner: Text { @has_no_ties_if_ruled_out(owner, id) }
  }

  keys = @exclusions.all_with_key(it => it.other, id).keys()
  keys.all(key => @has_no_ties_if_ruled_out(key.0, id))
}

fn State.note_shared_address(edit self, id: Str, address: Str) {
  person = @people.get(id) else panic("a person's row is never deleted")
  @people.put(id, Person { ..person, shared_address: address })
}

fn pass_entries(edit entries: Exclusions, from: Str, to: Str) {
  require from != to
  claim every key: ExclusionKey {
    entries.row(key)
      == if (old entries).has((key.0, from)) {
        passed_row(old entries, key, from, to)
      } else {
        (old entries).row(key)
      }
  }

  spec before = entries
  rows = entries.all_with_key(it => it.other, from).to_map()
  prove every key: ExclusionKey {
    rows.get(key) == if key.1 == from { before.row(key) } else { none }
  }

  for key, entry in rows {
    invariant every it: ExclusionKey {
      entries.row(it)
        == if rows.has((it.0, from)) and not _rest.has((it.0, from)) {
          passed_row(before, it, from, to)
        } else {
          before.row(it)
        }
    }

    entries.remove(key)
    entries.put((key.0, to), entry)
  }
}

// The row under this key once its owner's entry has passed on.
spec fn passed_row(before: Exclusions, key: ExclusionKey, from: Str, to: Str) -> Exclusion? {
  if key.1 == from {
    none
  } else {
    before.row(if key.1 == to { (key.0, from) } else { key })
  }
}

// An entry may have passed to a new account since its owner was shown it.
fn State.entry_for(self, owner: Str, id: Str) -> ExclusionKey {
  if not @exclusions.has((owner, id))
      and @people.get(id)?.shared_address is some(address)
      and @listed_as.get(address) is some(later_id) {
    return (owner, later_id)
  }

  (owner, id)
}
