// The rules that `State.rules` holds every change to. Each compares the State as it was `before` a
// change with the State `after` it.
part of state

// ## People

fn only_hosts_set_standings(before: State, after: State, tx: Tx) -> Bool {
  tx.role >= Role.host.rank() or after.people.all_changes(before.people, (id, was, now) => {
    is_joining = was is none and now?.standing == :waiting
    id == tx.user_id and (is_joining or was?.standing == now?.standing)
  })
}

fn hosts_stay_hosts(before: State, after: State) -> Bool {
  after.people.all_changes(before.people, (_, was, now) => {
    was?.standing != :host or now?.standing == :host
  })
}
