// Changes are saved one at a time, so everyone waits for a slow one. These tests measure a change's
// work by the memory that it asks for, which is the same on every machine, and goes up with each
// row that it looks up.
import sim
import ./circle { date, details_of }

// Ann has chosen everyone, and each has suggested her to all the rest. Nobody is due, since nobody
// else has a matchmaker.
fn crowd_around_ann(size: Int) -> State {
  var db = State {}
  ids = List.filled_by(size, i => "m{i}")
  for id in ids + ["ann"] {
    db.people.put(id, Person { name: id, standing: :member })
    db.profiles.put(id, Profile { details: details_of(id) })
  }

  for id in ids {
    db.choices.put(("ann", id), Choice { made_at: Moment.epoch() })
    for other in ids.filter(it => it != id) {
      db.suggestions.put(("ann", other, id), Suggestion {
        reason: "Why not?",
        made_at: Moment.epoch(),
      })
    }
  }

  db
}

fn work_per_suggestion(
  take db: State,
  user_id: Str,
  change: fn(edit State, edit Tx) fails calls.CallError | error.Error,
) -> Int {
  var tx = saved_state.fake_tx(user_id, date("2027-03-01").start_of_day(), Role.member.rank())
  count = db.suggestions.size()
  sim.bytes_allocated(() => change(edit db, edit tx)) / count
}

test "ending a break takes no more work for each suggestion when there are more" {
  work = [10, 20].map(size => {
    work_per_suggestion(crowd_around_ann(size), "ann", (db, tx) => db.set_break(edit tx, false))
  })

  expect 0 < work[1] < work[0] * 5 / 4
}
