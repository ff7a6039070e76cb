// Changes are saved one at a time, so everyone waits for a slow one. These tests measure a change's
// work by the memory that it asks for, which is the same on every machine, and goes up with each
// row that it looks up.
import sim
import ./helpers/circle { details_of }
import ./helpers/scene { date }

// The friend has chosen everyone, and each has suggested them to the first few of the rest. Nobody
// is due, since nobody else has a matchmaker. The newcomer has no part in it yet.
fn crowd_around(friend: Str, size: Int, suggested: Int) -> State {
  var db = State {}
  ids = List.filled_by(size, i => "m{i}")
  for id in ids + [Text(friend), "newcomer"] {
    db.people.put(id, Person { name: id, standing: :member })
    db.profiles.put(id, Profile { details: details_of(id) })
  }

  saved = Suggestion { reason: "Why not?", made_at: Moment.epoch() }
  for id in ids {
    db.choices.put((friend, id), Choice { made_at: Moment.epoch() })
    for other in ids[..suggested] {
      if other != id {
        db.suggestions.put(key_of(couple_of(friend, other), id), saved)
      }
    }
  }

  db
}

fn work_per_suggestion(
  take db: State,
  user_id: Str,
  change: fn(edit State, edit Tx) fails calls.CallError | error.Error,
) -> Int {
  var tx = saved_state.fake_tx(user_id, date("2027-03-01").start_of_day(), Role.member.rank())
  count = db.suggestions.size()
  sim.bytes_allocated(() => change(edit db, edit tx)) / count
}

test "no search for couples who are due grows faster than the suggestions" {
  friend = each("ann", "zoe")  // the first of each couple, or the second
  (is_one_couple, kind) = (each(true, false), each(0..7))
  work = [10, 20, 30].map(size => {
    crowd = crowd_around(friend, size, if is_one_couple { 1 } else { size })
    match kind {
      0 => work_per_suggestion(crowd, friend, (db, tx) => db.set_break(edit tx, false))
      1 => work_per_suggestion(crowd, friend, (db, tx) => {
        db.dismiss(tx, "m1")
        db.add_choice(edit tx, "m1")
      })
      2 => work_per_suggestion(crowd, "m1", (db, tx) => {
        db.add_suggestion(edit tx, friend, "newcomer", "A hunch.")
      })
      3 => work_per_suggestion(crowd, friend, (db, tx) => {
        db.rule_out(tx, "m1")
        db.lift(edit tx, "m1")
      })
      4 => work_per_suggestion(
        crowd,
        friend,
        (db, tx) => db.set_details(edit tx, details_of(friend)),
      )
      5 => work_per_suggestion(crowd, "", (db, tx) => db.introduce_all_due(edit tx))
      else => work_per_suggestion(crowd, "host", (db, tx) => db.introduce_around(edit tx, "m1"))
    }
  })

  for larger in work[1..] { expect 0 < larger < work[0] * 5 / 4 }
}
