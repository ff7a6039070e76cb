// Introduces the couples whom only a firm age range was keeping apart, once a birthday ends that.
import zone
import server/jobs
import server/saved_state { Tx }
import ./state { database, State }

// Ages only change at noon UTC (age.stet). If the server is off then, this catches up as it starts.
pub fn watch() {
  jobs.daily(database, "birthdays", zone.Zone.new_utc(), introduce, hour: 12)
}

fn introduce(edit db: State, edit tx: Tx) { db.introduce_all_due(edit tx) }
