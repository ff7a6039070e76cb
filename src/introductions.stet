// The introductions that have been made.
import server/backend { Staff }
import ./state { State }

// This is all that a host learns of the matchmaking.
export query count(host: Staff, db: State) -> Int { db.introduction_count(host) }
