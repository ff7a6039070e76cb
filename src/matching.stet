// When suggestions become an introduction.
part of state

// Makes each introduction that's due, out of those that this person has a part in. A couple can
// come due with no new suggestion, as when someone ends a break, lifts an entry or edits a profile.
fn State.introduce_around(edit self, edit tx: Tx, person_id: Str) {
  due = @due_around(person_id, tx.now)
  @introduce(edit tx, due)
}

// A birthday can bring a couple due with no change to any row, so birthdays.stet calls this.
pub fn State.introduce_all_due(edit self, edit tx: Tx) {
  claim if old @is_valid() { @leaves_nobody_waiting(old tx.now) }
  claim @keeps_introductions_of(old self)

  due = @due_among(@suggestions.all().keys(), tx.now)
  @introduce(edit tx, due)
}

fn State.introduce(edit self, edit tx: Tx, due: Map<Couple, Introduction>) {
  put_all(edit @introductions, due)
  for couple, _ in due {
    news.tell(edit tx, couple.0, :introduced)
    news.tell(edit tx, couple.1, :introduced)
  }
}

fn State.due_around(self, person_id: Str, now: Moment) -> Map<Couple, Introduction> {
  claim every couple, made in result { @is_due(couple, made, now) }
  claim every couple: Couple {
    every one: Text {
      every other: Text {
        if @is_owed(couple, one, other, now) and has_a_part(person_id, couple, one, other) {
          result.has(couple)
        }
      }
    }
  }

  keys = @suggestions.all_with_key(it => it.involved, person_id).keys()

  // The index finds a suggestion by any of its three people.
  prove every key: SuggestionKey {
    if @suggestions.has(key) and (person_id == key.0 or person_id == key.1 or person_id == key.2) {
      keys.has(key)
    }
  }

  @due_among(keys, now)
}

// Looks at the couples of these suggestions.
fn State.due_among(self, keys: [SuggestionKey], now: Moment) -> Map<Couple, Introduction> {
  claim every couple, made in result { @is_due(couple, made, now) }
  claim every key in keys {
    every one: Text {
      every other: Text {
        if @is_owed((key.0, key.1), one, other, now) { result.has((key.0, key.1)) }
      }
    }
  }

  var due = Map<Couple, Introduction>()
  couples = Set.of(keys.map(key => (key.0, key.1)))
  for couple in couples {
    // All that it has found are due, and of the couples that it has looked at, it has missed none.
    invariant every found, made in due { @is_due(found, made, now) }
    invariant every seen in couples {
      every one: Text {
        every other: Text {
          if not _rest.has(seen) and @is_owed(seen, one, other, now) { due.has(seen) }
        }
      }
    }

    if @due_for(couple, now) is some(made) { due[couple] = made }
  }

  due
}

spec fn has_a_part(id: Str, couple: Couple, for_first: Str, for_second: Str) -> Bool {
  id == couple.0 or id == couple.1 or id == for_first or id == for_second
}

spec fn State.is_due(self, couple: Couple, made: Introduction, now: Moment) -> Bool {
  couple.0 < couple.1
    and not @introductions.has(couple)
    and @justifies(couple, made)
    and @would_meet_each_other(couple, now)
    and made.first.answer is none
    and made.second.answer is none
    and not made.is_ended
}

fn State.due_for(self, couple: Couple, now: Moment) -> Introduction? {
  require couple.0 < couple.1
  claim if result is some(made) { @is_due(couple, made, now) }
  claim every one: Text {
    every other: Text {
      if @is_owed(couple, one, other, now) { result is not none }
    }
  }

  if @introductions.has(couple) { return none }
  if not @is_looking(couple.0) or not @is_looking(couple.1) { return none }
  (for_first, for_second) = try @two_who_agree(couple)
  if @exclusions.has(couple) or @exclusions.has((couple.1, couple.0)) { return none }
  if @cards_clash(couple, now) { return none }
  (first, second) = (@side_from(couple, for_first), @side_from(couple, for_second))
  Introduction { first, second, made_at: now }
}

// Finds two different people who have suggested the couple, one for each side. If there's a choice,
// it takes the earliest two that are enough.
fn State.two_who_agree(self, couple: Couple) -> (Text, Text)? {
  require couple.0 < couple.1
  claim if result is some((one, other)) { @agree(couple, one, other) }

  // The rules would all hold if nobody were ever introduced, so this says that no pair is missed.
  claim if result is none {
    every one: Text {
      every other: Text { not @agree(couple, one, other) }
    }
  }

  suggesters = @suggesters(couple)
  var for_first: Text? = none, for_second: Text? = none  // the earliest on each side
  for at, later in suggesters {
    invariant every one in suggesters[..at] {
      every other in suggesters[..at] { not @agree(couple, one, other) }
    }

    invariant @is_pick_of(for_first, suggesters[..at], couple.0, couple)
    invariant @is_pick_of(for_second, suggesters[..at], couple.1, couple)

    if for_first is some(earlier) and @can_pair(couple, earlier, later) { return (earlier, later) }
    if for_second is some(earlier) and @can_pair(couple, later, earlier) { return (later, earlier) }
    if for_first is none and @counts_for(later, couple.0, couple) { for_first = later }
    if for_second is none and @counts_for(later, couple.1, couple) { for_second = later }
  }

  none
}

// Whether `pick` is one of these people who counts for the single, or is none because nobody does.
spec fn State.is_pick_of(self, pick: Text?, ids: [Text], single: Str, couple: Couple) -> Bool {
  id = pick else return every other in ids { not @counts_for(other, single, couple) }
  ids.has(id) and @counts_for(id, single, couple)
}

fn State.can_pair(self, couple: Couple, for_first: Str, for_second: Str) -> Bool {
  for_first != for_second
    and @counts_for(for_first, couple.0, couple)
    and @counts_for(for_second, couple.1, couple)
}

// Whether they act for the single now, and did when they suggested the couple. If either of the two
// has ruled them out, they count for neither.
fn State.counts_for(self, matchmaker: Str, single: Str, couple: Couple) -> Bool {
  @acts_for(matchmaker, single)
    and @suggestions.get(key_of(couple, matchmaker)) is some(saved)
    and saved.is_for(single, couple)
    and not @exclusions.has((couple.0, matchmaker))
    and not @exclusions.has((couple.1, matchmaker))
}

// They're in the order in which they suggested the couple.
fn State.suggesters(self, couple: Couple) -> List<Text> {
  claim every id: Text { result.has(id) == @suggestions.has(key_of(couple, id)) }

  rows = @suggestions.all().under(couple).to_list()
  rows.sorted_by(((_, saved)) => saved.made_at).map(((key, _)) => key.2)
}

fn State.side_from(self, couple: Couple, matchmaker: Str) -> Side {
  saved =
    @suggestions.get(key_of(couple, matchmaker)) else panic("they were found by this suggestion")
  Side { matchmaker, reason: saved.reason }
}
