// A matchmaker's private suggestion that two singles should meet.
import server/store

// Two account ids, with the lesser first.
pub type Couple = (Text, Text)

pub fn couple_of(one: Str, other: Str) -> Couple {
  if one < other { (one, other) } else { (other, one) }
}

pub fn other_of(couple: Couple, me: Str) -> Str {
  if couple.0 == me { couple.1 } else { couple.0 }
}

// The couple, and then the matchmaker. So nobody can suggest a couple twice, even from both sides.
pub type SuggestionKey = (Text, Text, Text)

pub fn key_of(couple: Couple, matchmaker: Str) -> SuggestionKey { (couple.0, couple.1, matchmaker) }

pub type Reason = Text
  where not it.is_blank() and it.char_count() <= 400, "Give a reason, in up to 400 characters."

// It's only for those of the couple who had chosen its author when it was made. One that was saved
// with no record of that is for both.
pub data Suggestion {
  reason: Reason,
  made_at: Moment,
  is_for_first: Bool = true,
  is_for_second: Bool = true,
}

pub fn Suggestion.is_for(self, single: Str, couple: Couple) -> Bool {
  if single == couple.0 { @is_for_first } else { @is_for_second }
}

pub data SuggestionIndexes { matchmaker: store.Index<Text>, involved: store.Index<Text> }

pub SuggestionIndexes is store.Indexes<SuggestionKey, Suggestion> {
  fn add_keys(edit self, key: SuggestionKey, _suggestion: Suggestion) {
    (first, second, matchmaker) = key
    @matchmaker.add(matchmaker)
    @involved.add(first)
    @involved.add(second)
    @involved.add(matchmaker)
  }
}
