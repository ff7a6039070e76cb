// An introduction of two singles. It's saved under the couple for good, which is what keeps them
// from being offered again.
import server/store
import ./person { Named }
import ./profile { Card }
import ./suggestion { Couple }

pub type Answer = yes | no

// One single's half. The reason is a copy, so it stays as it was when they were introduced.
pub data Side { matchmaker: Text, reason: Text, answer: Answer? = none }

// The sides are in the order of the couple's ids. `is_ended` is only a mark, and `State.has_ended`
// says whether it has ended.
pub data Introduction {
  first: Side,
  second: Side,
  made_at: Moment,
  is_ended: Bool = false,
  are_reminders_queued: Bool = false,
}

// `me` is one of the couple that it's saved under.
pub fn Introduction.own_side(self, couple: Couple, me: Str) -> edit Side {
  if couple.0 == me { @first } else { @second }
}

pub fn Introduction.other_side(self, couple: Couple, me: Str) -> read Side {
  if couple.0 == me { @second } else { @first }
}

pub fn Introduction.reminders_due_at(self) -> Moment { @made_at + 24h * 7 }

// The mark was called `is_outdated` when only a deleted profile could set it. Existing stores have
// it under that name.
pub Introduction is store.Row { is_ended as "is_outdated" }

pub data IntroductionIndexes { single: store.Index<Text>, reminders: store.Due }

pub IntroductionIndexes is store.Indexes<Couple, Introduction> {
  fn add_keys(edit self, couple: Couple, made: Introduction) {
    @single.add(couple.0)
    @single.add(couple.1)
    if not made.are_reminders_queued { @reminders.add(made.reminders_due_at()) }
  }
}

// How things stand, as far as one of the two may know. Once it has ended it's `lapsed`, unless they
// already knew of a no.
pub type Stage = to_answer | waiting | both_said_yes | you_said_no | they_said_no | lapsed

pub table stage_for(mine: Answer?, theirs: Answer?, has_ended: Bool) -> Stage {
  some(:no)  | _          | _     => :you_said_no
  some(:yes) | some(:no)  | _     => :they_said_no
  _          | _          | true  => :lapsed
  none       | _          | false => :to_answer
  some(:yes) | none       | false => :waiting
  some(:yes) | some(:yes) | false => :both_said_yes
}

// An introduction as one of the two sees it. They lose sight of the other's card once it's over.
pub data Offer {
  other: Named,
  stage: Stage,
  has_ended: Bool,
  card: Card?,
  contact: Text?,
  my_friends_reason: Text,
  their_friends_reason: Text,
  made_at: Moment,
}
