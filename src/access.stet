// Who may see what. Queries get all of their rows from these functions, and don't test the caller
// themselves.
part of state

// A caller who takes part in the circle. Only this module can make one, so a query can't skip the
// check, or ask as someone else.
pub check Member { pub readonly id: Text }

pub fn State.member(self, user: User) -> Member {
  @check_member(user.id)
  Member { id: user.id }
}

fn State.check_member(self, id: Str) {
  claim succeeds == @is_member(id)

  match @people.get(id)?.standing {
    some(:member) => {}
    some(:host) => fail calls.forbidden("A host's account takes no part in the matchmaking.")
    else => fail calls.forbidden("The host hasn't let you in yet.")
  }
}

fn State.is_member(self, id: Str) -> Bool { @people.get(id)?.standing == :member }

// ## People

// This is all that someone may see while they wait to be let in.
pub fn State.own_account(self, user: User) -> Person {
  @people.get(user.id) else fail calls.not_found()
}

// This is all that a host may see of anyone.
pub fn State.person_for_host(self, _host: Staff, id: Str) -> Person? { @people.get(id) }

// They're in the order of their names.
pub fn State.other_members(self, member: Member) -> List<Named> {
  everyone =
    @people.all_by(it => it.member_name).map(row => Named { id: row.key(), name: row.value().name })
  everyone.filter(it => it.id != member.id)
}

pub fn State.named(self, _member: Member, id: Str) -> Named {
  Named { id, name: @people.get(id)?.name else panic("a person's row is never deleted") }
}

pub fn State.is_fellow_member(self, _member: Member, id: Str) -> Bool { @is_member(id) }

// ## Ruling out
// A member sees only their own list.

pub fn State.own_exclusions(self, member: Member) -> List<Text> {
  claim every id: Text { result.has(id) == @is_on_list_of(member.id, id) }
  claim every j in 0..result.size {
    every i in 0..j { result[i] < result[j] }
  }

  @exclusions.all().under(member.id).keys().map(key => key.1)
}

pub fn State.has_ruled_out(self, member: Member, id: Str) -> Bool {
  @exclusions.has((member.id, id))
}

// ## Profiles

pub fn State.own_profile(self, member: Member) -> Profile? { @profiles.get(member.id) }

pub fn State.profile_to_change(self, tx: Tx) -> Profile {
  @check_member(tx.user_id)
  @profiles.get(tx.user_id) else fail calls.invalid("You need to write a profile first.")
}

// ## Matchmakers

pub fn State.has_chosen(self, member: Member, friend_id: Str) -> Bool {
  @choices.has((member.id, friend_id))
}

pub fn State.was_chosen_by(self, member: Member, friend_id: Str) -> Bool {
  @acts_for(member.id, friend_id)
}

pub fn State.singles_who_chose(self, member: Member) -> List<Named> {
  @other_members(member).filter(it => @acts_for(member.id, it.id))
}

fn State.acts_for(self, matchmaker: Str, single: Str) -> Bool {
  @is_member(matchmaker) and @choices.has((single, matchmaker))
}

// Whether they're a single who isn't on a break. This doesn't know who has been ruled out, so it's
// `appears_to` that decides who can be browsed and suggested.
fn State.is_looking(self, id: Str) -> Bool {
  @is_member(id) and @profiles.get(id)?.is_on_break == false
}

// To someone whom they've ruled out, a single looks as if they were on a break.
fn State.appears_to(self, viewer: Str, id: Str) -> Bool {
  @is_looking(id) and not @exclusions.has((id, viewer))
}

fn State.check_matchmaker(self, matchmaker: Str, friend_id: Str) {
  @check_member(matchmaker)
  if not @acts_for(matchmaker, friend_id) {
    fail calls.forbidden("You aren't one of their matchmakers.")
  }

  if not @appears_to(matchmaker, friend_id) {
    fail calls.forbidden("Your friend isn't looking at the moment.")
  }
}

// ## Browsing

pub fn State.friends_card(self, member: Member, friend_id: Str, now: Moment) -> Card? {
  if @acts_for(member.id, friend_id) and @appears_to(member.id, friend_id) {
    @card(friend_id, now)
  } else {
    none
  }
}

// Everyone whom the member could suggest for this friend.
pub fn State.cards_to_browse(self, member: Member, friend_id: Str, now: Moment) -> List<Card> {
  @check_matchmaker(member.id, friend_id)
  others = @other_members(member).filter(it => it.id != friend_id and @appears_to(member.id, it.id))
  others.filter_map(it => @card(it.id, now))
}

fn State.card(self, id: Str, now: Moment) -> Card? {
  (person, profile) = (try @people.get(id), try @profiles.get(id))
  profile.card(id, person.name, now)
}

fn State.cards_clash(self, couple: Couple, now: Moment) -> Bool {
  @card(couple.0, now) is some(first)
    and @card(couple.1, now) is some(second)
    and first.clashes_with(second)
}

// ## Suggestions
// A matchmaker sees only their own.

pub fn State.own_suggestion(self, member: Member, couple: Couple) -> Suggestion? {
  @suggestions.get(key_of(couple, member.id))
}

pub fn State.own_suggestions(self, member: Member) -> List<(Couple, Suggestion)> {
  claim every (couple, saved) in result {
    identical(@suggestions.row((couple.0, couple.1, member.id)), some(saved))
  }

  claim every couple: Couple {
    if @suggestions.row((couple.0, couple.1, member.id)) is some(saved) {
      result.has((couple, saved))
    }
  }

  claim every j in 0..result.size {
    every i in 0..j { result[i].0 < result[j].0 }
  }

  rows = @suggestions.all_with_key(it => it.matchmaker, member.id).to_list()

  // The keys all end alike.
  prove every i in 0..rows.size { rows[i].0.2 == member.id }

  // So they're still in order without that part. This speeds the proof up.
  prove every j in 0..rows.size {
    every i in 0..j { (rows[i].0.0, rows[i].0.1) < (rows[j].0.0, rows[j].0.1) }
  }

  rows.map(((key, saved)) => ((key.0, key.1), saved))
}

pub fn State.suggestion_to_change(self, tx: Tx, couple: Couple) -> Suggestion {
  @check_member(tx.user_id)
  @suggestions.get(key_of(couple, tx.user_id))
    else fail calls.not_found("You have no suggestion for these two.")
}

pub fn State.could_suggest(self, member: Member, couple: Couple) -> Bool {
  (first, second) = couple
  (@acts_for(member.id, first) or @acts_for(member.id, second))
    and @appears_to(member.id, first)
    and @appears_to(member.id, second)
}

// While a suggestion is on hold its author may not see both cards, so this says nothing of them.
pub fn State.warns_of_clash(self, member: Member, couple: Couple, now: Moment) -> Bool {
  @could_suggest(member, couple) and @cards_clash(couple, now)
}

// ## Introductions

pub fn State.introduction_count(self, _host: Staff) -> Int { @introductions.size() }

pub fn State.offers(self, member: Member, now: Moment) -> List<Offer> {
  claim every offer in result { @is_offer_for(member.id, offer) }
  claim @has_every_offer_for(member.id, result)
  claim if @is_valid() { result.all_distinct(offer => offer.other.id) }

  rows = @introductions_of(member.id)
  offers = rows.map(((couple, made)) => @offer(member, couple, made, now))

  prove every i in 0..rows.size {
    rows[i].0 == (member.id, offers[i].other.id) or rows[i].0 == (offers[i].other.id, member.id)
  }

  offers
}

fn State.introductions_of(self, id: Str) -> List<(Couple, Introduction)> {
  claim every (couple, made) in result {
    (couple.0 == id or couple.1 == id) and identical(@introductions.row(couple), some(made))
  }

  claim every couple: Couple {
    if (couple.0 == id or couple.1 == id) and @introductions.has(couple) {
      any row in result { row.0 == couple }
    }
  }

  claim every j in 0..result.size {
    every i in 0..j { result[i].0 < result[j].0 }
  }

  @introductions.all_with_key(it => it.single, id).to_list()
}

fn State.offer(self, member: Member, couple: Couple, made: Introduction, now: Moment) -> Offer {
  claim if result.contact is not none { made.first.answer == :yes and made.second.answer == :yes }

  other_id = other_of(couple, member.id)
  mine = made.own_side(couple, member.id)
  theirs = made.other_side(couple, member.id)
  has_ended = @has_ended(couple, made)
  stage = stage_for(mine.answer, theirs.answer, has_ended)
  Offer {
    other: @named(member, other_id),
    stage,
    has_ended,
    card: if stage is :to_answer | :waiting | :both_said_yes { @card(other_id, now) } else { none },
    contact: if stage is :both_said_yes { @profiles.get(other_id)?.details.contact } else { none },
    my_friends_reason: mine.reason,
    their_friends_reason: theirs.reason,
    made_at: made.made_at,
  }
}

// Removing a member or deleting a profile ends their introductions without marking them. They're
// marked if that person comes back, by `end_introductions_of`.
fn State.has_ended(self, couple: Couple, made: Introduction) -> Bool {
  made.is_ended or not @is_single(couple.0) or not @is_single(couple.1)
}

fn State.is_single(self, id: Str) -> Bool { @is_member(id) and @profiles.has(id) }

// ## Photos

// A photo goes to just those who may be sent its card.
pub fn State.photo(self, member: Member, id: Str) -> Photo? {
  claim if @is_valid() and @has_member(member.id) { identical(result, @photo_for(member.id, id)) }

  friends = @choices.all_with_key(it => it.matchmaker, member.id).keys()
  is_browsing = @appears_to(member.id, id)
    and friends.any(((friend_id, _)) => @appears_to(member.id, friend_id))

  // The time only decides the age on a card.
  is_offered = @offers(member, Moment.epoch()).any(offer => offer.card?.id == id)
  if id == member.id or is_browsing or is_offered { @profiles.get(id)?.photo } else { none }
}
