// What a reply has to hold, and when a change has to be accepted. These spell that out from the
// tables for the claims, and call nothing in access.stet, so that one slip can't change both.
part of state

pub spec fn State.has_member(self, id: Str) -> Bool { @people.row(id)?.standing == :member }

spec fn State.has_single(self, id: Str) -> Bool { @has_member(id) and @profiles.has(id) }

// ## Matchmakers

spec fn State.may_choose(self, me: Str, friend: Str) -> Bool {
  @has_single(me) and @has_member(friend) and friend != me and not @exclusions.has((me, friend))
}

// ## Ruling out

spec fn State.may_rule_out(self, me: Str, them: Str) -> Bool {
  @has_member(me) and @has_member(them) and me != them
}

pub spec fn State.is_on_list_of(self, owner: Str, id: Str) -> Bool { @exclusions.has((owner, id)) }

// Whether each list that had someone who was uninvited at this address now has `id` in their place.
spec fn State.has_entries_from(self, before: State, email: Str, id: Str) -> Bool {
  earlier = before.listed_as.row(address_key(email)) else return true
  before.has_member(earlier) or every owner: Text {
    if before.is_on_list_of(owner, earlier) {
      @is_on_list_of(owner, id) and (earlier == id or not @is_on_list_of(owner, earlier))
    }
  }
}

// ## Browsing

pub spec fn State.may_browse_for(self, me: Str, friend: Str) -> Bool {
  @has_member(me) and @choices.has((friend, me)) and @may_be_shown(me, friend)
}

// A matchmaker is shown nobody who is on a break, has been removed or has ruled them out.
pub spec fn State.may_be_shown(self, me: Str, them: Str) -> Bool {
  @is_free_to_meet(them) and not @exclusions.has((them, me))
}

// ## Suggestions

pub spec fn State.has_suggested(self, me: Str, one: Str, other: Str, reason: Reason) -> Bool {
  @suggestions.row((one, other, me))?.reason == reason
    or @suggestions.row((other, one, me))?.reason == reason
}

spec fn State.may_suggest(self, me: Str, friend: Str, other: Str) -> Bool {
  is_new =
    not @suggestions.has(if friend < other { (friend, other, me) } else { (other, friend, me) })
  are_three = friend != other and me != friend and me != other
  is_new
    and are_three
    and @has_member(me)
    and @choices.has((friend, me))
    and @may_be_shown(me, friend)
    and @may_be_shown(me, other)
}

// ## Introductions

spec fn State.side_of(self, me: Str, them: Str) -> Side? {
  if me <= them {
    @introductions.row((me, them))?.first
  } else {
    @introductions.row((them, me))?.second
  }
}

// Whether both are single, and nothing has ended an introduction of theirs.
spec fn State.is_ongoing(self, couple: Couple) -> Bool {
  @has_single(couple.0) and @has_single(couple.1) and not @is_over(couple)
}

// Whether each introduction that there was `before` is just as it was.
spec fn State.keeps_introductions_of(self, before: State) -> Bool {
  every couple: Couple {
    if before.introductions.has(couple) {
      identical(@introductions.row(couple), before.introductions.row(couple))
        and @is_over(couple) == before.is_over(couple)
    }
  }
}

pub spec fn State.has_every_offer_for(self, me: Str, offers: [Offer]) -> Bool {
  every id: Text {
    if @introductions.has((me, id)) or @introductions.has((id, me)) {
      any offer in offers { offer.other.id == id }
    }
  }
}

// Whether this is one of my introductions, seen from my side.
pub spec fn State.is_offer_for(self, me: Str, offer: Offer) -> Bool {
  (@introductions.row((me, offer.other.id)) is some(made)
      and @shows(offer, (me, offer.other.id), made.first, made.second))
    or (@introductions.row((offer.other.id, me)) is some(made)
      and @shows(offer, (offer.other.id, me), made.second, made.first))
}

spec fn State.shows(self, offer: Offer, couple: Couple, mine: Side, theirs: Side) -> Bool {
  them = offer.other.id
  is_ongoing = @is_ongoing(couple)
  is_match = is_ongoing and mine.answer == :yes and theirs.answer == :yes
  is_stage_true = match offer.stage {
    :to_answer => is_ongoing and mine.answer is none
    :waiting => is_ongoing and mine.answer == :yes and theirs.answer is none
    :both_said_yes => is_match
    :you_said_no => mine.answer == :no
    :they_said_no => mine.answer == :yes and theirs.answer == :no
    :lapsed => not is_ongoing and knows_of_no_decline(mine, theirs)
  }

  is_stage_true
    and offer.has_ended != is_ongoing
    and @people.row(them)?.name == offer.other.name
    and offer.my_friends_reason == mine.reason
    and offer.their_friends_reason == theirs.reason
    and (if offer.stage is :to_answer | :waiting | :both_said_yes {
      offer.card?.id == them
    } else {
      offer.card is none
    })
    and (if is_match {
      offer.contact is some(contact) and @profiles.row(them)?.details.contact == contact
    } else {
      offer.contact is none
    })
}

// ## Reminders

spec fn State.is_owed_reminder(self, me: Str, them: Str, now: Moment) -> Bool {
  @has_left_unanswered(me, them, now) and not @reminded.has((me, them))
}

// ## Photos

// Their photo, if they have one and I may see it.
pub spec fn State.photo_for(self, me: Str, them: Str) -> Photo? {
  is_browsing = @may_be_shown(me, them)
    and any friend: Text { @choices.has((friend, me)) and @may_be_shown(me, friend) }
  is_offered = (@introductions.row((me, them)) is some(made)
      and knows_of_no_decline(made.first, made.second)
      and @is_ongoing((me, them)))
    or (@introductions.row((them, me)) is some(made)
      and knows_of_no_decline(made.second, made.first)
      and @is_ongoing((them, me)))
  if @has_member(me) and (me == them or is_browsing or is_offered) {
    @profiles.row(them)?.photo
  } else {
    none
  }
}

spec fn knows_of_no_decline(mine: Side, theirs: Side) -> Bool {
  mine.answer is none or (mine.answer == :yes and theirs.answer != :no)
}
