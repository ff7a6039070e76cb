// These tests break each rule in `State.rules` and `State.invariants` on purpose. The mutations
// never do, so nothing else would notice if a rule were weakened or removed.
import ./helpers/circle { details_of }
import ./helpers/scene { date }
import ./profile { AgeRange, Gender }

// Hal is the host, Wes is waiting, and the rest are members. Ann, Bo and Cy are single. Ann has
// chosen Fay, Bo has chosen Gus, and both have chosen Mo.
fn sample() -> State {
  var db = State {}
  for id in ["ann", "bo", "cy", "fay", "gus", "mo"] { force_person(edit db, id, :member) }
  force_person(edit db, "hal", :host)
  force_person(edit db, "wes", :waiting)
  for id in ["ann", "bo", "cy"] { db.profiles.put(id, Profile { details: details_of(id) }) }
  for friend in ["fay", "mo"] { force_choice(edit db, "ann", friend) }
  for friend in ["gus", "mo"] { force_choice(edit db, "bo", friend) }
  db
}

fn force_choice(edit db: State, single: Str, matchmaker: Str) {
  db.choices.put((single, matchmaker), Choice { made_at: Moment.epoch() })
}

fn force_person(edit db: State, id: Str, standing: Standing) {
  db.people.put(id, Person { name: id, standing })
}

// Returns the name of the rule that the edit would break if `user_id` made it.
fn broken_by(user_id: Str, before: State, make_edit: fn(edit State)) -> Text? {
  role: Role = if user_id == "hal" { :host } else { :member }
  var after = copy before
  var tx = saved_state.fake_tx(user_id, date("2027-03-01").start_of_day(), role.rank())
  make_edit(edit after)
  saved_state.run_rules(before, after, edit tx)
  tx.broken_rule.map(rule => "{rule.text()}")
}

test "only a host lets someone in or removes them" {
  rule = "only a host lets someone in or removes them"
  expect broken_by("new", sample(), db => force_person(edit db, "new", :waiting)) is none
  expect broken_by("hal", sample(), db => force_person(edit db, "wes", :member)) is none
  expect broken_by("new", sample(), db => force_person(edit db, "new", :member)) == rule
  expect broken_by(each("wes", "ann"), sample(), db => force_person(edit db, "wes", :member))
    == rule
  expect broken_by("ann", sample(), db => force_person(edit db, "bo", :removed)) == rule
}

test "a host never becomes a member" {
  expect broken_by("hal", sample(), db => force_person(edit db, "hal", :member))
    == "a host never becomes a member"
}

test "only a member has a profile, and only they can change it" {
  rule = "only a member has a profile, and only they can change it"
  profile = Profile { details: details_of("someone") }
  expect broken_by("ann", sample(), db => db.profiles.put("ann", profile)) is none
  expect broken_by(each("bo", "hal"), sample(), db => db.profiles.put("ann", profile)) == rule
  expect broken_by("bo", sample(), db => db.profiles.remove("ann")) == rule
  for id in ["hal", "wes"] {
    expect broken_by(id, sample(), db => db.profiles.put(id, profile)) == rule
  }
}

test "nobody under 18 has a profile" {
  child = Profile { details: Details { ..details_of("child"), born: date("2009-03-02") } }
  id = each("ann", "fay")
  expect broken_by(id, sample(), db => db.profiles.put(id, child))
    == "nobody under 18 has a profile"
}

test "only a single chooses their matchmakers" {
  rule = "only a single chooses their matchmakers"
  expect broken_by("ann", sample(), db => force_choice(edit db, "ann", "gus")) is none
  expect broken_by("gus", sample(), db => force_choice(edit db, "ann", "gus")) == rule
  expect broken_by("fay", sample(), db => force_choice(edit db, "fay", "gus")) == rule
  for id in ["ann", "hal", "wes"] {
    expect broken_by("ann", sample(), db => force_choice(edit db, "ann", id)) == rule
  }

  expect broken_by(each("ann", "fay"), sample(), db => db.choices.remove(("ann", "fay"))) is none
  expect broken_by(each("mo", "hal"), sample(), db => db.choices.remove(("ann", "fay"))) == rule
}

test "every single and matchmaker has been let in, and none is a host" {
  rule = "every single and matchmaker has been let in, and none is a host"
  id = each("cy", "fay")
  expect broken_by("hal", sample(), db => force_person(edit db, id, :removed)) is none
  expect broken_by("hal", sample(), db => force_person(edit db, id, :host)) == rule
  expect broken_by("hal", sample(), db => force_person(edit db, id, :waiting)) == rule
  expect broken_by("hal", sample(), db => db.people.remove(id)) == rule
}

test "only a single has matchmakers" {
  expect broken_by("cy", sample(), db => db.profiles.remove("cy")) is none
  expect broken_by("ann", sample(), db => db.profiles.remove("ann"))
    == "only a single has matchmakers"
}

fn force_exclusion(edit db: State, owner: Str, other: Str) {
  db.exclusions.put((owner, other), Exclusion { made_at: Moment.epoch() })
}

const lists_rule =
  "a list changes only as its owner adds a member or lifts one, or as an entry follows its address"

test "its owner can add another member to a list or lift an entry, and nobody else can" {
  expect broken_by("fay", sample(), db => force_exclusion(edit db, "fay", "bo")) is none
  expect broken_by(each("bo", "hal"), sample(), db => force_exclusion(edit db, "fay", "bo"))
    == lists_rule
  for id in ["fay", "hal", "wes"] {
    expect broken_by("fay", sample(), db => force_exclusion(edit db, "fay", id)) == lists_rule
    expect broken_by(id, sample(), db => force_exclusion(edit db, id, "fay")) == lists_rule
  }

  var before = sample()
  force_exclusion(edit before, "fay", "bo")
  expect broken_by("fay", before, db => db.exclusions.remove(("fay", "bo"))) is none
  expect broken_by(each("bo", "hal"), before, db => db.exclusions.remove(("fay", "bo")))
    == lists_rule
}

// Fay's entry for Rex, who was uninvited, passes to Wes, who is let in at the same address.
fn force_passing(edit db: State) {
  db.people.put("rex", Person { name: "Rex", standing: :removed, shared_address: "r@x" })
  db.people.put("wes", Person { name: "Wes", standing: :member, shared_address: "r@x" })
  db.listed_as.put("r@x", "wes")
  db.exclusions.remove(("fay", "rex"))
  force_exclusion(edit db, "fay", "wes")
}

test "anyone else can only pass an entry to the next member at its address" {
  var before = sample()
  force_person(edit before, "rex", :removed)
  force_exclusion(edit before, "fay", "rex")
  before.listed_as.put("r@x", "rex")
  expect broken_by("hal", before, db => force_passing(edit db)) is none

  slip = each(0..6)
  expect broken_by("hal", before, db => {
    force_passing(edit db)
    match slip {
      0 => db.exclusions.remove(("fay", "wes"))
      1 => force_exclusion(edit db, "gus", "wes")
      2 => force_exclusion(edit db, "fay", "bo")
      3 => db.listed_as.put("r@x", "rex")
      4 => _ = db.people.update("wes", it => { it.standing = :waiting })
      else => _ = db.people.update("rex", it => { it.standing = :member })
    }
  }) == lists_rule
}

fn force_suggestion(edit db: State, couple: Couple, matchmaker: Str) {
  saved = Suggestion {
    reason: "So says {matchmaker}.",
    made_at: Moment.epoch(),
    is_for_first: db.choices.has((couple.0, matchmaker)),
    is_for_second: db.choices.has((couple.1, matchmaker)),
  }

  db.suggestions.put(key_of(couple, matchmaker), saved)
}

// Fay, Gus and Mo have each suggested Ann and Bo.
fn suggested() -> State {
  var db = sample()
  for matchmaker in ["fay", "gus", "mo"] { force_suggestion(edit db, ("ann", "bo"), matchmaker) }
  db
}

test "only its author changes a suggestion" {
  (rule, other) = ("only its author changes a suggestion", each("gus", "ann", "hal"))
  expect broken_by("fay", suggested(), db => db.suggestions.remove(("ann", "bo", "fay"))) is none
  expect broken_by(other, suggested(), db => db.suggestions.remove(("ann", "bo", "fay"))) == rule
  expect broken_by(other, sample(), db => force_suggestion(edit db, ("ann", "bo"), "fay")) == rule
}

test "only a matchmaker of one of them suggests a couple" {
  rule = "only a matchmaker of one of them suggests a couple"
  var before = sample()
  force_choice(edit before, "ann", "cy")
  expect broken_by("cy", before, db => force_suggestion(edit db, ("ann", "bo"), "cy")) is none
  expect broken_by("cy", before, db => force_suggestion(edit db, ("ann", "cy"), "cy")) == rule
  expect broken_by("fay", before, db => force_suggestion(edit db, ("bo", "cy"), "fay")) == rule
  expect broken_by("fay", before, db => force_suggestion(edit db, ("bo", "ann"), "fay")) == rule
}

test "a suggestion is for just those who had chosen its author when it was made" {
  rule = "a suggestion is for just those who had chosen its author when it was made"
  (is_for_first, is_for_second) = (each(true, false), each(true, false))
  saved = Suggestion { reason: "Jazz", made_at: Moment.epoch(), is_for_first, is_for_second }
  var chosen_late = suggested()
  force_choice(edit chosen_late, "bo", "fay")
  for before in [sample(), chosen_late] {
    broken = broken_by("fay", before, db => db.suggestions.put(("ann", "bo", "fay"), saved))
    if is_for_first and not is_for_second { expect broken is none } else { expect broken == rule }
  }
}

test "a suggestion that was saved with no record of whom it's for counts after a late choice" {
  var db = sample(), tx = saved_state.fake_tx("cy", Moment.epoch())
  for author in ["fay", "mo"] {
    db.suggestions.put(("ann", "cy", author), Suggestion {
      reason: "Jazz",
      made_at: Moment.epoch(),
    })
  }

  db.add_choice(edit tx, "mo")
  expect db.introductions.has(("ann", "cy"))
}

fn force_introduction(edit db: State, for_ann: Str, for_bo: Str) {
  db.introductions.put(("ann", "bo"), Introduction {
    first: Side { matchmaker: for_ann, reason: "So says {for_ann}." },
    second: Side { matchmaker: for_bo, reason: "So says {for_bo}." },
    made_at: Moment.epoch(),
  })
}

// Ann and Bo have been introduced, and haven't answered.
fn introduced() -> State {
  var db = suggested()
  force_introduction(edit db, "fay", "gus")
  db
}

test "an introduction takes two matchmakers, one chosen by each single" {
  rule = "an introduction takes two matchmakers, one chosen by each single"
  for (one, other) in [("fay", "gus"), ("mo", "gus"), ("fay", "mo")] {
    expect broken_by("mo", suggested(), db => force_introduction(edit db, one, other)) is none
  }

  for (one, other) in [("mo", "mo"), ("mo", "fay"), ("gus", "mo")] {
    expect broken_by("mo", suggested(), db => force_introduction(edit db, one, other)) == rule
  }

  var spoiled = suggested()
  match each(0..8) {
    0 => spoiled.suggestions.remove(("ann", "bo", "gus"))
    1 => _ = spoiled.suggestions.update(("ann", "bo", "gus"), it => { it.reason = "Other words" })
    2 => _ = spoiled.profiles.update("bo", it => { it.is_on_break = true })
    3 => _ = spoiled.suggestions.update(("ann", "bo", "fay"), it => { it.is_for_first = false })
    4 => _ = spoiled.suggestions.update(("ann", "bo", "gus"), it => { it.is_for_second = false })
    5 => force_exclusion(edit spoiled, "ann", "gus")
    6 => force_exclusion(edit spoiled, "bo", "fay")
    else => force_person(edit spoiled, "fay", :removed)
  }

  expect broken_by("mo", spoiled, db => force_introduction(edit db, "fay", "gus")) == rule
}

test "nobody is introduced to someone whom either has ruled out" {
  (owner, other) = each(("ann", "bo"), ("bo", "ann"))
  var before = suggested()
  force_exclusion(edit before, owner, other)
  expect broken_by("mo", before, db => force_introduction(edit db, "fay", "gus"))
    == "nobody is introduced to someone whom they won't meet"
}

test "nobody is introduced to someone who doesn't fit their firm wishes" {
  (id, is_firm) = (each("ann", "bo"), each(true, false))
  for (seeking, ages, is_fit) in [
    (Gender.woman, AgeRange { youngest: 34, oldest: 34 }, true),
    (Gender.woman, AgeRange { youngest: 35 }, false),
    (Gender.woman, AgeRange { oldest: 33 }, false),
    (Gender.man, AgeRange {}, false),
  ] {
    var before = suggested()
    details = Details { ..details_of(id), seeking: [seeking], ages, is_firm }
    before.profiles.put(id, Profile { details })
    broken = broken_by("mo", before, db => force_introduction(edit db, "fay", "gus"))
    if is_fit or not is_firm {
      expect broken is none
    } else {
      expect broken == "nobody is introduced to someone whom they won't meet"
    }
  }
}

test "nobody has a matchmaker or an open introduction that they've ruled out" {
  rule = "nobody has a matchmaker or an open introduction that they've ruled out"
  expect broken_by("ann", sample(), db => force_exclusion(edit db, "ann", "fay")) == rule
  expect broken_by("fay", sample(), db => force_exclusion(edit db, "fay", "ann")) is none

  (owner, other) = each(("ann", "bo"), ("bo", "ann"))
  var before = introduced()
  expect broken_by(owner, before, db => force_exclusion(edit db, owner, other)) == rule
  force_ended(edit before, true)
  expect broken_by(owner, before, db => force_exclusion(edit db, owner, other)) is none
  force_exclusion(edit before, owner, other)
  expect broken_by(owner, before, db => force_choice(edit db, owner, other)) == rule

  // Another rule refuses this first, but a start has only the invariant.
  var after = copy before
  force_ended(edit after, false)
  expect not ruling_out_cuts_ties(before, after)
}

test "no couple is offered twice" {
  rule = "no couple is offered twice"
  expect broken_by("ann", introduced(), db => db.introductions.remove(("ann", "bo"))) == rule
  expect broken_by("mo", introduced(), db => force_introduction(edit db, "fay", "mo")) == rule
}

test "a couple isn't offered again the other way round" {
  var before = introduced()
  for matchmaker in ["fay", "gus"] { force_suggestion(edit before, ("bo", "ann"), matchmaker) }
  made = before.introductions.get(("ann", "bo")) else panic("they were introduced")
  mirrored = Introduction { ..made, first: made.second, second: made.first }
  expect broken_by("mo", before, db => db.introductions.put(("bo", "ann"), mirrored))
    == "no couple is offered twice"

  // That rule is named first, but a start has only the invariant.
  var after = copy before
  after.introductions.put(("bo", "ann"), mirrored)
  expect not couples_are_in_order(before, after)
}

fn force_ended(edit db: State, is_ended: Bool) {
  _ = db.introductions.update(("ann", "bo"), made => { made.is_ended = is_ended })
}

test "only its singles or a removal end an introduction, and that's for good" {
  rule = "only its singles or a removal end an introduction, and that's for good"
  var before = introduced()
  expect broken_by(each("ann", "bo"), before, db => force_ended(edit db, true)) is none
  expect broken_by(each("fay", "hal"), before, db => force_ended(edit db, true)) == rule
  expect broken_by("mo", suggested(), db => {
    force_introduction(edit db, "fay", "gus")
    force_ended(edit db, true)
  }) == rule

  force_person(edit before, "bo", :removed)
  expect broken_by("hal", before, db => force_ended(edit db, true)) is none
  force_ended(edit before, true)
  expect broken_by("ann", before, db => force_ended(edit db, false)) == rule
}

fn force_answers(edit db: State, anns: Answer?, bos: Answer?) {
  _ = db.introductions.update(("ann", "bo"), made => {
    made.first.answer = anns
    made.second.answer = bos
  })
}

test "only a single gives their answer, and it never changes" {
  rule = "only a single gives their answer, and it never changes"
  expect broken_by("ann", introduced(), db => force_answers(edit db, :no, none)) is none
  expect broken_by("ann", introduced(), db => force_answers(edit db, none, :yes)) == rule
  expect broken_by(each("bo", "hal"), introduced(), db => force_answers(edit db, :yes, none))
    == rule

  var declined = introduced()
  force_answers(edit declined, :no, none)
  expect broken_by("ann", declined, db => force_answers(edit db, :yes, none)) == rule
  expect broken_by("ann", declined, db => force_answers(edit db, none, none)) == rule
}

const reminders_rule =
  "a reminder is of an open introduction that's gone unanswered for a week, and isn't repeated"

// `broken_by` makes its change at the start of March 1.
fn introduced_for(time: Duration) -> State {
  var db = introduced()
  made_at = date("2027-03-01").start_of_day() - time
  _ = db.introductions.update(("ann", "bo"), made => { made.made_at = made_at })
  db
}

fn force_reminder(edit db: State, me: Str, them: Str) {
  db.reminded.put((me, them), date("2027-03-01").start_of_day())
}

test "a reminder is of an open introduction that's gone unanswered for a week, and isn't repeated" {
  (me, them) = each(("ann", "bo"), ("bo", "ann"))
  var before = introduced_for(168h)
  expect broken_by("", before, db => force_reminder(edit db, me, them)) is none

  match each(0..7) {
    0 => before = introduced_for(168h - 1ms)
    1 => before = suggested()
    2 if me == "ann" => force_answers(edit before, :yes, none)
    2 => force_answers(edit before, none, :no)
    3 => force_ended(edit before, true)
    4 => force_person(edit before, "bo", :removed)
    5 => before.profiles.remove("ann")
    else => before.reminded.put((me, them), Moment.epoch())
  }

  expect broken_by("", before, db => force_reminder(edit db, me, them)) == reminders_rule
}
