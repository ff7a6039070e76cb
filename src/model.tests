// Five members act at random. After each step, what they're shown has to be just what a plain model
// of the brief says, which looks at every couple and every pair of suggestions.
import calls
import random
import server/scenarios { Checkpoint, TestClient, checkpoint, wait }
import ./browsing
import ./helpers/accounts { signed_in }
import ./helpers/circle { Friend, details_of, single }
import ./helpers/mailbox { reminded }
import ./helpers/scene { date, play }
import ./introduction { Answer, Stage }
import ./introductions
import ./people
import ./profile { Age, AgeRange, Details, Gender }
import ./suggesting

const names: List<Text> = ["Ann", "Bo", "Cy", "Di", "Ed"]
const numbers: List<Int> = [0, 1, 2, 3, 4]

type Move =
  | choose
  | dismiss
  | step_down
  | suggest
  | reword
  | withdraw
  | say_yes
  | say_no
  | end
  | rest
  | resume
  | delete_profile
  | write_profile
  | remove
  | let_in
  | rule_out
  | lift
  | edit_profile
  | next_day

// Moves that undo things have to be rare, or few couples would ever come due.
table odds(move: Move) -> Int {
  :suggest                             => 20
  :choose or :lift                     => 10
  :resume or :write_profile or :let_in => 6
  :reword or :withdraw or :say_yes or :edit_profile or :next_day => 3
  :rest or :remove or :rule_out        => 2
  else                                 => 1
}

const moves: List<Move> = Move.all.flat_map(move => List.filled(odds(move), move))

// People are numbered by their place in `names`. No two steps have the same reason.
data Step { move: Move, who: Int, friend: Int, other: Int, reason: Text, traits: Traits }

// What wishes go by. They turn 34 on that day of March, and by default they already have.
data Traits {
  birthday: Int = 0,
  gender: Gender = :woman,
  seeking: List<Gender> = [:woman, :man],
  youngest: Age? = none,
  oldest: Age? = none,
  is_firm: Bool = false,
}

const last_day = 20  // so that no session runs out

fn random_traits(edit rng: random.Rng, day: Int) -> Traits {
  Traits {
    birthday: min(day + 1 + rng.below(3), last_day),
    gender: if rng.below(2) == 0 { :woman } else { :man },
    seeking: if rng.below(4) == 0 { [:woman] } else { [:woman, :man] },
    youngest: if rng.below(4) > 0 { 34 } else { none },
    oldest: if rng.below(3) == 0 { 34 } else { none },
    is_firm: rng.below(4) > 0,
  }
}

// ## The model

// `made_for` has those of the couple who had chosen the author when it was made.
data Note { author: Int, couple: (Int, Int), reason: Text, made_for: List<Int> }

fn Note.is_about(self, one: Int, two: Int) -> Bool {
  @couple == (one, two) or @couple == (two, one)
}

// One single's half of an introduction. If both matchmakers are friends of both singles, either
// reason may be given as that of their own friend.
data Half {
  reasons: (Text, Text),
  may_swap: Bool,
  made_on: Int,
  answer: Answer? = none,
  is_over: Bool = false,
  is_reminded: Bool = false,
}

data Model {
  removed: Set<Int> = Set(),
  resting: Set<Int> = Set(),
  without_profile: Set<Int> = Set(),
  chosen: Set<(Int, Int)> = Set(),        // a single and their matchmaker
  notes: List<Note> = [],                 // the suggestions, oldest first
  halves: Map<(Int, Int), Half> = Map(),  // by the single, and whom they've met
  ruled_out: Set<(Int, Int)> = Set(),     // by whom, and who
  traits: List<Traits> = List.filled(names.size, Traits {}),
  day: Int = 0,  // the last day of March whose noon has passed
}

fn Model.fits(self, them: Int, me: Int) -> Bool {
  (mine, theirs) = (@traits[me], @traits[them])
  age = if @day >= theirs.birthday { 34 } else { 33 }
  mine.seeking.has(theirs.gender) and (mine.youngest else 0) <= age <= (mine.oldest else 999)
}

fn Model.clash(self, one: Int, two: Int) -> Bool {
  [(one, two), (two, one)].any(((me, them)) => @traits[me].is_firm and not @fits(them, me))
}

fn Model.sees(self, viewer: Int, who: Int) -> Bool {
  @is_looking(who) and not @ruled_out.has((who, viewer))
}

fn Model.is_single(self, who: Int) -> Bool {
  not @removed.has(who) and not @without_profile.has(who)
}

fn Model.is_looking(self, who: Int) -> Bool { @is_single(who) and not @resting.has(who) }

fn Model.acts_for(self, matchmaker: Int, friend: Int) -> Bool {
  not @removed.has(matchmaker) and @chosen.has((friend, matchmaker))
}

fn Model.counts_for(self, note: Note, friend: Int) -> Bool {
  is_on_hold = not @sees(note.author, note.couple.0) or not @sees(note.author, note.couple.1)
  note.made_for.has(friend) and @acts_for(note.author, friend) and not is_on_hold
}

fn Step.concerns(self, note: Note) -> Bool {
  note.author == @who and note.is_about(@friend, @other)
}

fn Model.allows(self, step: Step) -> Bool {
  Step { move, who, friend, other, .. } = step
  if @removed.has(who) { return move is :remove | :let_in | :next_day }
  has_suggested = @notes.any(note => step.concerns(note))
  match move {
    :choose => @is_single(who) and not @removed.has(friend) and not @ruled_out.has((who, friend))
    :rule_out => not @removed.has(other)
    :suggest =>
      @acts_for(who, friend) and @sees(who, friend) and @sees(who, other) and not has_suggested
    :reword | :withdraw => has_suggested
    :say_yes | :say_no => @is_single(who)
      and @is_single(other)
      and @halves.get((who, other)) is some(half)
      and half.answer is none
      and not half.is_over
    :end => @halves.has((who, other))
    :rest | :resume | :edit_profile => @is_single(who)
    :write_profile => not @is_single(who)
    :dismiss | :step_down | :delete_profile | :remove | :let_in | :lift | :next_day => true
  }
}

fn Model.apply(edit self, step: Step) {
  Step { move, who, friend, other, reason, traits } = step
  match move {
    :choose => _ = @chosen.add((who, friend))
    :dismiss => _ = @chosen.swap_remove((who, friend))
    :step_down => _ = @chosen.swap_remove((friend, who))
    :suggest => {
      made_for = [friend, other].filter(it => @acts_for(who, it))
      @notes.push(Note { author: who, couple: (friend, other), reason, made_for })
    }
    :reword => for edit note in @notes {
      if step.concerns(note) { note.reason = reason }
    }
    :withdraw => @notes.retain(note => not step.concerns(note))
    :say_yes | :say_no => if edit @halves.get((who, other)) is some(half) {
      half.answer = if move is :say_yes { :yes } else { :no }
    }
    :end => @end(who, other)
    :rule_out => {
      _ = @ruled_out.add((who, other))
      _ = @chosen.swap_remove((who, other))
      @end(who, other)
    }
    :lift => _ = @ruled_out.swap_remove((who, other))
    :edit_profile => @traits[who] = traits
    :next_day => @pass_day()
    :rest => _ = @resting.add(who)
    :resume => _ = @resting.swap_remove(who)
    :delete_profile => {
      _ = @without_profile.add(who)
      @traits[who] = Traits {}
      _ = @resting.swap_remove(who)
      for matchmaker in 0..names.size { _ = @chosen.swap_remove((who, matchmaker)) }
      @end_all_of(who)
    }
    :write_profile => _ = @without_profile.swap_remove(who)
    :remove => {
      _ = @removed.add(who)
      @end_all_of(who)
    }
    :let_in => _ = @removed.swap_remove(who)
  }

  for one in 0..names.size {
    for two in 0..names.size {
      if not @halves.has((one, two)) and @half_due(one, two) is some(half) {
        @halves[(one, two)] = half
      }
    }
  }
}

fn Model.pass_day(edit self) {
  @day += 1
  for _, edit half in @halves {
    if @day == half.made_on + 7 and half.answer is none and not half.is_over {
      half.is_reminded = true
    }
  }
}

fn Model.end(edit self, one: Int, two: Int) {
  for pair in [(one, two), (two, one)] {
    if edit @halves.get(pair) is some(half) { half.is_over = true }
  }
}

fn Model.end_all_of(edit self, who: Int) {
  for (one, two), edit half in @halves {
    if one == who or two == who { half.is_over = true }
  }
}

// The reasons are those of the first two suggestions that are enough.
fn Model.half_due(self, me: Int, them: Int) -> Half? {
  if not @is_looking(me) or not @is_looking(them) { return none }
  if @ruled_out.has((me, them)) or @ruled_out.has((them, me)) or @clash(me, them) { return none }
  notes = @notes.filter(note => note.is_about(me, them))
  for count in 0..=notes.size {
    for mine in notes[..count] {
      for theirs in notes[..count] {
        if mine.author != theirs.author and @counts_for(mine, me) and @counts_for(theirs, them) {
          may_swap = @counts_for(mine, them) and @counts_for(theirs, me)
          return Half { reasons: (mine.reason, theirs.reason), may_swap, made_on: @day }
        }
      }
    }
  }

  none
}

fn Model.stage(self, me: Int, them: Int) -> Stage {
  (mine, theirs) = (@halves.get((me, them))?.answer, @halves.get((them, me))?.answer)
  if mine == :no { return :you_said_no }
  if mine == :yes and theirs == :no { return :they_said_no }
  if not @is_single(me) or not @is_single(them) { return :lapsed }
  if @halves.get((me, them))?.is_over == true { return :lapsed }
  if mine is none { return :to_answer }
  if theirs is none { :waiting } else { :both_said_yes }
}

// ## The server

fn send(step: Step, edit everyone: List<Friend>, host: TestClient, model: Model) {
  (me, friend, other) =
    (copy everyone[step.who], copy everyone[step.friend], copy everyone[step.other])
  seen = model.notes.first_where(note => step.concerns(note))?.reason else "A guess"
  match step.move {
    :choose => me.choose(friend)
    :dismiss => me.dismiss(friend)
    :step_down => me.step_down(friend)
    :suggest => me.suggest(friend, other, step.reason)
    :reword => me.reword(friend, other, seen, step.reason)
    :withdraw => me.withdraw(friend, other, seen)
    :say_yes => me.answer(other, :yes)
    :say_no => me.answer(other, :no)
    :end => me.end(other)
    :rule_out => me.rule_out(other)
    :lift => me.lift(other)
    :edit_profile => me.edit_profile(it => {
      Traits { birthday, gender, seeking, youngest, oldest, is_firm } = step.traits
      born = date("1993-03-{birthday.zero_pad(2)}")
      it = Details { ..it, born, gender, seeking, ages: AgeRange { youngest, oldest }, is_firm }
    })
    :next_day => wait(24h + 1m)  // The minute is for any reminders to go.
    :rest => me.take_break()
    :resume => me.end_break()
    :delete_profile => me.delete_profile()
    :write_profile => me.write_profile(details_of(names[step.who]))
    :remove => host.send(Server.people.remove(me.id))
    :let_in => {
      host.send(Server.people.let_in(me.id))
      if me.offers() fails _ { everyone[step.who].client = signed_in(names[step.who]) }
    }
  }
}

test "the server shows just the introductions and suggestions that the brief calls for"
    with scenarios {
  set_time_limit(5m)
  seed = each(0..20)
  play(() => {
    (host, since) = (signed_in("host"), checkpoint())
    var everyone = names.map(name => single(name)), model = Model {}
    var rng = random.new(u64(seed)), order = numbers, step_count = 0

    // This goes on until seven of the ten couples have met.
    while model.halves.size < 14 {
      rng.shuffle(edit order)
      step_count += 1
      step = Step {
        move: moves[rng.below(moves.size)],
        who: order[0],
        friend: order[1],
        other: order[2],
        reason: "Reason {step_count}",
        traits: random_traits(edit rng, model.day),
      }

      if step.move is :next_day and model.day == last_day { continue }
      wait(1s)
      expect (send(step, edit everyone, host, model) fails _) != model.allows(step)
      if not model.allows(step) { continue }
      model.apply(step)
      expect host.send(Server.introductions.count()) * 2 == model.halves.size
      if step.move is :next_day { expect_same_reminders(model, since) }
      for who, friend in everyone {
        if model.removed.has(who) { continue }
        expect_same_introductions(model, who, friend)
        expect_same_suggestions(model, who, friend)
        if who == step.who { expect_same_list(model, who, friend) }
        if model.acts_for(who, step.friend) and model.sees(who, step.friend) {
          expect_same_board(model, who, step.friend, everyone)
        }
      }
    }

    // After another week, every reminder has fallen due.
    wait(24h * 7 + 1m)
    for _ in 0..7 { model.pass_day() }
    expect_same_reminders(model, since)
  })
}

fn expect_same_reminders(model: Model, since: Checkpoint) {
  expect reminded(names, since)
    == numbers.map(who => model.halves.count((key, half) => key.0 == who and half.is_reminded))
}

fn expect_same_introductions(model: Model, who: Int, friend: Friend) {
  offers = friend.offers()
  expect offers.size == model.halves.count((key, _) => key.0 == who)
  for other, name in names {
    half = model.halves.get((who, other)) else continue
    offer = offers.first_where(it => it.other.name == name) else panic("an introduction is missing")
    reasons = (offer.my_friends_reason, offer.their_friends_reason)
    expect reasons == half.reasons or (half.may_swap and (reasons.1, reasons.0) == half.reasons)

    stage = model.stage(who, other)
    expect offer.stage == stage and offer.has_ended == half.is_over
    expect offer.card?.about
      == if stage is :to_answer | :waiting | :both_said_yes {
        some("All about {name}.")
      } else {
        none
      }

    expect offer.contact == if stage is :both_said_yes { some("Ring {name}") } else { none }
  }
}

fn expect_same_suggestions(model: Model, who: Int, friend: Friend) {
  listed = friend.client.send(Server.suggesting.mine())
  notes = model.notes.filter(note => note.author == who).reversed()
  expect listed.map(it => Text(it.reason)) == notes.map(note => note.reason)
  for at, note in notes {
    (one, two) = note.couple
    shown = (listed[at].friend.name, listed[at].other.name)
    expect shown == (names[one], names[two]) or shown == (names[two], names[one])

    is_chosen = model.acts_for(who, one) or model.acts_for(who, two)
    expect listed[at].is_on_hold != (is_chosen and model.sees(who, one) and model.sees(who, two))
    expect listed[at].clashes == (not listed[at].is_on_hold and model.clash(one, two))

    for it in [one, two] {
      is_late = model.acts_for(who, it) and not note.made_for.has(it)
      expect (listed[at].chosen_late_by?.name == names[it]) == is_late
    }
  }
}

fn expect_same_list(model: Model, who: Int, friend: Friend) {
  listed = friend.ruled_out().map(((name, _)) => name)
  expect listed == numbers.filter(it => model.ruled_out.has((who, it))).map(it => names[it])
}

fn expect_same_board(model: Model, who: Int, friend: Int, everyone: [Friend]) {
  board = everyone[who].client.send(Server.browsing.board(everyone[friend].id))
  shown = numbers.filter(it => it != who and it != friend and model.sees(who, it))
  expect board.candidates.map(it => (it.card.name, it.fits_both, it.clashes)) == shown.map(
    it => (names[it], model.fits(it, friend) and model.fits(friend, it), model.clash(it, friend))
  )
}
