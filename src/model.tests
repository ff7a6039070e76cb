// Five members act at random. After each step, their introductions have to be just those of a plain
// model of the brief, which looks at every couple and every pair of matchmakers.
import calls { Seen }
import random
import server/scenarios { TestClient }
import ./account { signed_in }
import ./browsing
import ./circle { Friend, details_of, single }
import ./main { play }
import ./matchmakers
import ./my_profile
import ./people
import ./suggesting

const names: List<Text> = ["Ann", "Bo", "Cy", "Di", "Ed"]

type Move =
  | choose
  | dismiss
  | step_down
  | suggest
  | withdraw
  | rest
  | resume
  | rewrite
  | remove
  | let_in

// Moves that undo things have to be rare, or few couples would ever come due.
table odds(move: Move) -> Int {
  :suggest           => 16
  :choose            => 8
  :resume or :let_in => 6
  :rest or :remove   => 2
  else               => 1
}

const moves: List<Move> = Move.all.flat_map(move => List.filled(odds(move), move))

// People are numbered by their place in `names`.
data Step { move: Move, who: Int, friend: Int, other: Int }

data Model {
  removed: Set<Int> = Set(),
  resting: Set<Int> = Set(),
  chosen: Set<(Int, Int)> = Set(),          // a single and their matchmaker
  suggested: Set<(Int, Int, Int)> = Set(),  // a matchmaker and a couple, both ways round
  introduced: Set<(Int, Int)> = Set(),
}

fn Model.is_looking(self, who: Int) -> Bool { not @removed.has(who) and not @resting.has(who) }

fn Model.allows(self, step: Step) -> Bool {
  Step { move, who, friend, other } = step
  if @removed.has(who) { return move is :remove | :let_in }
  match move {
    :choose => not @removed.has(friend)
    :withdraw => @suggested.has((who, friend, other))
    :suggest => @chosen.has((friend, who))
      and @is_looking(friend)
      and @is_looking(other)
      and not @suggested.has((who, friend, other))
    else => true
  }
}

fn Model.apply(edit self, step: Step) {
  Step { move, who, friend, other } = step
  both_ways = [(who, friend, other), (who, other, friend)]
  match move {
    :choose => _ = @chosen.add((who, friend))
    :dismiss => _ = @chosen.swap_remove((who, friend))
    :step_down => _ = @chosen.swap_remove((friend, who))
    :suggest => for entry in both_ways { _ = @suggested.add(entry) }
    :withdraw => for entry in both_ways { _ = @suggested.swap_remove(entry) }
    :rest => _ = @resting.add(who)
    :resume => _ = @resting.swap_remove(who)
    :remove => _ = @removed.add(who)
    :let_in => _ = @removed.swap_remove(who)
    :rewrite => {
      _ = @resting.swap_remove(who)
      for matchmaker in 0..names.size { _ = @chosen.swap_remove((who, matchmaker)) }
    }
  }

  for one in 0..names.size {
    for two in 0..names.size {
      if @should_meet(one, two) { _ = @introduced.add((one, two)) }
    }
  }
}

fn Model.should_meet(self, one: Int, two: Int) -> Bool {
  if not @is_looking(one) or not @is_looking(two) { return false }
  for ones in 0..names.size {
    for twos in 0..names.size {
      if ones != twos and @backs(ones, one, two) and @backs(twos, two, one) { return true }
    }
  }

  false
}

fn Model.backs(self, matchmaker: Int, friend: Int, other: Int) -> Bool {
  not @removed.has(matchmaker)
    and @chosen.has((friend, matchmaker))
    and @suggested.has((matchmaker, friend, other))
}

fn send(step: Step, edit everyone: List<Friend>, host: TestClient) {
  (me, friend, other) =
    (copy everyone[step.who], copy everyone[step.friend], copy everyone[step.other])
  match step.move {
    :choose => me.choose(friend)
    :dismiss => me.client.send(Server.matchmakers.dismiss(friend.id))
    :step_down => me.client.send(Server.browsing.step_down(friend.id))
    :suggest => me.suggest(friend, other, "Why not?")
    :withdraw =>
      me.client.send(Server.suggesting.withdraw(friend.id, other.id, Seen.of("Why not?")))
    :rest | :resume => me.client.send(Server.my_profile.set_break(step.move is :rest))
    :remove => host.send(Server.people.remove(me.id))
    :let_in => {
      host.send(Server.people.let_in(me.id))
      if me.offers() fails _ { everyone[step.who].client = signed_in(names[step.who]) }
    }
    :rewrite => {
      me.client.send(Server.my_profile.delete())
      me.client.send(Server.my_profile.create(details_of("me")))
    }
  }
}

test "the server makes just the introductions that the brief calls for" with scenarios {
  set_time_limit(5m)
  seed = each(0..20)
  play(() => {
    host = signed_in("host")
    var everyone = names.map(name => single(name)), model = Model {}
    var rng = random.new(u64(seed)), order = [0, 1, 2, 3, 4]

    // This goes on until seven of the ten couples have met. The model lists each both ways round.
    while model.introduced.size < 14 {
      rng.shuffle(edit order)
      step = Step {
        move: moves[rng.below(moves.size)],
        who: order[0],
        friend: order[1],
        other: order[2],
      }

      expect (send(step, edit everyone, host) fails _) != model.allows(step)
      if not model.allows(step) { continue }
      model.apply(step)
      expect_same_introductions(model, everyone)
    }
  })
}

fn expect_same_introductions(model: Model, everyone: [Friend]) {
  for who, friend in everyone {
    if model.removed.has(who) { continue }
    var expected = List<Text>()
    for other, name in names {
      if model.introduced.has((who, other)) { expected.push(name) }
    }

    expect friend.offers().map(it => it.other.name).sorted() == expected
  }
}
