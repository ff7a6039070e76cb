// A member's first screen: their introductions, or else what they could do next.
import icons
import ../../src/browsing
import ../../src/introduction { Offer, Stage }
import ../../src/introductions
import ../../src/matchmakers
import ../../src/my_profile
import ./offer_views { OpenOffer, PastOffer }
import ./parts { Empty, Heading }

pub view MemberHome() {
  live offers = Server.introductions.mine()

  <Heading title="Introductions">"Each one took two friends, thinking the same thing."</Heading>
  if @offers is some(offers) { <Offers offers={offers}/> }
}

view Offers(offers: [Offer]) {
  live past = offers.filter(it => it.card is none)

  if @past.size == offers.size { <NextStep/> }
  for offer in offers.sorted_by(it => urgency(it.stage)) key offer.other.id {
    if offer.card is some(card) { <OpenOffer offer={offer} card={card}/> }
  }
  if not @past.is_empty() {
    <section>
      <h2>"Past introductions"</h2>
      <ul class="list">
        for offer in @past key offer.other.id { <PastOffer offer={offer}/> }
      </ul>
    </section>
  }
}

table urgency(stage: Stage) -> Int {
  :to_answer     => 0
  :both_said_yes => 1
  else           => 2
}

view NextStep() {
  live own = Server.my_profile.get()
  live my_matchmakers = Server.matchmakers.list()

  (some(profile), some(friends)) = (@own, @my_matchmakers) else return

  if profile is none {
    <NotSingle/>
  } else if profile?.is_on_break == true {
    <Empty icon={icons.coffee} title="You're on a break">
      <p>"Any new introductions will wait until you're back."</p>
      <a class="button" href="/profile">"Go to my profile"</a>
    </Empty>
  } else if friends.chosen.is_empty() {
    <Empty icon={icons.users_round} title="Who knows you best?">
      <p>"Your profile is ready. Now choose the friends who may look on your behalf."</p>
      <a class="button primary" href="/matchmakers">"Choose my matchmakers"</a>
    </Empty>
  } else {
    <Empty icon={icons.mailbox} title="Leave it to your friends">
      <p>
        "You have {friends.chosen.size.with_noun("matchmaker", "matchmakers")}. When a friend of yours and a friend of someone else's both think of the two of you, it will show up here, and we'll email you."
      </p>
    </Empty>
  }
}

view NotSingle() {
  live friends = Server.browsing.friends()
  live count = @friends?.size else 0

  <div class="columns">
    <Empty icon={icons.pen_line} title="Single?">
      <p>"Write a short profile, and choose the friends who may look on your behalf."</p>
      <a class="button" class.primary={@count == 0} href="/profile">"Write my profile"</a>
    </Empty>
    <Empty icon={icons.binoculars} title="Here for a friend?">
      if @count == 0 {
        <p>"You don't need a profile. Ask them to choose you as their matchmaker."</p>
      } else {
        <p>"{@count.with_noun("friend has", "friends have")} chosen you as their matchmaker."</p>
        <a class="button primary" href="/friends">"Start matchmaking"</a>
      }
    </Empty>
  </div>
}
