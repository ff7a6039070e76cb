import server/scenarios { kill, move_clock, start, wait }
import ./helpers/accounts { number_made }
import ./helpers/circle { Neighbors, neighbors }
import ./helpers/mailbox { mail_to, once_mail_has_gone }
import ./helpers/scene { date, play, wait_until }
import ./profile { AgeRange }

// Bo turns 30 on March 3, and Fay and Gus have suggested him to Ann, who is firm about these ages.
fn suggested_with(ages: AgeRange) -> Neighbors {
  all = neighbors()
  all.bo.edit_profile(it => { it.born = date("1997-03-03") })
  all.ann.edit_profile(it => {
    it.ages = ages
    it.is_firm = true
  })

  all.fay.suggest(all.ann, all.bo)
  all.gus.suggest(all.bo, all.ann)
  all
}

test "a birthday brings an introduction, though nobody does anything" with scenarios {
  play(() => {
    _ = suggested_with(AgeRange { youngest: 30 })
    since = once_mail_has_gone()
    wait_until("2027-03-03", 11h + 59m)
    expect number_made() == 0
    wait_until("2027-03-03", 13h)
    expect since.outgoing_calls("MAIL").size == 2 and number_made() == 1

    wait(48h)
    for name in ["Ann", "Bo"] {
      expect mail_to(name, since) == ["Two friends think you should meet someone."]
    }
  })
}

test "a birthday that the server slept through counts within an hour of its start" with scenarios {
  // On March 1 it's stopped before its first noon.
  stopped_on = each("2027-03-01", "2027-03-02")
  started_at = each(1h, 12h + 30m)
  play(() => {
    _ = suggested_with(AgeRange { youngest: 30 })
    since = once_mail_has_gone()
    wait_until(stopped_on, 10h)
    kill()
    wait_until("2027-03-05", started_at)
    start([])
    wait(59m)
    expect since.outgoing_calls("MAIL").size == 2 and number_made() == 1
  })
}

test "a birthday counts when the clock jumps over it" with scenarios {
  play(() => {
    _ = suggested_with(AgeRange { youngest: 30 })
    move_clock(72h)
    wait(59m)
    expect number_made() == 1
  })
}

test "a birthday doesn't introduce someone who is ruled out" with scenarios {
  play(() => {
    Neighbors { ann, bo, .. } = suggested_with(AgeRange { youngest: 30 })
    bo.rule_out(ann)
    wait_until("2027-03-03", 13h)
    expect number_made() == 0
  })
}

test "growing too old for a firm range doesn't end an introduction" with scenarios {
  play(() => {
    Neighbors { ann, bo, .. } = suggested_with(AgeRange { oldest: 29 })
    wait_until("2027-03-03", 13h)
    ann.answer(bo, :yes)
    expect ann.offers()[0].card?.age == 30 and ann.offers()[0].stage is :waiting
  })
}

test "a birthday still counts after the clock was set ahead and put right" with scenarios {
  play(() => {
    move_clock(720h)
    wait(1h)
    move_clock(-720h)
    _ = suggested_with(AgeRange { youngest: 30 })
    wait_until("2027-03-03", 13h)
    expect number_made() == 1
  })
}
