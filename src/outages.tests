// Every kind of mail is left waiting, and then the relay and the server fail in various ways.
import random
import server/scenarios {
  Checkpoint, PeerResponse, checkpoint, kill, power_loss, send_sigterm, set_peer, start, wait,
}
import ./helpers/accounts { id_of, joined, signed_in }
import ./helpers/circle { Cast, introduced_cast, single }
import ./helpers/mailbox { once_mail_has_gone, subjects_to }
import ./helpers/scene { play }
import ./people

// Who is owed a mail, and its subject.
const owed: List<(Text, Text)> = [
  ("Ann", "An introduction is waiting for your answer"),
  ("Bo", "An introduction is waiting for your answer"),
  ("Cy", "Two friends think you should meet someone"),
  ("Cy", "You both said yes"),
  ("Di", "Two friends think you should meet someone"),
  ("Mo", "A friend has chosen you as their matchmaker"),
  ("Wes", "The host has let you into the circle"),
]

// The relay responds in this way from the checkpoint on, as all that's `owed` falls due.
fn leave_mail_waiting(response: PeerResponse) -> Checkpoint {
  (Cast { fay, gus, mo, .. }, cy, di, _) =
    (introduced_cast(), single("Cy"), single("Di"), joined("Wes"))
  cy.choose(fay)
  di.choose(gus)
  fay.suggest(cy, di)
  wait(24h * 7 - 1h)
  since = once_mail_has_gone()
  set_peer("smtp", response)

  gus.suggest(di, cy)
  cy.answer(di, :yes)
  di.answer(cy, :yes)
  cy.choose(mo)
  host = signed_in("host")
  host.send(Server.people.let_in(id_of(host, "Wes")))
  wait(2h)
  since
}

fn delivered(since: Checkpoint) -> List<(Text, Text)> {
  names: List<Text> = ["Ann", "Bo", "Cy", "Di", "Fay", "Gus", "Mo", "Wes", "host"]
  names.flat_map(name => subjects_to(name, since).map(it => (copy name, copy it))).sorted()
}

// None of these takes a mail, or refuses one for good. 530 asks for a login.
const outages: List<PeerResponse> = [:down, :status(421), :status(451), :status(452), :status(530)]

const lengths: List<Duration> = [5s, 1h, 96h, 24h * 40, 24h * 400]

test "whatever outages there have been, each mail goes once, within a day of their end"
    with scenarios {
  set_time_limit(3m)
  seed = each(0..8)
  play(() => {
    var rng = random.new(u64(seed))
    since = leave_mail_waiting(outages[seed % outages.size])
    for _ in 0..4 {
      match rng.below(5) {
        0 => kill()
        1 => power_loss()
        2 => send_sigterm()

        // A short one may fall between two tries.
        else => set_peer("smtp", outages[rng.below(outages.size)], optional: true)
      }

      wait(lengths[rng.below(lengths.size)])
      if not scenarios.program_is_running() { start([]) }
      wait(5s)
    }

    set_peer("smtp", :ok)
    for time in [24h, 24h * 31] {
      wait(time)
      expect delivered(since) == owed
    }
  })
}

// A 554 may only mean a sending limit or a wrong setting, so it's tried for three days.
test "a mail that the relay refuses for good is dropped" with scenarios {
  (code, time, is_dropped) =
    each((550, 1m, true), (553, 1m, true), (554, 68h, false), (554, 74h, true))
  play(() => {
    since = leave_mail_waiting(:status(code))
    wait(time)
    set_peer("smtp", :ok)
    kill()
    start([])
    wait(24h)
    expect delivered(since) == if is_dropped { [] } else { owed }
  })
}
