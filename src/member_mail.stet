// What news and reminders share: the form of a mail to a member, and how a queue of them is sent.
import error
import smtp
import server/jobs
import ./mail_settings { Mailer }
import ./state { database }

// Returns none if their account is gone or disabled.
pub fn compose(mailer: Mailer, person_id: Str, subject: Str) -> smtp.Mail? {
  account = try database.members().get(person_id)
  if account.disabled { return none }
  address = smtp.Address.parse_international(account.name)
    else fail jobs.give_up(error.other("bad address"))
  smtp.Mail {
    sender: smtp.Mailbox { name: "Two Friends Thought So", address: mailer.sender },
    to: [smtp.Mailbox { name: "", address }],
    subject,
    text: "{subject}.\n\nTake a look: {mailer.site_url}\n",
  }
}

// Sends a queue's mail until the server stops. `try_send` makes one try, and returns none if the
// mail is no longer wanted. Each waits for the relay, or for the settings to be put right, however
// long that takes.
pub fn send_all<Q: jobs.Queue>(
  queue: Q,
  try_send: concurrent fn(Mailer, jobs.Job<Q.Value>) -> error.Verdict<Text>? fails error.Error,
) {
  mailer = mail_settings.mailer() else return

  // By default a queue gives up three days after a first failure, even if the server was off since.
  options = jobs.Options { give_up: :not_ever }
  queue.run_calls(database, :one_peer, job => {
    if try_send(mailer, job) is some(verdict) { require_sent(verdict, job.added_at) }
  }, options: options)
}

// A queue that never gives up would go on trying a mail that's been refused, so this drops those.
fn require_sent(verdict: error.Verdict<Text>, queued_at: Moment) {
  match verdict {
    :give_up(e, _) => fail jobs.give_up(e)

    // A refusal such as 554 may only mean a sending limit or a wrong setting, so it gets some time.
    :retry(e) if is_refusal(e) and Clock.now() >= queued_at + 72h => fail jobs.give_up(e)
    else => jobs.require_sent(verdict)
  }
}

// Only its words tell such a refusal from a mail that's been put off.
fn is_refusal(e: error.Error) -> Bool { e.reason.text().starts_with("the mail was refused") }
