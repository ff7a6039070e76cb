// Mail that tells someone there's something to see, since an introduction may take months. No mail
// names anyone, because a mailbox isn't as private as the site.
import error
import json { Json }
import smtp
import server/jobs
import server/mail
import server/saved_state { Tx }
import ./mail_settings { Mailer }
import ./state { database }

pub type News = let_in | chosen | introduced | both_said_yes

table headline(news: News) -> Str {
  :let_in        => "The host has let you into the circle"
  :chosen        => "A friend has chosen you as their matchmaker"
  :introduced    => "Two friends think you should meet someone"
  :both_said_yes => "You both said yes"
}

data Letter { person_id: Text, news: News }
Letter is Json { is_saved = true }

data Outbox {}

Outbox is jobs.Queue {
  name = "news"
  Value = Letter
}

// The mail is saved with the change, and sent afterward.
pub fn tell(edit tx: Tx, person_id: Str, news: News) {
  Outbox {}.add(edit tx, person_id, Letter { person_id, news })
}

// Sends the mail until the server stops. account_mail.stet logs what's wrong with the settings.
pub fn send_all() {
  mailer = mail_settings.mailer() catch _ { return }
  site_url = mail_settings.site_url() catch _ { return }
  Outbox {}.run_calls(
    database,
    :one_peer,
    job => send(mailer, site_url, job),
    options: wait_for_relay,
  )
}

// If this fails, it's called again later.
fn send(mailer: Mailer, site_url: Href, job: jobs.Job<Letter>) {
  Letter { person_id, news } = job.value
  message = compose(mailer, site_url, person_id, headline(news)) else return
  require_sent(mail.try_send_smtp(mailer.relay, job.idempotency_key, message), job.added_at)
}

// By default a queue gives up three days after a first failure, even if the server was off since.
pub const wait_for_relay = jobs.Options { give_up: :not_ever }

// Such a queue would also go on trying a mail that's been refused, so this drops those.
pub fn require_sent(verdict: error.Verdict<Text>, queued_at: Moment) {
  match verdict {
    :give_up(e, _) => fail jobs.give_up(e)

    // A refusal such as 554 may only mean a sending limit or a wrong setting, so it gets some time.
    :retry(e) if is_refusal(e) and Clock.now() >= queued_at + 72h => fail jobs.give_up(e)
    else => jobs.require_sent(verdict)
  }
}

// Only its words tell such a refusal from a mail that's been put off.
fn is_refusal(e: error.Error) -> Bool { e.reason.text().starts_with("the mail was refused") }

// Returns none if their account is gone or disabled.
pub fn compose(mailer: Mailer, site_url: Href, person_id: Str, subject: Str) -> smtp.Mail? {
  account = try database.members().get(person_id)
  if account.disabled { return none }
  address = smtp.Address.parse_international(account.name)
    else fail jobs.give_up(error.other("bad address"))
  smtp.Mail {
    sender: smtp.Mailbox { name: "Two Friends Thought So", address: mailer.sender },
    to: [smtp.Mailbox { name: "", address }],
    subject,
    text: "{subject}.\n\nTake a look: {site_url}\n",
  }
}
