// Mail that tells someone there's something to see, since an introduction may take months. No mail
// names anyone, because a mailbox isn't as private as the site.
import error
import json { Json }
import smtp
import server/jobs
import server/mail
import server/saved_state { Tx }
import ./mail_settings { Mailer }
import ./state { database }

pub type News = let_in | chosen | introduced | both_said_yes

table headline(news: News) -> Str {
  :let_in        => "The host has let you into the circle"
  :chosen        => "A friend has chosen you as their matchmaker"
  :introduced    => "Two friends think you should meet someone"
  :both_said_yes => "You both said yes"
}

data Letter { person_id: Text, news: News }
Letter is Json { is_saved = true }

data Outbox {}

Outbox is jobs.Queue {
  name = "news"
  Value = Letter
}

// The mail is saved with the change, and sent afterward.
pub fn tell(edit tx: Tx, person_id: Str, news: News) {
  Outbox {}.add(edit tx, person_id, Letter { person_id, news })
}

// Sends the mail until the server stops. account_mail.stet logs what's wrong with the settings.
pub fn send_all() {
  mailer = mail_settings.mailer() catch _ { return }
  site_url = mail_settings.site_url() catch _ { return }
  Outbox {}.run_calls(database, :one_peer, job => send(mailer, site_url, job))
}

// If this fails, it's called again later.
fn send(mailer: Mailer, site_url: Href, job: jobs.Job<Letter>) {
  Letter { person_id, news } = job.value
  message = compose(mailer, site_url, person_id, headline(news)) else return
  jobs.require_sent(mail.try_send_smtp(mailer.relay, job.idempotency_key, message))
}

// Returns none if their account is gone or disabled.
pub fn compose(mailer: Mailer, site_url: Href, person_id: Str, subject: Str) -> smtp.Mail? {
  account = try database.members().get(person_id)
  if account.disabled { return none }
  address = smtp.Address.parse_international(account.name)
    else fail jobs.give_up(error.other("bad address"))
  smtp.Mail {
    sender: smtp.Mailbox { name: "Two Friends Thought So", address: mailer.sender },
    to: [smtp.Mailbox { name: "", address }],
    subject,
    text: "{subject}.\n\nTake a look: {site_url}\n",
  }
}
