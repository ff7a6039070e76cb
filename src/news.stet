// Mail that tells someone there's something to see, since an introduction may take months. No mail
// names anyone, because a mailbox isn't as private as the site.
import error
import json { Json }
import server/jobs
import server/mail
import server/saved_state { Tx }
import ./mail_settings { Mailer }
import ./member_mail

pub type News = let_in | chosen | introduced | both_said_yes

table headline(news: News) -> Str {
  :let_in        => "The host has let you into the circle"
  :chosen        => "A friend has chosen you as their matchmaker"
  :introduced    => "Two friends think you should meet someone"
  :both_said_yes => "You both said yes"
}

data Letter { person_id: Text, news: News }
Letter is Json { is_saved = true }

data Outbox {}

Outbox is jobs.Queue {
  name = "news"
  Value = Letter
}

// The mail is saved with the change, and sent afterward.
pub fn tell(edit tx: Tx, person_id: Str, news: News) {
  Outbox {}.add(edit tx, person_id, Letter { person_id, news })
}

pub fn send_all() { member_mail.send_all(Outbox {}, try_send) }

fn try_send(mailer: Mailer, job: jobs.Job<Letter>) -> error.Verdict<Text>? {
  Letter { person_id, news } = job.value
  message = try member_mail.compose(mailer, person_id, headline(news))
  mail.try_send_smtp(mailer.relay, job.idempotency_key, message)
}
