// Mails one reminder to a single who has left an introduction unanswered for a week.
// reminders_owed.stet says who is owed one.
import error
import json { Json }
import server/jobs
import server/mail
import server/rules
import server/saved_state { Tx }
import ./mail_settings { Mailer }
import ./member_mail
import ./state { database }

const headline = "An introduction is waiting for your answer"

data Reminder { single_id: Text, other_id: Text }
Reminder is Json { is_saved = true }

data Outbox {}

Outbox is jobs.Queue {
  name = "reminders"
  Value = Reminder
}

// If the server is off when an introduction is a week old, this catches up as it starts.
pub fn watch() {
  jobs.when_due(
    database,
    db => db.reminder_times(),
    (db, tx, couple) => db.queue_reminders(edit tx, couple),
  )
}

pub fn queue(edit tx: Tx, single_id: Str, other_id: Str) {
  Outbox {}.add(edit tx, single_id, Reminder { single_id, other_id })
}

pub fn send_all() { member_mail.send_all(Outbox {}, try_send) }

fn try_send(mailer: Mailer, job: jobs.Job<Reminder>) -> error.Verdict<Text>? {
  // A reminder names nobody.
  claim before mail.try_send_smtp_if(m: message) {
    message.subject == "An introduction is waiting for your answer"
      and message.text == "{message.subject}.\n\nTake a look: {mailer.site_url}\n"
      and message.html is none
      and every mailbox in message.to { mailbox.name == "" }
  }

  // It only becomes due again if this try marked it, and the relay then didn't take it.
  claim before unmark(me, them) {
    mark(me, them) returned true and last mail.try_send_smtp_if returned :retry(_) | :busy(_)
  }

  claim never uses network except [mail.try_send_smtp_if]

  Reminder { single_id, other_id } = job.value
  if not database.state().needs_reminder(single_id, other_id) { return none }
  message = try member_mail.compose(mailer, single_id, headline)

  // It's marked just before the relay gets its last line, so that a crash or a lost reply can lose
  // it but not repeat it.
  var is_marked = false
  verdict = mail.try_send_smtp_if(mailer.relay, job.idempotency_key, message, () => {
    claim if succeeds and result { mark(single_id, other_id) returned true }

    is_marked = mark(single_id, other_id)
    is_marked
  })

  if is_marked and verdict is :retry(_) | :busy(_) { unmark(single_id, other_id) }
  verdict
}

fn mark(single_id: Str, other_id: Str) -> Bool {
  database.change(rules.no_caller(), (db, tx) => db.mark_reminded(tx, single_id, other_id))
}

fn unmark(single_id: Str, other_id: Str) {
  database.change(rules.no_caller(), (db, _) => db.unmark_reminded(single_id, other_id))
}
