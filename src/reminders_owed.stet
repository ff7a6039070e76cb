// Who is owed a reminder, and when. reminder_mail.stet sends the mail.
part of state

pub fn State.reminder_times(self) -> store.Times<Couple> {
  @introductions.times(it => it.reminders)
}

// Whether each is still wanted is judged as it's sent, since a mail can wait in the queue.
pub fn State.queue_reminders(edit self, edit tx: Tx, couple: Couple) {
  made = @introductions.get(couple) else panic("an introduction is never deleted")
  @introductions.put(couple, Introduction { ..made, are_reminders_queued: true })
  reminder_mail.queue(edit tx, couple.0, couple.1)
  reminder_mail.queue(edit tx, couple.1, couple.0)
}

// This mustn't look at the other's answer. If their no spared me a reminder, I could tell that
// they'd said it.
pub fn State.needs_reminder(self, me: Str, them: Str) -> Bool {
  claim every now: Moment {
    if @is_valid() and @is_owed_reminder(me, them, now) { result }
  }

  couple = couple_of(me, them)
  made = @introductions.get(couple) else return false
  not @has_ended(couple, made)
    and made.own_side(couple, me).answer is none
    and not @reminded.has((me, them))
}

// Returns whether the mail may go. The clock may have been put back since it was queued.
pub fn State.mark_reminded(edit self, tx: Tx, me: Str, them: Str) -> Bool {
  claim if result {
    (old self).is_owed_reminder(me, them, tx.now) and @reminded.has((me, them))
  }

  claim if old (@is_valid() and @is_owed_reminder(me, them, tx.now)) { result }
  claim @reminded.differs_only_at(old @reminded, (me, them))

  made = @introductions.get(couple_of(me, them)) else return false
  if tx.now < made.reminders_due_at() or not @needs_reminder(me, them) { return false }
  @reminded.insert((me, them), tx.now)
  true
}

pub fn State.unmark_reminded(edit self, me: Str, them: Str) { @reminded.remove((me, them)) }
