// Reading the mail that a scene's people have been sent.
import server/scenarios { Checkpoint, becomes_true, checkpoint, last_as_reply, wait }

pub fn address_of(name: Str) -> Text { "{name.lower_ascii().replace(" ", ".")}@example.com" }

pub fn mailed_code(name: Str, since: Checkpoint) -> Text { code_sent_to(address_of(name), since) }

// Returns the code in the newest mail there, which starts with that or with a link that ends in it.
pub fn code_sent_to(address: Str, since: Checkpoint) -> Text {
  to_them: Text = "MAIL {address}"
  expect becomes_true(20s, () => not since.outgoing_calls(to_them).is_empty())
  line = copy last_as_reply(since.outgoing_calls(to_them)).body.lines()[0]
  Text(line.cut('#').1 else line)
}

// The first line of each mail that they've been sent.
pub fn mail_to(name: Str, since: Checkpoint) -> List<Text> {
  wait(1m)
  since.outgoing_calls("MAIL {address_of(name)}")
    .map(sent => Text(last_as_reply([copy sent]).body.lines()[0]))
}

pub fn once_mail_has_gone() -> Checkpoint {
  wait(1m)
  checkpoint()
}

// The subject of each mail that they've had so far. Unlike `mail_to`, this lets no time pass.
pub fn subjects_to(name: Str, since: Checkpoint) -> List<Text> {
  since.outgoing_calls("MAIL {address_of(name)}").map(sent => sent.header("subject"))
}

// How many reminders each has had.
pub fn reminded(names: [Text], since: Checkpoint) -> List<Int> {
  subject = "An introduction is waiting for your answer"
  names.map(name => subjects_to(name, since).count(it => it == subject))
}
