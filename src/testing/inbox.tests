// Reads the mail that the relay has been given.
import server/scenarios { Checkpoint, Reply, last_as_reply, wait }

// Lets the mail go out, and returns the name in each recipient's address, sorted.
pub fn mailed(since: Checkpoint) -> List<Text> {
  wait(5s)
  since.outgoing_calls("MAIL").map(mail => copy mail.text.trim_prefix("MAIL ").cut('@').0).sorted()
}

pub fn subjects(since: Checkpoint, name: Str) -> List<Text> {
  since.outgoing_calls("MAIL {name}@example.com").map(mail => mail.header("subject"))
}

pub fn last_mail(since: Checkpoint, name: Str) -> Reply {
  last_as_reply(since.outgoing_calls("MAIL {name}@example.com"))
}

pub fn revision_in(subject: Str) -> Int {
  subject.cut_text("revision ").1?.cut(':').0.to_int() else panic("a subject has its revision")
}

pub fn revisions_mailed(since: Checkpoint, name: Str) -> List<Int> {
  subjects(since, name).map(subject => revision_in(subject))
}

// Returns the subject that a first mail about the shoot of 2 March should have.
pub fn subject(revision: Int, headline: Str) -> Text {
  "Shoot of Tue 2 Mar 2027, revision {revision}: {headline}"
}

pub fn correction(revision: Int, headline: Str) -> Text {
  "CORRECTION: {subject(revision, headline)}"
}
