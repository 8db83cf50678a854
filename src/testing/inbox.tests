// Reads the mail that the relay has been given.
import server/scenarios { Checkpoint, wait }

// Lets the mail go out, and returns the name in each recipient's address, sorted.
pub fn mailed(since: Checkpoint) -> List<Text> {
  wait(5s)
  since.outgoing_calls("MAIL").map(mail => copy mail.text.trim_prefix("MAIL ").cut('@').0).sorted()
}

pub fn subjects(since: Checkpoint, name: Str) -> List<Text> {
  since.outgoing_calls("MAIL {name}@example.com").map(mail => mail.header("subject"))
}
