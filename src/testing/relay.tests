// Makes trouble for the mail.
import server/scenarios { Behavior, PeerResponse, move_clock, set_peer_behavior, wait }

// Each mail that's waiting has one more try, and fails if the relay doesn't take it.
pub fn pass_three_days() {
  move_clock(72h)
  wait(6m)
}

pub table RelayState | response: PeerResponse {
  working            | :ok
  down               | :down
  refusing           | :status(550)
  silent             | :drop
  slow               | :slow(20s)
}

// Has the relay answer mail for this one address with this status.
pub fn decline_mail_to(address: Str, status: Int) {
  set_peer_behavior("smtp", Behavior { response: :status(status), path: address })
}

// What a relay says, from its greeting to its answer to a mail's last line.
pub const conversation: List<Text> = [
  "220 relay",
  "250-relay\r\n250 STARTTLS",
  "220 go ahead",
  "250 relay",
  "250 sender ok",
  "250 recipient ok",
  "354 go ahead",
  "250 taken",
]
