// Sends the mail that's queued in the outbox.
import error
import logging
import settings
import smtp
import tasks
import server/jobs { Queue }
import server/mail
import server/rules
import server/saved_state { Tx }
import ./day { Letter, Revision }
import ./delivery { Delivery }
import ./message
import ./outbox { Outbox, Recipient }
import ./state { State, database }

pub type Mailer { relay: mail.Relay, sender: smtp.Mailbox }

pub fn Mailer.from_settings() -> Mailer {
  address = settings.parsed("MAIL_FROM", smtp.Address.parse, "an email address")
    else fail settings.invalid("MAIL_FROM", "it isn't set")
  name = settings.text("PRODUCTION") else ""
  var relay = mail.relay("SMTP")
  if settings.has("SMTP_LOGIN") { relay = relay.with_login_from_env("SMTP_LOGIN") }
  Mailer { relay, sender: smtp.Mailbox { name: copy Str(name), address } }
}

// How long a mail is retried. The queue itself never gives up, since the sheet wouldn't show that.
const patience = 72h

// Runs until the server stops.
pub fn Mailer.run(self) {
  options = jobs.Options { waits: jobs.doubling(1s, 1m), give_up: :not_ever }
  Outbox {}.run(database, :one_peer, job => @attempt(job), record, options)
}

type Outcome = not_due | accepted | unknown | failed(Revision)

// Tries to send the person the mail that they're due. Fails if it should be tried again.
fn Mailer.attempt(self, job: jobs.Job<Recipient>) -> Outcome {
  to = job.value
  (delivery, letter) = look_up(to)

  // An earlier try was cut off, as by a crash, when the relay may have had the whole mail.
  if delivery.in_flight is not none { return :unknown }
  if not delivery.is_due(letter) { return :not_due }

  email = @write(to, delivery, letter)
  match mail.try_send_smtp_if(@relay, "", email, confirm: () => hand_over(to, letter)) {
    :done(_) => :accepted
    :outcome_unknown(_) => :unknown
    :give_up(reason, _) => give_up(letter, reason)
    :retry(reason) | :busy(reason) => {
      if Clock.now() - job.added_at >= patience { return give_up(letter, reason) }
      take_back(to)
      fail reason
    }
  }
}

fn look_up(to: Recipient) -> (Delivery, Letter) {
  state = database.state()
  (state.delivery(to.date, to.email), state.latest_letter(to.date, to.email))
}

fn Mailer.write(self, to: Recipient, delivery: Delivery, letter: Letter) -> smtp.Mail {
  address = smtp.Address.parse(to.email) else panic("an address is checked as it comes in")
  message.Message { subject, text } = message.compose(to.date, delivery, letter)
  smtp.Mail { sender: @sender, to: [smtp.Mailbox { name: delivery.name, address }], subject, text }
}

// Called just before the line that completes the mail, which is dropped unless this returns true.
// The day may have been revised while the relay was slow, so the letter is checked again.
fn hand_over(to: Recipient, letter: Letter) -> Bool {
  database.change(rules.no_caller(), (state, _) => {
    var delivery = state.delivery(to.date, to.email)
    latest = state.latest_letter(to.date, to.email)
    if letter != latest or not delivery.hand_over(letter) { return false }
    state.deliveries.put((to.date, to.email), delivery)
    true
  })
}

// This is saved even during a shutdown, or the next try would take the mail as possibly sent.
fn take_back(to: Recipient) {
  tasks.uncanceled(5s, () => database.change(rules.no_caller(), (state, _) => {
    var delivery = state.delivery(to.date, to.email)
    if delivery.in_flight is none { return }
    delivery.take_back()
    state.deliveries.put((to.date, to.email), delivery)
  }))
}

fn give_up(letter: Letter, reason: error.Error) -> Outcome {
  logging.warn("gave up on a mail", [("revision", "{letter.revision}"), ("reason", "{reason}")])
  :failed(letter.revision)
}

fn record(edit state: State, edit tx: Tx, to: Recipient, outcome: Outcome) {
  var delivery = state.delivery(to.date, to.email)
  match outcome {
    :not_due => {}
    :accepted => delivery.finish(is_confirmed: true)
    :unknown => delivery.finish(is_confirmed: false)
    :failed(revision) => {
      delivery.take_back()
      delivery.give_up(revision)
    }
  }

  state.deliveries.put((to.date, to.email), delivery)
  outbox.queue_if_due(state, edit tx, to)
}
