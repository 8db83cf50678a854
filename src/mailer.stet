// Sends the mail that's queued in the outbox.
import error
import logging
import settings
import smtp
import tasks
import server/jobs { Queue }
import server/mail
import server/rules
import server/saved_state { Tx }
import ./day { Letter, Revision }
import ./delivery { Delivery, Mailed }
import ./message
import ./outbox { Outbox, Recipient }
import ./state { State, database }
import ./times { Times }

pub type Mailer { relay: mail.Relay, sender: smtp.Mailbox }

pub fn Mailer.from_settings() -> Mailer {
  address = settings.parsed("MAIL_FROM", smtp.Address.parse, "an email address")
    else fail settings.invalid("MAIL_FROM", "it isn't set")
  name = settings.text("PRODUCTION") else ""
  var relay = mail.relay("SMTP")
  if settings.has("SMTP_LOGIN") { relay = relay.with_login_from_env("SMTP_LOGIN") }
  Mailer { relay, sender: smtp.Mailbox { name: copy Str(name), address } }
}

// How long a mail is retried. The queue itself never gives up, since the sheet wouldn't show that.
const patience = 72h
const longest_wait = 1m

// Runs until the server stops.
pub fn Mailer.run(self) {
  // A try has as long as server/mail says it may need, so a relay that's slow still gets the mail.
  claim before Queue.run(_, _, _, _, _, given) { given.try_timeout >= mail.try_timeout }
  claim before Queue.run(_, _, _, _, _, given) { given.give_up is :not_ever }

  options = jobs.Options {
    waits: jobs.doubling(1s, longest_wait),
    give_up: :not_ever,
    try_timeout: mail.try_timeout,
  }

  Outbox {}.run(database, :one_peer, job => @attempt(job), record, options)
}

type Outcome = not_due | accepted | unknown | failed(Revision)

// Tries to send the person the mail that they're due. Fails if it should be tried again.
fn Mailer.attempt(self, job: jobs.Job<Recipient>) -> Outcome {
  // A try offers the relay one mail at most, which is the one that's due to the job's recipient.
  claim mail.try_send_smtp_if.calls.size <= 1
  claim before mail.try_send_smtp_if(_, _, offered) {
    last look_up(job.value) returned (found, due, due_times)
      and found.is_due(due)
      and is_mail_of(offered, job.value, found, due, due_times)
  }

  // What's saved as in flight is the letter that the mail was written from.
  claim before hand_over(recipient, handed) {
    recipient == job.value and last look_up(job.value) returned (_, due, _) and handed == due
  }

  // A mail that's due is always offered.
  claim if succeeds {
    mail.try_send_smtp_if called
      or last look_up(job.value) returned (found, due, _) and not found.is_due(due)
  }

  // A revision is only freed, here or by `record`, once the relay has declined its mail.
  claim before prepare_retry(recipient, _) { recipient == job.value and was_declined() }
  claim if succeeds and result is :failed(_) { was_declined() }

  // The outcome is the relay's answer, and no other revision is given up on.
  claim if succeeds and result is :failed(revision) {
    last look_up(job.value) returned (_, due, _) and revision == due.revision
  }

  claim if succeeds {
    (result is :accepted) == (mail.try_send_smtp_if returned :done(_))
  }

  // Whatever the relay says in declining a mail, that doesn't end the job before its time is up.
  claim fails or not was_declined() or has_waited_too_long(job) returned true
  claim never uses jobs.give_up

  to = job.value
  (delivery, letter, times) = look_up(to)

  // An earlier try was cut off, as by a crash, when the relay may have had the whole mail.
  if delivery.in_flight is not none { return :unknown }
  if not delivery.is_due(letter) { return :not_due }

  email = @write(to, delivery, letter, times)
  verdict = mail.try_send_smtp_if(@relay, "", email, confirm: () => {
    claim if succeeds and result { hand_over returned true }

    hand_over(to, letter)
  })

  answer = answer_in(verdict)
  match answer {
    :accepted => :accepted
    :unknown => :unknown
    :deferred(reason) | :refused(reason) => {
      if has_waited_too_long(job) { return end_retries(letter, reason) }
      was_refused = answer is :refused(_)
      prepare_retry(to, was_refused)
      if not was_refused { fail reason }

      // The relay is working, and failing with `reason` would slow down everyone else's mail.
      if not delivery.was_refused { logging.warn("will retry a mail", [("reason", "{reason}")]) }
      fail jobs.again_in(longest_wait)
    }
  }
}

// What came of offering the relay a mail. `deferred` includes a relay that couldn't be reached.
type Answer = accepted | unknown | deferred(error.Error) | refused(error.Error)

fn answer_in(take verdict: error.Verdict<Text>) -> Answer {
  match take verdict {
    :done(_) => :accepted
    :outcome_unknown(_) => :unknown
    :retry(reason) | :busy(reason) => :deferred(reason)
    // server/mail would give up when the relay calls the address or the mail bad. But a sending
    // limit can look the same, so here that's retried too.
    :give_up(reason, _) => :refused(reason)
  }
}

// With one recipient, each of these means that the relay hasn't taken the mail.
spec fn was_declined() -> Bool {
  last mail.try_send_smtp_if returned :retry(_) | :busy(_) | :give_up(_, _)
}

spec fn is_mail_of(
  email: smtp.Mail,
  to: Recipient,
  delivery: Delivery,
  letter: Letter,
  times: Times?,
) -> Bool {
  email.to is [only]
    and only.address.as_str() == to.email
    and email.cc.is_empty()
    and email.bcc.is_empty()
    and email.subject == message.compose(to.date, delivery, letter, times).subject
    and email.text == message.compose(to.date, delivery, letter, times).text
}

// A job that's still waiting takes on each later revision's mail, which gets the full time too.
fn has_waited_too_long(job: jobs.Job<Recipient>) -> Bool {
  claim if result {
    last Clock.now returned now
      and now - job.added_at >= 72h
      and any saved_state.Database<State>.state(_) returned saved {
        saved.days.row(job.value.date) is some(day) and now - day.revised_at >= 72h
      }
  }

  revised_at = database.state().days.read(job.value.date, day => day.revised_at)
    else panic("a day is never removed")
  Clock.now() - max(job.added_at, revised_at) >= patience
}

// These are read from one state, so the times are those of the letter's revision.
fn look_up(to: Recipient) -> (Delivery, Letter, Times?) {
  claim any saved_state.Database<State>.state(_) returned saved {
    saved.deliveries.row((to.date, to.email)) == result.0
      and saved.days.row(to.date)?.letter_to(to.email) == result.1
      and saved.days.row(to.date) is some(day)
      and day.times_of(day.breakdown.zone(), to.email) == result.2
  }

  state = database.state()
  times = state.days.read(to.date, day => day.times_of(day.breakdown.zone(), to.email))
    else panic("a day is never removed")
  (state.delivery(to.date, to.email), state.latest_letter(to.date, to.email), times)
}

fn Mailer.write(
  self,
  to: Recipient,
  delivery: Delivery,
  letter: Letter,
  times: Times?,
) -> smtp.Mail {
  address = smtp.Address.parse(to.email) else panic("an address is checked as it comes in")
  message.Message { subject, text } = message.compose(to.date, delivery, letter, times)
  smtp.Mail { sender: @sender, to: [smtp.Mailbox { name: delivery.name, address }], subject, text }
}

// Called just before the line that completes the mail, which is dropped unless this returns true.
// The day may have been revised while the relay was slow, so the letter is checked again.
fn hand_over(to: Recipient, letter: Letter) -> Bool {
  claim if succeeds and result { put_in_flight(to: to, letter: letter) returned true }

  database.change(rules.no_caller(), (state, _) => put_in_flight(edit state, to, letter))
}

fn put_in_flight(edit state: State, to: Recipient, letter: Letter) -> Bool {
  spec key = (to.date, to.email)
  claim result
    == (letter == (old state).days.row(to.date)?.letter_to(to.email)
      and (old state).deliveries.row(key)?.is_due(letter) == true)
  claim if result { state.deliveries.row(key)?.in_flight == letter }

  var delivery = state.delivery(to.date, to.email)
  latest = state.latest_letter(to.date, to.email)
  if letter != latest or not delivery.hand_over(letter) { return false }
  state.deliveries.put((to.date, to.email), delivery)
  true
}

// Frees a declined mail's revision for the next try, and notes for the sheet if it was refused.
// This is saved even during a shutdown, or the next try would take the mail as possibly sent.
fn prepare_retry(to: Recipient, was_refused: Bool) {
  tasks.uncanceled(5s, () => database.change(rules.no_caller(), (state, _) => {
    var delivery = state.delivery(to.date, to.email)
    if delivery.in_flight is none and delivery.was_refused == was_refused { return }
    delivery.take_back()
    delivery.set_refused(was_refused)
    state.deliveries.put((to.date, to.email), delivery)
  }))
}

fn end_retries(letter: Letter, reason: error.Error) -> Outcome {
  logging.warn("gave up on a mail", [("revision", "{letter.revision}"), ("reason", "{reason}")])
  :failed(letter.revision)
}

// Saves the outcome of the try that ends a job.
fn record(edit state: State, edit tx: Tx, to: Recipient, outcome: Outcome) {
  spec key = (to.date, to.email)
  claim state.deliveries.differs_only_at(old state.deliveries, key)
  claim if state.is_due(to.date, to.email) { outbox.has_been_queued(to) }
  claim before Delivery.take_back(_) { outcome is :failed(_) }

  claim state.deliveries.row(key)?.failed_revision
    == if outcome is :failed(revision) {
      some(revision)
    } else {
      (old state).deliveries.row(key)?.failed_revision
    }

  // The mail in flight becomes the last one mailed, and is confirmed only if the relay accepted it.
  claim if outcome is :accepted | :unknown
      and (old state).deliveries.row(key)?.in_flight is some(letter) {
    state.deliveries.row(key)?.last == Mailed { letter, is_confirmed: outcome is :accepted }
  } else {
    state.deliveries.row(key)?.last == (old state).deliveries.row(key)?.last
  }

  var delivery = state.delivery(to.date, to.email)

  // A refusal only marks its own job's retries. Left set, it would mark the person's next mail too.
  delivery.set_refused(false)
  match outcome {
    :not_due => {}
    :accepted => delivery.finish(is_confirmed: true)
    :unknown => delivery.finish(is_confirmed: false)
    :failed(revision) => {
      delivery.take_back()
      delivery.give_up(revision)
    }
  }

  state.deliveries.put((to.date, to.email), delivery)
  outbox.queue_if_due(state, edit tx, to)
}
