import ./testing/sample_values { call_to, told }

fn letter(revision: Revision, location: Str) -> Letter {
  Letter { revision, call: call_to(location) }
}

test "only a call that differs from the last one mailed is due" {
  delivery = told(letter(1, "Docks"))
  expect delivery.status(letter(2, "Docks")) is :accepted
  expect delivery.status(letter(2, "Pub")) is :waiting
  expect delivery.status(Letter { revision: 2, call: none }) is :waiting
  expect Delivery("Bo").status(Letter { revision: 2, call: none }) is :accepted
}

test "a change that's undone while its mail is in flight needs a second correction" {
  var delivery = told(letter(1, "Docks"))
  expect delivery.hand_over(letter(2, "Pub"))
  expect delivery.status(letter(3, "Docks")) is :sending
  delivery.finish(is_confirmed: true)
  expect delivery.status(letter(3, "Docks")) is :waiting
}

test "a mail that the relay deferred is due again" {
  var delivery = Delivery("Ann")
  expect delivery.hand_over(letter(1, "Docks"))
  expect not delivery.hand_over(letter(1, "Docks"))
  delivery.take_back()
  expect delivery.hand_over(letter(1, "Docks"))
}

test "a mail that failed or wasn't confirmed waits for the next revision" {
  unconfirmed = told(letter(1, "Docks"), is_confirmed: false)
  expect unconfirmed.status(letter(1, "Docks")) is :unconfirmed
  expect unconfirmed.status(letter(2, "Docks")) is :waiting

  var failed = Delivery("Ann")
  failed.give_up(1)
  expect failed.status(letter(1, "Docks")) is :failed
  expect failed.status(letter(2, "Docks")) is :waiting
}

type Place = docks | park

type Step =
  | revise(Place?)
  | mail_everyone
  | send
  | accept
  | lose_reply(arrived: Bool)
  | decline
  | give_up

// `inbox` is what has really reached the person, which a Delivery can't always know. `asked_in` is
// the revision that the latest request to mail everyone made.
test "whatever the relay does, the status is true to the person's inbox" (steps: List<Step>) {
  var delivery = Delivery("Ann"), latest = Letter { revision: 1, call: none }
  var at_relay: Letter? = none
  var inbox = List<Letter>(), asked_in = 0
  for step in steps {
    match step {
      :revise(place) => {
        latest = Letter { revision: latest.revision + 1, call: place.map(it => call_to(it.name)) }
      }
      :mail_everyone => {
        latest.revision += 1
        delivery.forget_before(latest.revision)
        asked_in = latest.revision
        expect delivery.status(latest) == if at_relay is none { :waiting } else { :sending }
      }
      :send => if delivery.hand_over(latest) {
        expect at_relay is none
        at_relay = latest
      }
      :accept => if at_relay.take() is some(sent) {
        inbox.push(sent)
        delivery.finish(is_confirmed: true)
      }
      :lose_reply(arrived) => if at_relay.take() is some(sent) {
        if arrived { inbox.push(sent) }
        delivery.finish(is_confirmed: false)
      }
      :decline => if at_relay.take() is not none { delivery.take_back() }
      :give_up => if at_relay.take() is some(sent) {
        delivery.take_back()
        delivery.give_up(sent.revision)
      }
    }

    for i in 1..inbox.size { expect inbox[i - 1].revision < inbox[i].revision }
    if delivery.status(latest) is :accepted {
      expect inbox.last()?.call == latest.call and (inbox.last()?.revision else 0) >= asked_in
    }
  }
}
