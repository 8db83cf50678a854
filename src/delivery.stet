// What one person has been mailed about one day, and whether they need another mail.
import server/store
import ./call { Call }
import ./day { Letter, Revision }

// A letter that the relay accepted or, if it isn't confirmed, may have accepted.
pub data Mailed { letter: Letter, is_confirmed: Bool }

// `in_flight` is saved before the relay can accept the mail, so a crash can't lead to a second
// copy. `times_declined` lets `State.rules` tell a mail that was taken back from one that was lost.
// A mail from before the revision `forgotten_before` may not be the last that the person got.
// `was_refused` is only for the sheet to show, and has no bearing on who is mailed.
pub type Delivery {
  pub readonly name: Text,
  pub readonly last: Mailed? = none,
  pub readonly in_flight: Letter? = none,
  pub readonly failed_revision: Revision? = none,
  pub readonly times_declined: Int = 0,
  has_been_corrected: Bool = false,
  pub readonly forgotten_before: Revision? = none,
  pub readonly was_refused: Bool = false,
}
  claim if @in_flight is some(letter) { letter.revision > (@last?.letter.revision else 0) }
  // A revision stays used up, unless the relay is known not to have taken its mail.
  claim every method except [take_back] { @used_revision() >= (old self).used_revision() }
  claim every method except [take_back] { @times_declined == old @times_declined }

pub Delivery is store.Row
pub Delivery is Equal

pub fn Delivery.new(name: Str) -> Delivery { Delivery { name } }

pub fn Delivery.rename(edit self, name: Str) { @name = name }

// Returns the latest revision that the person may have been mailed, or 0.
pub fn Delivery.used_revision(self) -> Int {
  @in_flight?.revision else @last?.letter.revision else 0
}

pub type Status = accepted | waiting | sending | unconfirmed | failed

// What the person is sure to have been told last is `call`. Someone who has never been mailed takes
// it that they aren't needed.
pub spec fn Delivery.has_been_told(self, call: Call?) -> Bool {
  @in_flight is none
    and (@last?.letter.revision else 0) >= (@forgotten_before else 0)
    and if @last is some(last) {
      last.is_confirmed and last.letter.call == call
    } else {
      call is none
    }
}

// Everyone else is due a mail, unless one is in flight or this revision's has had its turn.
pub spec fn Delivery.is_owed(self, latest: Letter) -> Bool {
  not @has_been_told(latest.call)
    and @in_flight is none
    and latest.revision > (@last?.letter.revision else 0)
    and latest.revision > (@failed_revision else 0)
}

// Returns how far the person's mail for the `latest` revision has got. If their call is the same as
// in the last mail that was accepted, that mail stands for this revision too.
pub fn Delivery.status(self, latest: Letter) -> Status {
  claim (result is :accepted) == @has_been_told(latest.call)
  claim (result is :waiting) == @is_owed(latest)

  // Once everyone is to be mailed, nothing older passes for that mail, and nor does no mail at all.
  claim if result is :accepted and @forgotten_before is some(asked_in) {
    @last is some(last) and last.letter.revision >= asked_in
  }

  if @in_flight is not none { return :sending }
  match @last {
    none => if latest.call is none and @forgotten_before is none { return :accepted }
    some(last) => {
      counts = last.is_confirmed and last.letter.revision >= (@forgotten_before else 0)
      if counts and last.letter.call == latest.call { return :accepted }
      if last.letter.revision >= latest.revision { return :unconfirmed }
    }
  }

  if (@failed_revision else 0) >= latest.revision { :failed } else { :waiting }
}

pub fn Delivery.is_due(self, latest: Letter) -> Bool {
  claim result == @is_owed(latest)

  @status(latest) is :waiting
}

// Returns whether the person may have been mailed a different call from this one. It isn't enough
// to look at the last mail, since an unconfirmed one may never have arrived.
pub fn Delivery.is_corrected_by(self, letter: Letter) -> Bool {
  @has_been_corrected
    or @forgotten_before is not none
    or @last is some(last) and last.letter.call != letter.call
}

// Records that the person may hold any call, or none, until they're mailed `revision` or a later
// one. What they were mailed stays on record, so that no revision is mailed twice.
pub fn Delivery.forget_before(edit self, revision: Revision) { @forgotten_before = revision }

// Records that the relay is about to be given `letter`. Returns false if it mustn't be.
pub fn Delivery.hand_over(edit self, letter: Letter) -> Bool {
  claim result == (old self).is_due(letter)
  claim if result { @in_flight == some(letter) and @last == old @last } else { self == old self }

  // Nobody is mailed twice for a revision, or for an older one after a newer.
  claim if result {
    (old self).used_revision() < letter.revision == @used_revision()
  }

  if not @is_due(letter) { return false }
  @in_flight = letter
  true
}

// Records that the relay has accepted the letter in flight, or that nobody can tell if it has.
pub fn Delivery.finish(edit self, is_confirmed: Bool) {
  claim if old @in_flight is some(letter) {
    @last == some(Mailed { letter, is_confirmed }) and @in_flight is none
  } else {
    self == old self
  }

  letter = @in_flight.take() else return
  @has_been_corrected = @is_corrected_by(letter)
  @last = Mailed { letter, is_confirmed }
}

// Records that the relay certainly hasn't taken the letter in flight, so it can be tried again.
pub fn Delivery.take_back(edit self) {
  claim @in_flight is none and @last == old @last

  if @in_flight.take() is not none { @times_declined += 1 }
}

// Records whether the relay called the address or the mail bad, in a try that will be repeated.
pub fn Delivery.set_refused(edit self, was_refused: Bool) { @was_refused = was_refused }

// Stops trying to mail this revision. A later one is tried afresh.
pub fn Delivery.give_up(edit self, revision: Revision) { @failed_revision = revision }
