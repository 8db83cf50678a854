// The routes for entering and reading a day's breakdown, and for downloading its sheet.
import error
import json { Json }
import time { Date }
import server/http { Request, Response, SignedIn, Staff }
import server/verbs { Verbs }
import ./access { AssistantDirector }
import ./breakdown_form { BreakdownForm }
import ./day { Day }
import ./outbox
import ./sheet
import ./state { State, database }

// The limits for a route that saves a whole breakdown.
pub const whole_day = http.Options { max_body: 8 << 20, cpu: 2s }

pub fn add_routes(edit router: http.Router<Text>) {
  // Every route about days is for the production's accounts.
  claim before http.Router.adds(_, route, _) { route.entry is :credential | :staff }

  router.read("GET /days", list)
  router.read("GET /days/:date", show)
  router.read("GET /days/:date/sheet.csv", download)
  router.write("POST /days/:date/resend", resend)
  router.write("POST /days/:date/mail-everyone", mail_everyone)
  router.with(whole_day, group => group.write("PUT /days/:date", save))
}

data DaySummary is Json { date: Date, revision: Int }
data DayList is Json { days: List<DaySummary> }

fn list(_: SignedIn<Text>, request: Request) -> DayList {
  database.read(request, state => {
    days =
      state.days.all().map(row => DaySummary { date: row.key(), revision: row.value().revision })
    DayList { days }
  })
}

// The reply can be edited and sent back, with its ETag in If-Match.
fn show(_: SignedIn<Text>, request: Request, date: Date) -> Response {
  database.read(request, state => {
    day = error.found(state.days.get(date))
    http.json_of(200, BreakdownForm.of(day.breakdown)).header("etag", version(day).etag())
  })
}

fn download(_: SignedIn<Text>, request: Request, date: Date) -> Response {
  claim if succeeds {
    any sheet.download(_, asked) returned reply { asked == date and identical(reply, result) }
  }

  database.read(request, state => sheet.download(state, date))
}

fn version(day: Day) -> http.Version { http.Version { tag: "{day.revision}" } }

// Saving the same breakdown again makes no new revision.
fn save(
  director: AssistantDirector,
  request: Request,
  date: Date,
  form: BreakdownForm,
) -> Response {
  // What's published is the breakdown that was sent, on the date that it was sent for.
  claim before outbox.publish(_, _, published_date, day) {
    published_date == date
      and any BreakdownForm.read(sent, read_date) returned breakdown {
        identical(sent, form) and read_date == date and identical(day.breakdown, breakdown)
      }
  }

  edited = request.compute(() => Day(form.read(date)))
  database.write(request, director.caller, (state, tx) => {
    latest = state.days.read(date, day => version(day))
    if request.check_preconditions(latest) is :precondition_failed {
      fail error.new(412, "someone else has changed the day", code: "stale_revision")
    }

    outbox.publish_if_changed(edit state, edit tx, date, edited)
    reply_to_save(state, date, is_new_day: latest is none)
  })
}

pub fn reply_to_save(state: State, date: Date, is_new_day: Bool) -> Response {
  summary = DaySummary { date, revision: state.revision(date) }
  http.json_of(if is_new_day { 201 } else { 200 }, summary)
}

// Nobody is mailed twice for a revision, so another try for those whose mail failed or wasn't
// confirmed takes a new one. Nobody else's call differs, so nobody else is mailed.
fn resend(director: AssistantDirector, request: Request, date: Date) -> Response {
  database.write(request, director.caller, (state, tx) => {
    day = error.found(state.days.get(date))
    is_needed = state.deliveries.all().under(date).to_list().any((((_, email), delivery)) => {
      delivery.status(day.letter_to(email)) is :failed | :unconfirmed
    })

    if not is_needed {
      return http.json_of(200, DaySummary { date, revision: day.revision })
    }

    revision = day.revision + 1
    outbox.publish(edit state, edit tx, date, day.as_revision(revision, tx.now))
    http.json_of(200, DaySummary { date, revision })
  })
}

// For after a restore, when people may hold mail that the server has no record of.
fn mail_everyone(admin: Staff<Text>, request: Request, date: Date) -> Response {
  database.write(request, admin, (state, tx) => {
    day = error.found(state.days.get(date))
    revision = day.revision + 1
    outbox.publish_to_everyone(edit state, edit tx, date, day.as_revision(revision, tx.now))
    http.json_of(200, DaySummary { date, revision })
  })
}
