// The routes for entering and reading a day's breakdown, and for downloading its sheet.
import error
import json { Json }
import time { Date }
import server/http { Request, Response, SignedIn, Staff }
import server/verbs { Verbs }
import ./access { AssistantDirector }
import ./breakdown_form { BreakdownForm }
import ./day { Day }
import ./revisions
import ./sheet
import ./state { State, database }

// The limits for a route that saves a whole breakdown.
pub const whole_day = http.Options { max_body: 8 << 20, cpu: 2s }

pub fn add_routes(edit router: http.Router<Text>) {
  // Every route about days is for the production's accounts.
  claim before http.Router.adds(_, route, _) { route.entry is :credential | :staff }

  router.read("GET /days", list)
  router.read("GET /days/:date", show)
  router.read("GET /days/:date/sheet.csv", download)
  router.write("POST /days/:date/resend", resend)
  router.write("POST /days/:date/mail-everyone", mail_everyone)
  router.with(whole_day, group => group.write("PUT /days/:date", save))
}

data DaySummary is Json { date: Date, revision: Int }
data DayList is Json { days: List<DaySummary> }

fn list(_: SignedIn<Text>, request: Request) -> DayList {
  database.read(request, state => {
    days =
      state.days.all().map(row => DaySummary { date: row.key(), revision: row.value().revision })
    DayList { days }
  })
}

// The reply can be edited and sent back, with its ETag in If-Match.
fn show(_: SignedIn<Text>, request: Request, date: Date) -> Response {
  database.read(request, state => {
    day = error.found(state.days.get(date))
    http.json_of(200, BreakdownForm.of(day.breakdown)).header("etag", version(day).etag())
  })
}

fn download(_: SignedIn<Text>, request: Request, date: Date) -> Response {
  claim if succeeds {
    any sheet.download(_, asked) returned reply { asked == date and identical(reply, result) }
  }

  database.read(request, state => sheet.download(state, date))
}

fn version(day: Day) -> http.Version { http.Version { tag: "{day.revision}" } }

// Saving the same breakdown again makes no new revision.
fn save(
  director: AssistantDirector,
  request: Request,
  date: Date,
  form: BreakdownForm,
) -> Response {
  // What's saved is the breakdown that was sent, on the date that it was sent for.
  claim before revisions.add(_, _, saved_date, day) {
    saved_date == date
      and any BreakdownForm.read(sent, read_date) returned breakdown {
        identical(sent, form) and read_date == date and identical(day.breakdown, breakdown)
      }
  }

  edited = request.compute(() => Day(form.read(date)))
  database.write(request, director.caller, (state, tx) => {
    latest = state.days.read(date, day => version(day))
    if request.check_preconditions(latest) is :precondition_failed {
      fail error.new(412, "someone else has changed the day", code: "stale_revision")
    }

    revisions.add_if_changed(edit state, edit tx, date, edited)
    reply_with_revision(state, date, is_new_day: latest is none)
  })
}

fn resend(director: AssistantDirector, request: Request, date: Date) -> Response {
  database.write(request, director.caller, (state, tx) => {
    revisions.resend(edit state, edit tx, date)
    reply_with_revision(state, date)
  })
}

// For after a restore, when people may hold mail that the server has no record of.
fn mail_everyone(admin: Staff<Text>, request: Request, date: Date) -> Response {
  database.write(request, admin, (state, tx) => {
    revisions.mail_everyone(edit state, edit tx, date)
    reply_with_revision(state, date)
  })
}

pub fn reply_with_revision(state: State, date: Date, is_new_day: Bool = false) -> Response {
  summary = DaySummary { date, revision: state.revision(date) }
  http.json_of(if is_new_day { 201 } else { 200 }, summary)
}
