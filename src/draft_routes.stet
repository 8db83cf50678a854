// The routes for preparing a day as a draft.
import error
import json { Json }
import time { Date }
import server/http { Request, Response, SignedIn }
import server/verbs { Verbs }
import ./access { AssistantDirector }
import ./breakdown_form { BreakdownForm }
import ./day { Day }
import ./day_routes
import ./draft { DraftNumber }
import ./drafts
import ./preview
import ./sheet
import ./state { State, database }

pub fn add_routes(edit router: http.Router<Text>) {
  // Every route about drafts is for the production's accounts.
  claim before http.Router.adds(_, route, _) { route.entry is :credential | :staff }

  router.read("GET /drafts", list)
  router.read("GET /days/:date/draft", show)
  router.read("GET /days/:date/draft/preview", show_preview)
  router.read("GET /days/:date/draft/sheet.csv", download)
  router.write("DELETE /days/:date/draft", discard)
  router.with(day_routes.whole_day, group => {
    group.write("PUT /days/:date/draft", save)
    group.write("POST /days/:date/draft/publish", publish)
  })
}

data DraftSummary is Json { date: Date, draft: Int }
data DraftList is Json { drafts: List<DraftSummary> }

fn list(_: SignedIn<Text>, request: Request) -> DraftList {
  database.read(request, state => DraftList {
    drafts: state.drafts.all()
      .map(row => DraftSummary { date: row.key(), draft: row.value().number }),
  })
}

// The reply can be edited and sent back, with its ETag in If-Match.
fn show(_: SignedIn<Text>, request: Request, date: Date) -> Response {
  database.read(request, state => {
    draft = error.found(state.drafts.get(date))
    http.json_of(200, BreakdownForm.of(draft.day.breakdown))
      .header("etag", version(draft.number).etag())
  })
}

fn show_preview(_: SignedIn<Text>, request: Request, date: Date) -> Response {
  database.read(request, state => http.json_of(200, preview.of_draft(state, date)))
}

fn download(_: SignedIn<Text>, request: Request, date: Date) -> Response {
  database.read(request, state => sheet.download_draft(state, date))
}

// The prefix keeps a day's ETag from passing for a draft's, and a draft's for a day's.
fn version(number: DraftNumber) -> http.Version { http.Version { tag: "draft-{number}" } }

fn check_version(request: Request, state: State, date: Date) {
  latest = state.drafts.read(date, draft => version(draft.number))
  if request.check_preconditions(latest) is :precondition_failed {
    fail error.new(412, "someone else has changed the draft", code: "stale_draft")
  }
}

fn save(
  director: AssistantDirector,
  request: Request,
  date: Date,
  form: BreakdownForm,
) -> Response {
  // What's drafted is the breakdown that was sent, on the date that it was sent for.
  claim before drafts.save(_, _, drafted_date, day) {
    drafted_date == date
      and any BreakdownForm.read(sent, read_date) returned breakdown {
        identical(sent, form) and read_date == date and identical(day.breakdown, breakdown)
      }
  }

  edited = request.compute(() => Day(form.read(date)))
  database.write(request, director.caller, (state, tx) => {
    check_version(request, state, date)
    http.json_of(200, DraftSummary { date, draft: drafts.save(edit state, tx, date, edited) })
  })
}

fn discard(director: AssistantDirector, request: Request, date: Date) -> Response {
  // `check_version` goes by every conditional header, such as If-None-Match. A save heeds them all,
  // but a discard without If-Match takes any draft, whatever the others say.
  has_if_match = request.header_bytes("if-match") is not none
  database.write(request, director.caller, (state, tx) => {
    // With no draft it's a 404, whatever If-Match says.
    if has_if_match and state.drafts.has(date) { check_version(request, state, date) }
    drafts.discard(edit state, tx, date)
    http.empty(204)
  })
}

data Previewed is Json { draft: Int, revision: Int }

fn publish(director: AssistantDirector, request: Request, date: Date, seen: Previewed) -> Response {
  claim before drafts.publish(_, _, published_date, number, revision) {
    published_date == date and number == seen.draft and revision == seen.revision
  }

  database.write(request, director.caller, (state, tx) => {
    is_new_day = not state.days.has(date)
    drafts.publish(edit state, edit tx, date, seen.draft, seen.revision)
    day_routes.reply_with_revision(state, date, is_new_day)
  })
}
