// The routes for entering a day's breakdown.
import json { Json }
import time { Date }
import server/http { Request, Response, SignedIn }
import server/verbs { Verbs }
import ./breakdown_form { BreakdownForm }
import ./day { Day }
import ./state { database }

pub fn add_routes(edit router: http.Router<Text>) {
  router.with(http.Options { max_body: 4 << 20 }, group => group.write("PUT /days/:date", save))
}

data Saved is Json { date: Date, revision: Int }

// Saving the same breakdown again makes no new revision.
fn save(caller: SignedIn<Text>, request: Request, date: Date, form: BreakdownForm) -> Response {
  breakdown = request.compute(() => form.read(date))
  database.write(request, caller, (state, _) => {
    latest = state.days.get(date)
    if latest is some(day) and day.breakdown == breakdown {
      return http.json_of(200, Saved { date, revision: day.revision })
    }

    revision = (latest?.revision else 0) + 1
    state.days.put(date, Day { revision, breakdown })
    http.json_of(if revision == 1 { 201 } else { 200 }, Saved { date, revision })
  })
}
