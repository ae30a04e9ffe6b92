// The retention schedules that files are classed under.
import error
import json { Json }
import server/http { Request, Response, SignedIn }
import server/verbs { Verbs }
import ../access
import ../labels { Code, Title }
import ../retention { Period, Schedule, Start }
import ../state { database }
import ./paging { Page, Wanted }
import ./refusals

pub fn add_routes(edit router: http.Router<Text>) {
  router.read("GET /schedules", list)
  router.write("POST /schedules", register)
  router.write("PATCH /schedules/:code", change_period)
}

data ScheduleView is Json { code: Code, title: Title, period: Period, start: Start }
data NewPeriod is Json { period: Period }

fn view_of(code: Code, schedule: Schedule) -> ScheduleView {
  ScheduleView { code, title: schedule.title, period: schedule.period, start: schedule.start }
}

fn list(caller: SignedIn<Text>, request: Request, wanted: Wanted) -> Page<ScheduleView> {
  database.read(request, state => {
    access.permit(state, caller.id, :see_records)
    paging.reply(
      state.schedules.all().page(wanted.from, wanted.limit, (code, row) => view_of(code, row))
    )
  })
}

fn register(caller: SignedIn<Text>, request: Request, new: ScheduleView) -> Response {
  database.write(request, caller, (state, tx) => {
    access.permit(state, tx.user_id, :keep_records)
    if state.schedules.has(new.code) { fail refusals.code_taken() }
    schedule = Schedule { title: new.title, period: new.period, start: new.start }
    state.schedules.insert(new.code, schedule)
    http.json_of(201, new)
  })
}

// For when the law changes. The new period applies at once to every file that's still kept.
fn change_period(caller: SignedIn<Text>, request: Request, code: Code, new: NewPeriod) -> Response {
  database.write(request, caller, (state, tx) => {
    access.permit(state, tx.user_id, :keep_records)
    schedule = Schedule { ..error.found(state.schedules.get(code)), period: new.period }
    state.schedules.put(code, schedule)
    http.json_of(200, view_of(code, schedule))
  })
}
