// Closes each launch, and refuses the requests that come too late for it.
//
// A launch is saved as closed, so that setting the clock back can't reopen it. A job does that at
// `closes_at`. If the job is behind, a late request or a review does it first.
import error
import server/http { Request, Response }
import server/jobs
import server/rules
import server/saved_state { Tx }
import ./state { database, Launch, State }

pub fn add_jobs(edit router: http.Router<Text>) {
  router.background(
    () => jobs.when_due(database, state => state.launches.times(it => it.closes), close)
  )
}

fn close(edit state: State, edit tx: Tx, id: Str) {
  launch = state.launch(id)
  if launch.stage is not :open { panic("only an open launch is due to close") }
  if tx.now < launch.terms.closes_at { fail error.unavailable() }  // The clock has been set back.
  tx.allow_when_full()
  save_as_closed(edit state, id, launch)
}

fn save_as_closed(edit state: State, id: Str, launch: Launch) {
  state.launches.put(id, Launch { ..launch, stage: :closed })
}

// ## Whether a request is in time

// Only the clock says that a request is late, and the launch is still saved as open. Of the ways to
// make a route's change, only `write` accepts this failure.
pub data NotYetClosed {}

// A household may change its application until closing.
pub fn check_open(launch: Launch, now: Moment) {
  if not launch.is_open(now) { refuse_as_late(launch) }
}

// An administrator may change a launch until its draw.
pub fn check_awaits_draw(launch: Launch, now: Moment) {
  if not launch.awaits_draw(now) { refuse_as_late(launch) }
}

// A review after closing saves the closing with it, so that the household can't undo the review.
pub fn begin_review(edit state: State, id: Str, now: Moment) {
  launch = state.launch(id)
  check_awaits_draw(launch, now)
  if now >= launch.terms.closes_at { save_as_closed(edit state, id, launch) }
}

// ## Answering one that's late

fn refuse_as_late(launch: Launch) -> never {
  if launch.stage is :open { fail NotYetClosed {} }
  fail closed_error(launch)
}

// This promises that the launch won't reopen, which only its saved stage can make sure of.
fn closed_error(launch: Launch) -> error.Error {
  proved require launch.stage is not :open

  error.conflict("The launch has closed.", code: "closed")
}

// Makes a route's change to a launch that it may be too late for. A change that's refused saves
// nothing, so if the launch has yet to be saved as closed, this does that in a change of its own.
pub inline fn write(
  request: Request,
  caller: any saved_state.Author,
  id: Str,
  change: saved_state.Edit<State, Response, NotYetClosed>,
) -> Response {
  database.write(request, caller, (state, tx) => {
    // Only an Error can leave `database.write`. This one is caught below, and is never sent.
    change(edit state, edit tx) catch NotYetClosed(_) {
      fail error.unavailable(code: "not_yet_closed")
    }
  }) catch error.Error { code: "not_yet_closed", .. } {
    fail close_for_late_request(id)
  }
}

// Returns the request's answer, once the closing is saved.
fn close_for_late_request(id: Str) -> error.Error {
  database.change(rules.no_caller(), (state, tx) => {
    if state.launch(id).stage is :open { close(edit state, edit tx, id) }
    closed_error(state.launch(id))
  })
}
