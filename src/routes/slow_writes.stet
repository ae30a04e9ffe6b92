// The writes that need more CPU time than the usual 1 s. package.stet keeps other routes from
// raising their own limit.
import error { Error }
import server/http { Input, Response, SignedIn }
import server/verbs { Route, Verbs }

// For one box or file. The largest box may need this among many of the largest holds, if they're
// all full of punctuation.
pub const time_for_one_box = 10s

// For a batch, or for all the files that name a matter or have been signed for, which may be more.
// This is as long as any request may take.
pub const time_for_many_boxes = 30s

// Adds a write that matches files against the holds. If it's too slow, it gets 422.
pub inline fn add<A: record of Input>(
  edit router: http.Router<Text>,
  route: Route<http.Writes, Text, SignedIn<Text>, A>,
  handler: concurrent fn(SignedIn<Text>, ..A) -> Response fails Error,
  cpu: http.CpuTime,
) {
  from handler

  router.with(http.Options { cpu }, group => group.write(route, (caller, ..inputs) => {
    handler(caller, ..inputs) catch failure { fail if_too_slow(failure) }
  }))
}

// Adds a write that saves many boxes, but matches nothing. The largest takes about 2 s, so if the
// store gives up on one, it's the machine that was slow, and the 503 that invites a retry is right.
pub inline fn add_retryable<A: record of Input>(
  edit router: http.Router<Text>,
  route: Route<http.Writes, Text, SignedIn<Text>, A>,
  handler: concurrent fn(SignedIn<Text>, ..A) -> Response fails Error,
) {
  from handler

  router.with(http.Options { cpu: time_for_many_boxes }, group => group.write(route, handler))
}

// The store gives up on a change after 30 s, or after 10 s if another is waiting, with a 503 that
// invites a retry. That would only hold up other writes again, so this refuses it as the CPU limit
// does.
fn if_too_slow(take failure: Error) -> Error {
  if failure.cause is not :slow or not failure.had_no_effect() { return failure }
  error.new(422, "that took too long: nothing was saved, so ask for less at once", code: "over_cpu")
}
