// Refusals that the library has no call for.
import error
import json
import server/http { Request, Response }

// Fails with 400, and `path` as the field, unless that part of the request is sound.
pub fn check_entry(path: Str, is_sound: Bool, message: Literal) {
  error.check_field(path, if is_sound { some(()) } else { none }, message)
}

// A 409 whose message gives the list's current revision.
//
// An ordinary message can't do that. It may be logged, and package.stet lets this program put no
// value in the log, so that no wish can get there. A sentence is never logged, so the revision goes
// in one of those, and `respond` makes the message from it.
pub fn stale_revision(current: Int) -> error.Error {
  error.with_sentence(
    error.conflict(code: "stale_revision"),
    `The list's current revision is {current}.`,
    [("current", "{current}")],
  )
}

// Makes the reply to any failure. `http.coded_errors` ignores a sentence, so the one from
// `stale_revision` is filled in here.
pub fn respond(request: Request, failure: error.Error) -> Response {
  code = failure.client_code()
  if code == "stale_revision" and failure.sentence() is some((sentence, [(_, current)])) {
    message = sentence.replace(`{current}`, current)
    return http.json(409, json.object().put("error", code).put("message", message).finish())
  }

  http.coded_errors(request, failure)
}
