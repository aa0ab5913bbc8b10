// What the desk's routes share when they refuse a request.
import error
import json
import server/http

// An error's own message can't hold a room's number, so this sends its sentence if it has one.
pub fn send_sentence(_: http.Request, failure: error.Error) -> http.Response {
  (sentence, values) = failure.sentence() else fail failure
  var message = sentence
  for (name, value) in values { message = message.replace("\{{name}}", value) }
  body = json.object().put("error", message).put("code", failure.client_code())
  http.json(failure.status, body.finish())
}

pub fn already_checked_in() -> error.Error {
  error.conflict("that party has checked in", code: "checked_in")
}
