// Sends the desk's refusals, whose messages name rooms and people.
import error
import json
import server/http

// An error's own message can't hold a room's number, so this sends its sentence if it has one.
pub fn send_sentence(_: http.Request, failure: error.Error) -> http.Response {
  (sentence, values) = failure.sentence() else fail failure
  var message = sentence
  for (name, value) in values { message = message.replace("\{{name}}", value) }
  body = json.object().put("error", message).put("code", failure.client_code())
  http.json(failure.status, body.finish())
}
