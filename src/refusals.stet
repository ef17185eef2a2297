// Refusals that list what is in the way, so that the developer can mend it.
import error
import json { Json }
import server/http

// Adds a member to the JSON that the caller is sent.
pub fn listing<T: Json>(take refusal: error.Error, member: Str, items: T) -> error.Error {
  error.with_attachment(refusal, member, json.encode(items).into_bytes())
}

// Fails with `refusal` if there are any `items`, and lists them under `member`.
pub fn refuse_any<T: Json>(member: Str, items: List<T>, take refusal: error.Error) {
  if not items.is_empty() { fail listing(refusal, member, items) }
}

pub fn render(request: http.Request, failure: error.Error) -> http.Response {
  (member, bytes) = failure.attachments().first() else return http.coded_errors(request, failure)
  items = json.decode<json.RawJson>(bytes) catch _ { panic("`listing` attaches JSON") }
  body = json.object().put("error", failure.client_code()).put("message", failure.public_message())
  http.json(failure.status, body.put(member, items).finish())
}
