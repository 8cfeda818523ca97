// The library's JSON errors, with a "day" added for those that are about one gas day.
import error
import json
import time { Date }
import server/http

pub fn about_day(day: Date, take e: error.Error) -> error.Error {
  error.with_sentence(e, `This is about {day}.`, [("day", "{day}")])
}

pub fn respond(request: http.Request, e: error.Error) -> http.Response {
  (_, values) = e.sentence() else return http.json_errors(request, e)
  var body = json.object().put("error", e.public_message()).put("code", e.code)
  for (name, value) in values { body = body.put(name, value) }
  http.json(e.status, body.finish())
}
