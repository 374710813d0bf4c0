// The replies that routes share, and the form of every failure's.
import error
import json { Json }
import sql { Row }
import server/http

// The reply to a `POST` that adds a row.
pub data Added is Json, Row { id: Int }

// A 400 that names a field of the request.
pub fn bad_field(
  field: Str,
  take reason: error.Sentence,
  code: error.Sentence = "",
) -> error.Error {
  error.with_field(error.bad_request(reason, code), field)
}

// A 409 whose reply lists these wagons.
pub fn wagons_taken(numbers: List<Text>) -> error.Error {
  encoded = json.encode(numbers).into_bytes()
  error.with_attachment(error.conflict(code: "wagons_taken"), "wagons", encoded)
}

data WagonsTaken is Json { error: Text, code: Text, wagons: List<Text> }

// The library's reply to a failure, with `wagons` added if it came from `wagons_taken`.
pub fn for_failure(request: http.Request, failure: error.Error) -> http.Response {
  [("wagons", encoded)] = failure.attachments() else return http.json_errors(request, failure)
  wagons = json.decode<List<Text>>(encoded) catch _ { panic("`wagons_taken` wrote this") }
  body = WagonsTaken { error: failure.public_message(), code: failure.client_code(), wagons }
  http.json(failure.status, json.encode(body))
}
