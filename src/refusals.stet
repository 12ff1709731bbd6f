// The error for samples that would go over the limit, and the reply that every error gets.
import error
import json { Json }
import server/http
import ./measures { Interval }

const attachment_name: Str = "stretches"

// It's 400 for a series that could never be approved, and 409 for an approval that doesn't fit.
pub type Status = u16 where it is 400 | 409

// The message names the first stretch, and the reply lists them all.
pub fn over_limit(status: Status, stretches: [Interval]) -> error.Error {
  require not stretches.is_empty()
  claim result.status == status
  claim result.attachments().size == 1
  claim result.attachments()[0].0 == attachment_name
  claim json.spells(result.attachments()[0].1, copy stretches)

  first = stretches[0]
  others: error.Sentence = if stretches.size == 1 {
    ""
  } else {
    ", and in {stretches.size - 1} more below that"
  }

  refusal = error.new(
    status,
    "less than half would stay archived in the stretch from {first.top_mm} to {first.bottom_mm} mm{others}",
    code: "over_limit",
  )
  error.with_attachment(refusal, attachment_name, json.encode(copy stretches).into_bytes())
}

data OverLimit is Json { error: Text, code: Text, stretches: List<Interval> }

pub fn reply(request: http.Request, e: error.Error) -> http.Response {
  claim every stretches: List<Interval> {
    if e.attachments() is [(name, encoded)]
        and name == attachment_name
        and json.spells(encoded, stretches) {
      result.status == e.status and result.bytes() is some(body) and any sent: OverLimit {
        json.spells(body, sent) and sent.stretches == stretches and sent.code == "over_limit"
      }
    }
  }

  [(name, encoded)] = e.attachments() else return http.json_errors(request, e)
  if name != attachment_name { return http.json_errors(request, e) }

  stretches = json.decode<List<Interval>>(encoded) catch _ { panic("over_limit encoded these") }
  http.json(e.status, json.encode(OverLimit {
    error: e.public_message(),
    code: "over_limit",
    stretches,
  }))
}

// The client gets the very status and stretches that the refusal was made from. This is only
// here to be proved.
pub fn reply_lists_stretches(request: http.Request, status: Status, stretches: [Interval]) -> Bool
    fails nothing {
  require not stretches.is_empty()
  claim result

  response = reply(request, over_limit(status, stretches))
  sent = json.try_decode<OverLimit>(response.bytes()?.utf8() else return false) else return false
  response.status == status and sent.code == "over_limit" and sent.stretches == stretches
}
