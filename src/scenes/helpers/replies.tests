// Reading what the desk has replied.
import server/scenarios { Reply }

pub fn ints_at(reply: Reply, path: Str) -> List<Int> {
  List.filled_by(reply.int_at("{path}.size"), i => reply.int_at("{path}.{i}"))
}

pub fn interval_at(reply: Reply, path: Str) -> (Int, Int) {
  (reply.int_at("{path}.top_mm"), reply.int_at("{path}.bottom_mm"))
}

pub fn intervals_at(reply: Reply, path: Str) -> List<(Int, Int)> {
  List.filled_by(reply.int_at("{path}.size"), i => interval_at(reply, "{path}.{i}"))
}

// Returns the ids in a page of a list.
pub fn ids_in(page: Reply) -> List<Int> {
  List.filled_by(page.int_at("items.size"), i => page.int_at("items.{i}.id"))
}

// How many of a series' samples, or of a core's requests, are pending, approved and declined.
pub fn counts_in(reply: Reply) -> (Int, Int, Int) {
  (reply.int_at("pending"), reply.int_at("approved"), reply.int_at("declined"))
}

pub fn how_many_got(replies: [Reply], status: Int) -> Int {
  replies.count(reply => reply.status() == status)
}

pub fn is_refused(reply: Reply, status: Int, code: Str) -> Bool {
  reply.status() == status and reply.text_at("code") == code
}

pub fn has_error(reply: Reply, status: Int, message: Str) -> Bool {
  reply.status() == status and reply.text_at("error") == message
}

pub fn is_name_taken(reply: Reply) -> Bool {
  reply.status() == 409 and reply.text_at("code") == "name_taken"
}

pub fn is_over_limit(reply: Reply, stretches: [(Int, Int)]) -> Bool {
  is_refused(reply, 409, "over_limit") and intervals_at(reply, "stretches") == stretches
}
