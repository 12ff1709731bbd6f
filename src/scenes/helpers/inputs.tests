// What several subjects' scenes send, and the small types that they generate.

pub type Millis = Int where 0 <= it <= 40
pub type OneOfTwo = Int where 0 <= it <= 1

// What becomes of a request.
pub type Fate = pending | approved | declined

// A sample's top, bottom and fraction.
pub type Sample = (Int, Int, Text)

pub const pollen: List<Sample> = [(2000, 2020, "0.25"), (1000, 1020, "0.25"), (3000, 3020, "0.5")]

pub const three_metres: List<Sample> = [
  (0, 1000, "0.25"),
  (1000, 2000, "0.25"),
  (2000, 3000, "0.25"),
]

// Returns `count` samples, each 10 mm long, that lie end to end.
pub fn end_to_end(count: Int, fraction: Str, from: Int = 0) -> List<Sample> {
  List.filled_by(count, i => (from + 10 * i, from + 10 * i + 10, "{fraction}"))
}

pub const good_request: Str = `{"core_id":1,"interval":{"top_mm":0,"bottom_mm":10},"fraction":0.1}`

pub const good_series: Str =
  `{"core_id":1,"samples":[{"interval":{"top_mm":0,"bottom_mm":10},"fraction":0.1}]}`

pub const good_core: Str = `{"name":"KTB-2","interval":{"top_mm":0,"bottom_mm":10}}`

// Each write, with a body that it accepts, and the names of those who may send it.
pub const write_routes: List<(Text, Text, List<Text>)> = [
  ("/requests", good_request, ["Ann"]),
  ("/series", good_series, ["Ann"]),
  ("/cores", good_core, ["Cy", "admin"]),
  ("/requests/1/approve", `{}`, ["Cy", "admin"]),
  ("/requests/1/decline", `{}`, ["Cy", "admin"]),
  ("/series/1/approve", `{}`, ["Cy", "admin"]),
  ("/series/1/decline", `{}`, ["Cy", "admin"]),
  ("/accounts", `{"name":"Bo","role":"researcher"}`, ["admin"]),
  ("/accounts/2/token", "", ["admin"]),
]
