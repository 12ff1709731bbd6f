// Which names are the same core's.
import tasks
import unicode
import server/db { Schema }
import ../database
import ../main { start_server, steps_before, with_database, with_server }
import ../migrations
import ./helpers/calls { add_curator, admin, record_core, record_name }
import ./helpers/replies { how_many_got, is_name_taken }
import ./helpers/rows { refusing_rule }

with main

test "a core can't be recorded again in another case, or with white space around its name" {
  with_server(() => {
    cy = add_curator("Cy")
    expect record_core(cy, "KTB-1", 0, 9000).status() == 201
    for name in ["ktb-1", "KTB-1 ", "\tKtb-1"] {
      expect is_name_taken(record_core(cy, name, 0, 9000))
    }

    expect cy.get("/cores").int_at("items.size") == 1
  })
}

test "a name is shown as it was sent, and an accent, a gap or punctuation makes another" {
  with_server(() => {
    expect record_name(" Äspö  KAS 02").text_at("name") == " Äspö  KAS 02"
    expect admin().get("/cores/1").text_at("name") == " Äspö  KAS 02"
    for name in ["ÄSPÖ KAS 02", "äspö\u{a0}kas\u{a0}02"] { expect is_name_taken(record_name(name)) }
    for name in ["Aspo KAS 02", "Äspö KAS02", "Äspö KAS-02"] {
      expect record_name(name).status() == 201
    }
  })
}

test "of two curators who record one core at the same moment, one is refused" {
  with_server(() => {
    (curators, names) = ([add_curator("Cy"), add_curator("Di")], ["Hole 7", "HOLE 7"])
    replies = tasks.map_index(2, i => record_core(curators[i], names[i], 0, 9000))
    expect how_many_got(replies, 201) == 1 and replies.count(is_name_taken) == 1
  })
}

// Each row has ways to write one sign, and no two rows are the same sign.
const signs: List<List<Text>> = [
  ["a", "A"],
  ["ä", "Ä", "a\u{308}"],
  ["σ", "Σ", "ς"],
  ["ß", "SS", "ẞ"],
  ["-"],
]

const gaps: List<Text> = ["", " ", "\u{a0}", "\t \u{3000}"]

type Gap = Int where 0 <= it < 4
type Way = Int where 0 <= it < 3
type SignRow = Int where 0 <= it < 5

data Sign { row: SignRow, way: Way }
data Spelling { before: Gap, first: Sign, between: Gap, second: Sign, after: Gap }

fn Sign.written(self) -> Text { signs[@row][@way % signs[@row].size] }

fn Spelling.written(self) -> Text {
  "{gaps[@before]}{@first.written()}{gaps[@between]}{@second.written()}{gaps[@after]}"
}

// Which core is meant. That's known from how the name was made, so no text is compared.
fn Spelling.core(self) -> (Int, Bool, Int) { (@first.row, @between > 0, @second.row) }

test "each core is recorded just once, however it's spelled by curators who act at once" (
  spellings: [Spelling; 10],
) {
  set_time_limit(5m)
  with_server(() => {
    curators = [add_curator("Cy"), add_curator("Di")]
    replies = tasks.map_index(
      spellings.size,
      i => record_core(curators[i % 2], spellings[i].written(), 0, 9000),
    )

    var recorded = List<(Int, Bool, Int)>()
    for i, reply in replies {
      if is_name_taken(reply) { continue }
      expect reply.status() == 201 and reply.text_at("name") == spellings[i].written()
      recorded.push(spellings[i].core())
    }

    expect recorded.sorted() == Set.of(spellings.map(each_one => each_one.core())).keys().sorted()
    expect admin().get("/cores").int_at("items.size") == recorded.size
  })
}

// Unicode has no white space, and no letter with a case, after U+1FFFF.
fn characters(is_wanted: fn(Char) -> Bool) -> List<Text> {
  var found = List<Text>()
  for code in 1..0x20000 {
    if Char.of(u32(code)) is some(c) and is_wanted(c) { found.push("{c}") }
  }

  found
}

test "no letter's case makes another core, in any alphabet" {
  set_time_limit(5m)
  letters =
    characters(c => unicode.is_upper(c) or unicode.is_lower(c) or unicode.lower_char(c) != c)
  with_server(() => {
    var number = 0
    for some_letters in letters.chunks(40) {
      number += 1
      name = "{number} {some_letters.join("-")}"
      expect record_name(name).status() == 201
      for twin in [unicode.upper(name), unicode.lower(name), unicode.fold_full(name)] {
        expect is_name_taken(record_name(twin))
      }
    }
  })
}

test "no kind of white space makes another core, but a character that only looks blank does" {
  with_server(() => {
    expect record_name("Hole 7").status() == 201
    for space in characters(c => c.is_space()) {
      expect is_name_taken(record_name("{space}Hole{space}{space}7{space}"))
    }

    for blank in ["\u{1f}", "\u{ad}", "\u{200b}", "\u{2800}", "\u{feff}"] {
      expect record_name("Hole{blank}7").status() == 201
    }
  })
}

test "Turkish has the same name in capitals, with or without the dot on its i" {
  with_server(() => {
    for (name, twin) in [("Kızıldere", "KIZILDERE"), ("Germencik", "GERMENCİK")] {
      expect record_name(name).status() == 201 and is_name_taken(record_name(twin))
    }
  })
}

test "an İ with an accent below is the same letter as an i with that accent" {
  with_server(() => {
    for name in ["Vi\u{323}nh 1", "\u{130}\u{328} 2"] { expect record_name(name).status() == 201 }
    for twin in ["V\u{130}\u{323}NH 1", "V\u{1eca}NH 1", "v\u{131}\u{323}nh 1", "\u{12f} 2"] {
      expect is_name_taken(record_name(twin))
    }

    for name in ["Vinh 1", "z\u{323} 3", "\u{17b}\u{323} 3"] {
      expect record_name(name).status() == 201
    }
  })
}

table LetterI    | written: Str {
  small          | "i"
  dotless        | "ı"
  capital        | "I"
  dotted_capital | "İ"
}

// Unicode sorts the first five before a dot above, and the last two after it.
table Accent  | written: Str {
  dot_below   | "\u{323}"
  ogonek      | "\u{328}"
  horn        | "\u{31b}"
  stroke      | "\u{335}"
  tilde_below | "\u{330}"
  acute       | "\u{301}"
  dot_above   | "\u{307}"
  comma_right | "\u{315}"
  iota_below  | "\u{345}"
}

test "i, ı, I and İ are one letter under any accents, however old the first name is" (
  first: LetterI,
  accents: [Accent?; 4],
  is_old: Bool,
) {
  set_time_limit(5m)
  marks = accents.filter_map(accent => accent?.written).join("")
  steps = if is_old { steps_before(migrations.dots_on_i) } else { database.Migrations.steps }
  with_database([], steps, autostart: false, () => {
    name = "{first.written}{marks}n"
    expect refusing_rule("insert into core values (99, {name}, 0, 10)") is none
    start_server()

    for letter in LetterI.all {
      expect is_name_taken(record_name("{letter.written}{marks}n"))
    }

    // One more accent makes another core. So does a dot on another letter, or on an accent above.
    for other in [
      "i{marks}\u{323}n",
      "i{marks}n\u{307}",
      "i{marks}\u{302}n",
      "i{marks}\u{302}\u{307}n",
      "z{marks}n",
      "ż{marks}n",
    ] {
      expect record_name(other).status() == 201
    }
  })
}

test "i, ı, I and İ are one letter under each of Unicode's marks" {
  set_time_limit(5m)
  marks = characters(c => unicode.category(c).label.starts_with("M"))
  with_server(() => {
    for some_marks in marks.chunks(100) {
      replies = LetterI.all.map(letter => {
        record_name(some_marks.map(mark => "{letter.written}{mark}").join(""))
      })

      expect replies[0].status() == 201 and replies[1..].all(is_name_taken)
    }
  })
}
