// A decision is refused if anything came with it that would be ignored.
import json
import server/scenarios { BodyType, anonymous }
import ../main { with_server }
import ./helpers/calls {
  add_core, add_curator, add_researcher, admin, ask, ask_series, decline, only,
}
import ./helpers/inputs { pollen, three_metres }
import ./helpers/replies { counts_in }
import ./helpers/rows { cut_count, everything_saved }

with main

const empty_bodies: List<Text> = ["", `{}`, " \{\n\t\}\r\n"]

const other_bodies: List<Text> = [
  `{"fraction":0.125}`,
  `{"interval":{"top_mm":0,"bottom_mm":5}}`,
  `{"reason":null}`,
  `{"":{}}`,
  `{}{"fraction":0.125}`,
  `{`,
  `[]`,
  `null`,
  `""`,
  "0.125",
  "fraction=0.125",
  " ",
]

const queries: List<Text> = [
  "?fraction=0.125", "?reason=", "?reason", "?=1", "?id=1", "?&a", "?%ff",
]

test "an approval that names a smaller fraction is refused, and nothing is cut" {
  with_server(() => {
    (ann, cy, core) = (add_researcher("Ann"), add_curator("Cy"), add_core())
    id = ask(ann, core, 1000, 2000, "0.25").int_at("id")
    path = "/requests/{id}/approve"
    expect cy.post(path, `{"fraction": 0.125}`).status() == 400
    expect cy.post(path, "fraction=0.125", :form).status() == 400
    expect cy.post("{path}?fraction=0.125", "").status() == 400
    expect ann.get("/requests/{id}").text_at("status") == "pending"
    expect cy.get("/cores/{core}/cuts").int_at("items.size") == 0

    expect cy.post(path, `{}`).status() == 200
    made = cy.get("/cores/{core}/cuts")
    expect made.int_at("items.size") == 1 and made.json_at("items.0.fraction") == "0.2500"
  })
}

test "a decline that gives a reason is refused, since the reason would be lost" {
  with_server(() => {
    (ann, cy) = (add_researcher("Ann"), add_curator("Cy"))
    id = ask(ann, add_core(), 1000, 2000, "0.25").int_at("id")
    for (client, status) in [(cy, 400), (ann, 403), (anonymous(), 401)] {
      expect client.post("/requests/{id}/decline", `{"reason": "too much"}`).status() == status
    }

    expect decline(cy, id).status() == 200
  })
}

test "a decision is only saved if nothing came with it, and who is calling is checked first" {
  (verb, body_type) = (each("approve", "decline"), each(BodyType.json, :form, :text))
  with_server(() => {
    (ann, cy, core) = (add_researcher("Ann"), add_curator("Cy"), add_core())
    ids = empty_bodies.map(_ => ask(ann, core, 0, 10, "0.1").int_at("id"))
    at_first = everything_saved()

    var unwanted = List<(Text, Text)>()
    for body in other_bodies { unwanted.push(("", body)) }
    for query in queries {
      for body in empty_bodies { unwanted.push((query, body)) }
    }

    for (query, body) in unwanted {
      for (client, status) in [(cy, 400), (admin(), 400), (ann, 403), (anonymous(), 401)] {
        expect client.post("/requests/1/{verb}{query}", body, body_type).status() == status
      }
    }

    expect everything_saved() == at_first and cut_count() == 0
    for i, body in empty_bodies {
      expect cy.post("/requests/{ids[i]}/{verb}", body, body_type).status() == 200
    }
  })
}

test "no field, of any name or value, gets a decision saved" (name: Text, value: json.Sample) {
  set_time_limit(5m)
  with_server(() => {
    ann = add_researcher("Ann")
    _ = (ask(ann, add_core(), 0, 10, "0.1"), ask_series(ann, 1, pollen))
    body = json.object().put(name, value.tree()).finish()
    beside_only = json.object().put("only", [2]).put(name, value.tree()).finish()
    for verb in ["approve", "decline"] {
      expect admin().post("/requests/1/{verb}", body).status() == 400
      expect admin().post("/requests/1/{verb}?{name.percent_encode()}=1", "").status() == 400
      expect admin().post("/series/1/{verb}", beside_only).status() == 400
      expect admin().post("/series/1/{verb}?{name.percent_encode()}=1", "").status() == 400
    }

    expect counts_in(admin().get("/series/1")) == (3, 0, 0)
    expect admin().get("/requests/1").text_at("status") == "pending"
  })
}

const other_choices: List<Text> = [
  `{"only": []}`,
  `{"only": null}`,
  `{"only": [1, 1]}`,
  `{"only": [1, 2, 1]}`,
  `{"only": 1}`,
  `{"only": ["1"]}`,
  `{"only": [null]}`,
  `{"only": [1.5]}`,
  `{"only": [18446744073709551617]}`,
  `{"Only": [1]}`,
  `{"only": [1], "only": [2]}`,
  `{"only": [1], "fraction": 0.125}`,
  `[1]`,
  "only=1",
]

test "a series isn't decided if anything but its own samples' ids came with the call" {
  verb = each("approve", "decline")
  with_server(() => {
    (ann, cy, core) = (add_researcher("Ann"), add_curator("Cy"), add_core())
    _ = (
      ask_series(ann, core, three_metres),
      ask(ann, core, 0, 10, "0.1"),
      ask_series(ann, core, pollen),
    )
    at_first = everything_saved()

    // These come before the 404 for series 9.
    for id in [1, 9] {
      path = "/series/{id}/{verb}"
      for body in other_bodies + other_choices { expect cy.post(path, body).status() == 400 }
      for query in queries + ["?only=1"] {
        for body in ["", `{}`, `{"only": [1]}`] {
          expect cy.post("{path}{query}", body).status() == 400
        }
      }
    }

    // Request 4 has no series, 5 has another and the rest don't exist.
    for stranger in [4, 5, 99, -1] {
      expect cy.post("/series/1/{verb}", only([1, stranger])).status() == 400
      expect cy.post("/series/9/{verb}", only([1, stranger])).status() == 404
    }

    expect cy.post("/series/9/{verb}", "").status() == 404
    expect everything_saved() == at_first
  })
}
