// Recording cores, and looking them up.
import server/scenarios { anonymous }
import ../main { with_server }
import ./helpers/calls { add_curator, add_researcher, admin, record_core }

with main

test "curators record cores, and researchers look them up" {
  with_server(() => {
    (ann, cy) = (add_researcher("Ann"), add_curator("Cy"))
    core = `{"id":1,"name":"KTB-1","interval":{"top_mm":1000,"bottom_mm":9000},`
      + `"pending":0,"approved":0,"declined":0}`
    expect record_core(cy, "KTB-1", 1000, 9000).body == core
    expect ann.get("/cores/1").body == core and ann.get("/cores").json_at("items") == "[{core}]"
    expect ann.get("/cores/2").status() == 404 and anonymous().get("/cores").status() == 401
    expect record_core(ann, "KTB-2", 0, 10).status() == 403
    expect record_core(cy, "KTB-1", 0, 10).text_at("code") == "name_taken"
  })
}

test "a core runs downward, between the surface and 100 km" {
  with_server(() => {
    for (top, bottom) in [(5, 5), (6, 5), (-1, 5), (0, 100_000_001)] {
      expect record_core(admin(), "KTB-1", top, bottom).status() == 400
    }

    expect record_core(admin(), "KTB-1", 0, 100_000_000).status() == 201
  })
}
