// Opening databases that older builds made. The scenes on counts and on cores' names each have one
// more.
import sql
import server/scenarios { becomes_true, checkpoint, start }
import ../main { start_server, steps_before, with_database }
import ../migrations
import ./helpers/calls { admin, approve, approve_series, ask_series, only, record_name, sign_in }
import ./helpers/inputs { pollen }
import ./helpers/replies { counts_in, ids_in, is_name_taken, is_over_limit }
import ./helpers/rows { ann_and_core, force_approval, force_request }

with main

// Runs a scene on the oldest kind of database, where Ann has asked for the depths from 0 to
// `bottom_mm`. The server hasn't started yet.
fn with_first_tables(bottom_mm: Int, scene: fn()) {
  inserts = [ann_and_core, force_request(2, 0, bottom_mm).as_sql()]
  with_database(inserts, migrations.first_tables, autostart: false, scene)
}

test "an older database is upgraded, and its requests can be approved" {
  with_first_tables(9000, () => {
    start_server()
    expect approve(admin(), 1).status() == 200
  })
}

test "the server doesn't start on an older database with a request outside its core" {
  with_first_tables(9001, () => {
    since = checkpoint()
    start([])
    expect becomes_true(1m, () => since.exit_codes() == [2])
    expect since.was_logged("no_request_outside_core was rejected")
  })
}

test "twins in an older database stay separate cores, and one more spelling is refused" {
  twin: Sql = """
    insert into core (name, top_mm, bottom_mm) values ('ktb-1', 0, 9000);
    insert into sample_request (researcher_id, core_id, top_mm, bottom_mm, fraction, purpose)
    select 2, id, 1000, 2000, 0.25, '' from core order by id
    """
  with_database([ann_and_core, twin], steps_before(migrations.core_names), () => {
    expect admin().get("/cores").json_at("items")
      == `[{"id":1,"name":"KTB-1","interval":{"top_mm":0,"bottom_mm":9000},`
        + `"pending":1,"approved":0,"declined":0},`
        + `{"id":2,"name":"ktb-1","interval":{"top_mm":0,"bottom_mm":9000},`
        + `"pending":1,"approved":0,"declined":0}]`
    for id in [1, 2] {
      expect approve(admin(), id).status() == 200
      expect admin().get("/cores/{id}/cuts").int_at("items.size") == 1
    }

    expect is_name_taken(record_name("Ktb-1"))
  })
}

test "an older database's names with such an İ are taken, and its twins stay separate cores" {
  names = ["V\u{130}\u{323}NH 1", "\u{12f} 2", "\u{130}\u{328} 2"]
  cores: Sql = """
    insert into core (name, top_mm, bottom_mm)
    values ('V\u{130}\u{323}NH 1', 0, 9000), ('\u{12f} 2', 0, 9000), ('\u{130}\u{328} 2', 0, 9000)
    """
  with_database([cores], steps_before(migrations.dots_on_i), () => {
    listed = admin().get("/cores")
    expect ids_in(listed) == [1, 2, 3]
    for i, name in names { expect listed.text_at("items.{i}.name") == name }
    for twin in ["Vi\u{323}nh 1", "\u{12e} 2"] { expect is_name_taken(record_name(twin)) }
  })
}

test "a database from before series still opens, and its cuts count against a series" {
  asked: Sql = """
    insert into sample_request (researcher_id, core_id, top_mm, bottom_mm, fraction, purpose)
    values (2, 1, 1010, 1500, 0.5, '')
    """
  inserts = [ann_and_core, asked, force_approval([1]).as_sql()]
  with_database(inserts, steps_before(migrations.series), () => {
    ann = sign_in("Ann", 2)
    expect not ann.get("/requests/1").contains("series_id")
    expect ask_series(ann, 1, pollen).status() == 201
    expect is_over_limit(approve_series(admin(), 1), [(1010, 1020)])
    expect counts_in(approve_series(admin(), 1, only([2, 4]))) == (1, 2, 0)
  })
}
