// Going around the routes, to look at the database's rows, change them or hold them up.
import sql
import server/db
import server/scenarios { wait }
import server/test_db

// A scene compares this before and after a call, to show that the call saved nothing.
pub fn everything_saved() -> List<List<Text?>> {
  test_db.rows("""
    select account::text from account union all select core::text from core
    union all select sample_request::text from sample_request union all select cut::text from cut
    union all select series::text from series order by 1
    """)
}

pub fn cut_count() -> Int { test_db.rows("select request_id from cut").size }

// Returns the name of the rule or constraint that refuses `statement`, or none if it's saved.
pub fn refusing_rule(statement: sql.Statement) -> Text? {
  with db.Pool = db.new_pool(), db.Db = test_db.of_scene() {
    _ = db.execute(statement) catch e {
      return match e.cause {
        :constraint(name) | :foreign_key(name) | :duplicate(name) => copy name
        else => "{e.log_tag()}"
      }
    }
  }

  none
}

// Adds the researcher Ann as account 2, and core 1, from 0 to 9000 mm.
pub const ann_and_core: Sql = """
  insert into account (name, role) values ('Ann', 'researcher');
  insert into core (name, top_mm, bottom_mm) values ('KTB-1', 0, 9000)
  """

// Adds a request on core 1 with no check at all.
pub fn force_request(researcher_id: Int, top_mm: Int, bottom_mm: Int) -> sql.Statement {
  """
    insert into sample_request (researcher_id, core_id, top_mm, bottom_mm, fraction, purpose)
    values ({researcher_id}, 1, {top_mm}, {bottom_mm}, 0.1, '')
    """
}

// Ends a statement whose `approved` has some requests.
pub const cut_the_approved: Sql =
  "insert into cut select id, researcher_id, core_id, top_mm, bottom_mm, fraction from approved"

// Approves some requests in one statement, with no check at all.
pub fn force_approval(ids: [Int]) -> sql.Statement {
  """
    with approved as (
      update sample_request set status = 'approved', decided_by = 1, decided_at = now()
      where id = any({ids}) returning *)
    {cut_the_approved}
    """
}

// Keeps writes to cores and requests waiting in the middle of their transactions.
pub fn block_writes(time: Duration) {
  with db.Pool = db.new_pool(), db.Db = test_db.of_scene() {
    db.transaction_no_retry(tx => {
      _ = tx.execute_and_count("lock table core, sample_request in exclusive mode")
      wait(time)
    })
  }
}
