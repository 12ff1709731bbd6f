// A request's status, and how cores and series are counted and filtered by those of their requests.
// Each function is given the requests that its caller may see, as `asked`.
import format { Flat }
import json { Json }
import sql { Row }
import server/db { Page, Tx }
import ./access { Core, Requests }
import ./fields { Paging }

pub type Status = pending | approved | declined
pub Status is Json
pub Status is Row

// How many of a core's or a series' requests are in each status.
pub data Counts is Json, Row { pending: Int, approved: Int, declined: Int }

pub const no_requests = Counts { pending: 0, approved: 0, declined: 0 }

// A core or a series as it's shown, with its counts after its own fields.
pub data Counted<T> { item: Flat<T>, counts: Flat<Counts> }

pub Counted<T: Json> is Json

pub type Column {}

// Something that requests belong to. They have its `key` in their `column`.
pub trait HasRequests {
  key(self) -> Int
  column() -> sql.Fragment<Column>
}

pub Core is HasRequests {
  fn key(self) -> Int {
    claim result == @id.value

    @id.value
  }

  fn column() -> sql.Fragment<Column> { "core_id" }
}

data Tally is Row { key: Int, counts: Counts }

// One pass counts for all of the items. With a subquery for each, Postgres may read the whole table
// once an item, if most requests belong to a few of them, or there were few when it last looked.
pub fn with_counts<T: HasRequests + Copy + Owned>(
  edit tx: Tx,
  shown: [T],
  asked: sql.Rows<Requests>,
) -> List<Counted<T>> {
  // Each item is kept, in its place, with its own row's counts, or with zeros if it has no row.
  claim if succeeds {
    any Tx.all<Tally>(_, _) returned found {
      result.size == shown.size and every i in 0..shown.size {
        identical(result[i].item.value, shown[i])
          and if found.any(tally => tally.key == shown[i].key()) {
            found.any(
              tally => tally.key == shown[i].key() and tally.counts == result[i].counts.value
            )
          } else {
            result[i].counts.value == Counts { pending: 0, approved: 0, declined: 0 }
          }
      }
    }
  }

  (column, keys) = (T.column(), shown.map(item => item.key()))
  tallies = tx.all<Tally>("""
    select {column} as key,
      count(*) filter (where status = 'pending') as pending,
      count(*) filter (where status = 'approved') as approved,
      count(*) filter (where status = 'declined') as declined
    from {asked} where {column} = any({keys}) group by 1
    """)

  by_key = Map.of(tallies, tally => (tally.key, tally.counts))
  shown.map(item => Counted {
    item: Flat(item),
    counts: Flat(by_key.get(item.key()) else no_requests),
  })
}

// Returns a page of the rows, with their counts. If there's a `status`, it only has those with a
// request in that status. The page and its counts are read from one snapshot, so they agree.
pub fn page<T: HasRequests + Row + Copy + Owned, R: sql.Named>(
  edit tx: Tx,
  rows: sql.Rows<R>,
  status: Status?,
  paging: Paging,
  asked: sql.Rows<Requests>,
) -> Page<Counted<T>> {
  var kept = rows
  if status is some(wanted) {
    join_in_one_pass(edit tx)
    kept = kept.where("id in (select {T.column()} from {asked} where status = {wanted})")
  }

  found = tx.page<T>(kept, "id", paging.page())
  Page { items: with_counts(edit tx, found.items, asked), next: found.next }
}

// Has each later join or `in` of this transaction read its tables once. Otherwise Postgres may read
// one again for each row of the other, if they were small when it last looked.
fn join_in_one_pass(edit tx: Tx) {
  _ = tx.one<Text>("select set_config('enable_nestloop', 'off', true)")
}
