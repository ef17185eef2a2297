// The one way to write a list of rows.
import sql
import server/db { Tx }

// Writers that lock the same rows in different orders deadlock, so this goes in order of `key`,
// which gives a row's primary key.
pub fn upsert<T: sql.Named, R: sql.Row + Copy, K: Ordered + Owned>(
  edit tx: Tx,
  table: sql.Writable<T, sql.Everyone>,
  rows: [R],
  key: fn(R) -> K,
  on_conflict: sql.Conflict<T, sql.Everyone>,
) {
  _ = tx.insert_all(table, rows.sorted_by(key), on_conflict)
}
