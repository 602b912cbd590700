// What the routes have in common.
import error
import json { Json }
import sql { Row }
import server/db { Tx }
import server/http { Created }
import server/owned
import server/row

pub type Name = Text where 1 <= it.char_count() <= 200

// Reads a list's `after` and `limit` from the query string.
pub type Paging = owned.Wanted<200>

// The reply to a request that adds a row.
pub data Added is Json, Row { id: Int }

pub fn created(take inserted: Added?) -> Created<Added> { Created(row.required(inserted)) }

// Fails with 404 unless one of `rows` has this id.
pub fn must_exist(edit tx: Tx, rows: any sql.Readable, id: Int) {
  _ = error.found(tx.find<Added>(rows, id))
}

pub type Ids {}

// This matches just what `any({ids})` does, and only the plan differs. Postgres can't see how many
// ids a subquery has, so it keeps one plan for the statement, where it may otherwise make one at
// each call. So use this where a statement is sent over and over and should go by an index. Plain
// `any` lets Postgres fit the plan to the list, which suits one that may have thousands of ids.
pub fn any_of(ids: [Int]) -> sql.Fragment<Ids> { "any((select {ids}::bigint[])::bigint[])" }

// For a route whose work grows with the whole network, or with years of a client's visits.
pub const heavy_read = http.Options { cpu: 5s, time_limit: 60s }
