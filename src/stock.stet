// What comes into stock and what leaves it. Stock is every copy that the network holds outside the
// racks, whether it's in the warehouse or in a van.
import error
import json { Json }
import sql { Row }
import time { Date }
import server/db { Page, Tx }
import server/http
import server/verbs { Verbs }
import ./access { Changeable, Reach, StockDays, Storekeeper, Viewer }
import ./api { Paging }
import ./calendar { GivenDate }
import ./rules/ledger { Move }
import ./rules/packing { Supply }

pub fn add_routes(edit router: http.Router<Text>) {
  router.query("GET /editions/:id/stock", list_days)
  router.change("POST /editions/:id/receipts", receive)
  router.change("POST /editions/:id/write-offs", write_off)
}

// The copies of an edition that moved on one day.
pub data Entry {
  edition_id: Int,
  day: Date,
  received: Int = 0,
  written_off: Int = 0,
  delivered: Int = 0,
  returned: Int = 0,
}

Entry is Row

fn Entry.change(self) -> Int { @received - @written_off - @delivered + @returned }

const net_change: Sql = "received - written_off - delivered + returned"

data DayChange is Row { edition_id: Int, day: Date, change: Int }

// Each edition's moves, with all those before `first` added into that day's.
pub fn moves_from(
  edit tx: Tx,
  days: sql.Rows<StockDays>,
  edition_ids: [Int],
  first: Date,
) -> Map<Int, List<Move>> {
  changes = tx.all<DayChange>("""
    select edition_id, greatest(day, {first}) as day, sum({net_change})::bigint as change
    from {days} where edition_id = {api.any_of(edition_ids)} group by 1, 2
    """)

  var moves = Map<Int, List<Move>>()
  for each in changes {
    move = Move { day: each.day.day_number(), change: each.change }
    moves.get_or_insert(each.edition_id, []).push(move)
  }

  moves
}

pub data Stocked { brochure_id: Int, title: Text, name: Text, supply: Supply }
Stocked is Row

// Each brochure's editions with their stock now, oldest first.
pub fn by_brochure(edit tx: Tx, reach: Reach) -> Map<Int, List<Stocked>> {
  editions = tx.all<Stocked>("""
    select brochure_id, title, name, edition.id as edition_id, bundle_size,
      withdrawn_on is not null as is_withdrawn,
      coalesce((select sum({net_change}) from {reach.stock_days()} where edition_id = edition.id), 0)
        ::bigint as in_stock
    from {reach.editions()} join {reach.brochures()} on brochure.id = edition.brochure_id
    order by edition.id
    """)
  editions.group_by(edition => edition.brochure_id)
}

// Every change to the stock goes through here.
pub fn record(edit tx: Tx, days: Changeable<StockDays>, entries: [Entry]) {
  // Each entry is checked by itself, so two can't be of the same edition.
  require Set.of(entries.map(entry => entry.edition_id)).size == entries.size

  first = entries.map(entry => entry.day).min() else return
  moves = moves_from(edit tx, days.read_only(), entries.map(entry => entry.edition_id), first)
  for entry in entries {
    new = Move { day: entry.day.day_number(), change: entry.change() }
    if not ledger.has_room_for(moves.get(entry.edition_id) else [], new) {
      fail error.conflict(
        "that would leave edition {entry.edition_id} with less than no stock, then or on a later day",
        code: "not_enough_stock",
      )
    }
  }

  _ = tx.insert_all(days, entries, on_conflict: """
    (edition_id, day) do update set
      received = stock_day.received + excluded.received,
      written_off = stock_day.written_off + excluded.written_off,
      delivered = stock_day.delivered + excluded.delivered,
      returned = stock_day.returned + excluded.returned
    """)
}

data StockDay is Json, Row {
  day: Date,
  received: Int,
  written_off: Int,
  delivered: Int,
  returned: Int,
  in_stock: Int,
}

// The latest day comes first.
fn list_days(viewer: Viewer, edit tx: Tx, id: Int, paging: Paging) -> Page<StockDay> {
  api.must_exist(edit tx, viewer.reach.editions(), id)
  days: sql.Rows<StockDay> = """
    select day, received, written_off, delivered, returned,
      (sum({net_change}) over (order by day))::bigint as in_stock
    from {viewer.reach.stock_days()} where edition_id = {id}
    """
  tx.page<StockDay>(days, "day desc", paging.page())
}

type Quantity = Int where 1 <= it <= 100_000_000

data Batch is Json { copies: Quantity, day: GivenDate? = none }

fn receive(keeper: Storekeeper, edit tx: Tx, id: Int, batch: Batch) {
  day = calendar.day_of_event(batch.day)
  api.must_exist(edit tx, keeper.editions(), id)
  record(edit tx, keeper.stock_days(), [Entry { edition_id: id, day, received: batch.copies }])
}

// For copies that the warehouse throws away, loses or sends back to the client.
fn write_off(keeper: Storekeeper, edit tx: Tx, id: Int, batch: Batch) {
  day = calendar.day_of_event(batch.day)
  api.must_exist(edit tx, keeper.editions(), id)
  record(edit tx, keeper.stock_days(), [Entry { edition_id: id, day, written_off: batch.copies }])
}
