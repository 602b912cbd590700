// Clients' brochures, and the editions of them that the warehouse records and withdraws.
import error
import json { Json }
import sql { Row }
import time { Date }
import server/db { Page, Tx }
import server/http { Created }
import server/verbs { Verbs }
import ./access { Manager, Reach, Storekeeper, Viewer }
import ./api { Added, Name, Paging }
import ./calendar { GivenDate }
import ./rules/packing { BundleSize }

pub fn add_routes(edit router: http.Router<Text>) {
  router.query("GET /brochures", list_brochures)
  router.change("POST /brochures", add_brochure)
  router.query("GET /brochures/:id/editions", list_editions)
  router.change("POST /brochures/:id/editions", add_edition)
  router.change("POST /editions/:id/withdrawal", withdraw)
  router.change("DELETE /editions/:id/withdrawal", reinstate)
}

// How long the printer takes to deliver a reprint.
pub type LeadDays = Int where 0 <= it <= 1000

pub data Brochure { id: Int, client_id: Int, title: Text, reprint_lead_days: LeadDays }
pub Brochure is Json
pub Brochure is Row

fn list_brochures(viewer: Viewer, edit tx: Tx, paging: Paging) -> Page<Brochure> {
  tx.page<Brochure>(viewer.reach.brochures(), "id", paging.page())
}

data NewBrochure is Json { client_id: Int, title: Name, reprint_lead_days: LeadDays = 21 }

fn add_brochure(manager: Manager, edit tx: Tx, new: NewBrochure) -> Created<Added> {
  api.must_exist(edit tx, access.managed_clients(manager), new.client_id)
  api.created(tx.execute_one<Added>("""
    insert into {access.managed_brochures(manager)} (client_id, title, reprint_lead_days)
    values ({new.client_id}, {new.title}, {new.reprint_lead_days}) returning id
    """))
}

pub data Edition { id: Int, name: Text, bundle_size: BundleSize, withdrawn_on: Date? }
Edition is Json
Edition is Row

data OfBrochure is Row { brochure_id: Int, edition: Edition }

// Each brochure's editions, oldest first.
pub fn editions_of(edit tx: Tx, reach: Reach, brochure_ids: [Int]) -> Map<Int, List<Edition>> {
  rows = tx.all<OfBrochure>("""
    select * from {reach.editions()}
    where brochure_id = {api.any_of(brochure_ids)} order by id
    """)

  var editions = Map<Int, List<Edition>>()
  for row in rows {
    editions.get_or_insert(row.brochure_id, []).push(row.edition)
  }

  editions
}

fn list_editions(viewer: Viewer, edit tx: Tx, id: Int, paging: Paging) -> Page<Edition> {
  api.must_exist(edit tx, viewer.reach.brochures(), id)
  tx.page<Edition>(viewer.reach.editions().where("brochure_id = {id}"), "id", paging.page())
}

data NewEdition is Json { name: Name, bundle_size: BundleSize }

fn add_edition(keeper: Storekeeper, edit tx: Tx, id: Int, new: NewEdition) -> Created<Added> {
  api.must_exist(edit tx, keeper.reach.brochures(), id)
  api.created(
    tx.execute_one<Added>("""
      insert into {keeper.editions()} (brochure_id, name, bundle_size)
      values ({id}, {new.name}, {new.bundle_size})
      on conflict (brochure_id, name) do nothing returning id
      """)
      else fail error.conflict("the brochure has an edition of that name", code: "name_taken")
  )
}

data Withdrawal is Json { day: GivenDate? = none }

fn withdraw(keeper: Storekeeper, edit tx: Tx, id: Int, withdrawal: Withdrawal) {
  day = calendar.day_of_event(withdrawal.day)
  edition = error.found(tx.find<Edition>(keeper.editions(), id))
  if edition.withdrawn_on is not none {
    fail error.conflict("it has already been withdrawn", code: "withdrawn")
  }

  tx.must_change("update {keeper.editions()} set withdrawn_on = {day} where id = {id}")
}

// For a withdrawal that was a mistake. Nothing else that's saved is worked out from one, apart from
// statements, and the next corrects those.
fn reinstate(keeper: Storekeeper, edit tx: Tx, id: Int) {
  tx.must_change(
    "update {keeper.editions()} set withdrawn_on = null where id = {id} and withdrawn_on is not null"
  )
}
