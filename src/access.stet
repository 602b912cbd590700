// Who is calling, and which rows they may reach. A statement can only name a table through one of
// these functions.

import error
import json { Json }
import keys
import sql { Row }
import server/auth
import server/db { Tx }
import server/http { SignedIn, Staff }
import server/tables
import server/verbs
import ./api

// ## Callers

// The library knows a role by its position, and takes the last to be its `Staff`.
pub type Role = advertiser | route_worker | warehouse | manager
pub Role is Json
pub Role is Row

// The migration that creates the table adds this account, which is a manager's.
pub const admin_id = 1

data TokenOwner is Row { id: Int, role: Role }

// The admin's token is a setting. Every other is stored, as its hash.
pub fn sign_in(request: http.SignInRequest, admin_token: keys.Key) -> auth.SignIn<Text> {
  proof = auth.verify_key("ADMIN_TOKEN", request.bearer(), admin_token) catch e {
    return auth.key_unavailable(e)
  }

  if proof is not none {
    return auth.by_proof_lookup(proof, _ => :found("{admin_id}", Int(Role.manager)))
  }

  auth.by_hash(request.bearer(), hash => {
    owner = Accounts.whole().find_by_token<TokenOwner>("token_hash", hash) else return :unknown
    :found("{owner.id}", Int(owner.role))
  })
}

fn account_id(caller: SignedIn<Text>) -> Int {
  caller.id.to_int() else panic("sign_in gives each caller their account's id")
}

pub type Manager = Staff<Text>

// Whose rows a caller may read: one client's, or everyone's if `client_id` is none.
pub type Reach { client_id: Int? }

pub fn reach_of_manager(_: Manager) -> Reach { Reach { client_id: none } }

// Anyone who's signed in. An advertiser reaches only their own client's rows.
pub check Viewer { pub readonly reach: Reach }

pub Viewer is verbs.Caller<Text> {
  checks = ["own_client"]
  fn admit(take by: SignedIn<Text>, _given: (), edit tx: Tx) -> Viewer {
    if by.role != Int(Role.advertiser) { return Viewer { reach: Reach { client_id: none } } }
    Viewer { reach: Reach { client_id: own_client(by, edit tx) } }
  }
}

fn own_client(advertiser: SignedIn<Text>, edit tx: Tx) -> Int {
  id = account_id(advertiser)
  tx.one<Int>("select client_id from {Accounts.rows()} where id = {id} and client_id is not null")
    else fail error.forbidden()
}

// Someone who may see the money of the client in the path: a manager, or one of its advertisers.
// Either of them reaches only that client's rows.
pub check ClientReader { pub readonly reach: Reach, client_id: Int }

data OfClient { client_id: Int }

pub ClientReader is verbs.Caller<Text> {
  checks = ["own_client", "not_route_worker", "not_warehouse"]
  fn admit(take by: SignedIn<Text>, given: OfClient, edit tx: Tx) -> ClientReader {
    if by.role != Int(Role.manager) {
      if own_client(by, edit tx) != given.client_id { fail error.not_found() }
    }

    api.must_exist(edit tx, Clients.rows(), given.client_id)
    ClientReader { reach: Reach { client_id: given.client_id }, client_id: given.client_id }
  }
}

// Anyone who works for the network.
pub check Employee { pub readonly reach: Reach }

pub Employee is verbs.Caller<Text> {
  checks = ["not_advertiser"]
  fn admit(take by: SignedIn<Text>, _given: (), edit _tx: verbs.NoDatabase) -> Employee {
    Employee { reach: reach_of_employee(by, [:route_worker, :warehouse, :manager]) }
  }
}

// Someone who works in the warehouse, or a manager.
pub check Storekeeper { pub readonly reach: Reach }

pub Storekeeper is verbs.Caller<Text> {
  checks = ["not_advertiser", "not_route_worker"]
  fn admit(take by: SignedIn<Text>, _given: (), edit _tx: verbs.NoDatabase) -> Storekeeper {
    Storekeeper { reach: reach_of_employee(by, [:warehouse, :manager]) }
  }
}

// A route worker, or a manager. Workers cover for each other, so they may visit any rack.
pub check RouteWorker { pub readonly reach: Reach, pub readonly account_id: Int, is_manager: Bool }

pub RouteWorker is verbs.Caller<Text> {
  checks = ["not_advertiser", "not_warehouse"]
  fn admit(take by: SignedIn<Text>, _given: (), edit _tx: verbs.NoDatabase) -> RouteWorker {
    reach = reach_of_employee(by, [:route_worker, :manager])
    RouteWorker { reach, account_id: account_id(by), is_manager: by.role == Int(Role.manager) }
  }
}

fn reach_of_employee(caller: SignedIn<Text>, allowed: [Role]) -> Reach {
  if not allowed.any(role => Int(role) == caller.role) { fail error.forbidden() }
  Reach { client_id: none }
}

// ## Tables

pub type Accounts {}
Accounts is tables.Shared { name = "account" }

pub type Clients {}
Clients is tables.Shared { name = "client" }

pub type Brochures {}
Brochures is tables.Shared { name = "brochure" }

pub type Editions {}
Editions is tables.Shared { name = "edition" }

pub type StockDays {}
StockDays is tables.Shared { name = "stock_day" }

pub type Routes {}
Routes is tables.Shared { name = "route" }

pub type Racks {}
Racks is tables.Shared { name = "rack" }

pub type Closures {}
Closures is tables.Shared { name = "closure" }

pub type Bookings {}
Bookings is tables.Shared { name = "booking" }

pub type FeeChanges {}
FeeChanges is tables.Shared { name = "fee_change" }

pub type Visits {}
Visits is tables.Shared { name = "visit" }

pub type PocketCounts {}
PocketCounts is tables.Shared { name = "pocket_count" }

pub type EarlyEstimates {}
EarlyEstimates is tables.Shared { name = "early_estimate" }

pub type EditionCounts {}
EditionCounts is tables.Shared { name = "edition_count" }

pub type Statements {}
Statements is tables.Shared { name = "statement" }

pub type StatementLines {}
StatementLines is tables.Shared { name = "statement_line" }

// ## What each role may see

pub fn Reach.clients(self) -> sql.Rows<Clients> {
  rows = Clients.rows().read_only()
  if @client_id is some(id) { rows.where("id = {id}") } else { rows }
}

pub fn Reach.brochures(self) -> sql.Rows<Brochures> {
  rows = Brochures.rows().read_only()
  if @client_id is some(id) { rows.where("client_id = {id}") } else { rows }
}

pub fn Reach.editions(self) -> sql.Rows<Editions> {
  rows = Editions.rows().read_only()
  if @client_id is none { return rows }
  rows.where("brochure_id in (select brochure.id from {@brochures()})")
}

pub fn Reach.stock_days(self) -> sql.Rows<StockDays> {
  rows = StockDays.rows().read_only()
  if @client_id is none { return rows }
  rows.where("edition_id in (select edition.id from {@editions()})")
}

pub fn Employee.routes(self) -> sql.Rows<Routes> { Routes.rows().read_only() }

pub fn Reach.bookings(self) -> sql.Rows<Bookings> {
  rows = Bookings.rows().read_only()
  if @client_id is none { return rows }
  rows.where("brochure_id in (select brochure.id from {@brochures()})")
}

pub fn Reach.fee_changes(self) -> sql.Rows<FeeChanges> {
  rows = FeeChanges.rows().read_only()
  if @client_id is none { return rows }
  rows.where("booking_id in (select booking.id from {@bookings()})")
}

pub fn Reach.racks(self) -> sql.Rows<Racks> {
  rows = Racks.rows().read_only()
  if @client_id is none { return rows }
  rows.where("id in (select booking.rack_id from {@bookings()})")
}

pub fn Reach.closures(self) -> sql.Rows<Closures> {
  rows = Closures.rows().read_only()
  if @client_id is none { return rows }
  rows.where("rack_id in (select booking.rack_id from {@bookings()})")
}

pub fn Reach.pocket_counts(self) -> sql.Rows<PocketCounts> {
  rows = PocketCounts.rows().read_only()
  if @client_id is none { return rows }
  rows.where("booking_id in (select booking.id from {@bookings()})")
}

pub fn Reach.edition_counts(self) -> sql.Rows<EditionCounts> {
  rows = EditionCounts.rows().read_only()
  if @client_id is none { return rows }
  rows.where("booking_id in (select booking.id from {@bookings()})")
}

pub fn early_estimates(_: Manager) -> sql.Rows<EarlyEstimates> { EarlyEstimates.rows().read_only() }

pub fn Employee.visits(self) -> sql.Rows<Visits> { Visits.rows().read_only() }

pub fn ClientReader.statements(self) -> sql.Rows<Statements> {
  Statements.rows().read_only().where("client_id = {@client_id}")
}

pub fn ClientReader.statement_lines(self) -> sql.Rows<StatementLines> {
  StatementLines.rows().read_only().where("client_id = {@client_id}")
}

// ## What each role may change

pub type Changeable<T> = sql.Writable<T, sql.Everyone>

pub fn managed_accounts(_: Manager) -> Changeable<Accounts> { Accounts.rows() }

pub fn managed_clients(_: Manager) -> Changeable<Clients> { Clients.rows() }

pub fn managed_brochures(_: Manager) -> Changeable<Brochures> { Brochures.rows() }

pub fn managed_routes(_: Manager) -> Changeable<Routes> { Routes.rows() }

pub fn managed_racks(_: Manager) -> Changeable<Racks> { Racks.rows() }

pub fn managed_closures(_: Manager) -> Changeable<Closures> { Closures.rows() }

pub fn managed_bookings(_: Manager) -> Changeable<Bookings> { Bookings.rows() }

pub fn managed_fee_changes(_: Manager) -> Changeable<FeeChanges> { FeeChanges.rows() }

pub fn managed_pocket_counts(_: Manager) -> Changeable<PocketCounts> { PocketCounts.rows() }

pub fn managed_statements(_: Manager) -> Changeable<Statements> { Statements.rows() }

pub fn managed_statement_lines(_: Manager) -> Changeable<StatementLines> { StatementLines.rows() }

pub fn Storekeeper.editions(self) -> Changeable<Editions> { Editions.rows() }

pub fn Storekeeper.stock_days(self) -> Changeable<StockDays> { StockDays.rows() }

pub fn RouteWorker.stock_days(self) -> Changeable<StockDays> { StockDays.rows() }

// A worker may only undo their own visits.
pub fn RouteWorker.visits(self) -> Changeable<Visits> {
  if @is_manager { Visits.rows() } else { Visits.rows().where("account_id = {@account_id}") }
}

pub fn RouteWorker.pocket_counts(self) -> Changeable<PocketCounts> { PocketCounts.rows() }

pub fn RouteWorker.edition_counts(self) -> Changeable<EditionCounts> { EditionCounts.rows() }
