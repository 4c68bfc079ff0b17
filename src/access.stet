// Who is calling, and which tables they may reach. A statement takes each table from one of these
// functions, and each asks for a caller, so a handler can't forget to check the role.

import error
import json { Json }
import keys
import sql { Row }
import server/auth
import server/http { SignedIn, Staff }
import server/tables
import server/verbs

// ## Callers

// The library knows a role by its position, and treats the engineer and any after it as staff.
pub type Role = pit_clerk | road_clerk | engineer
pub Role is Json
pub Role is Row

// Who signed in, and with which stored token. The admin's isn't stored.
pub data Bearer { account_id: Int, token_hash: [u8; 32]? = none }

pub type Engineer = Staff<Bearer>

// The first migration adds this account, which is an engineer.
pub const admin_id = 1

// Each book is written by its own kind of clerk alone, and never by an engineer, so that no one
// account can make up a load.
pub check PitClerk { pub id: Int }
pub check RoadClerk { pub id: Int }

pub PitClerk is verbs.Caller<Bearer> {
  checks = ["pit_clerk"]
  fn admit(take by: SignedIn<Bearer>, _given: (), edit _tx: verbs.NoDatabase) -> PitClerk {
    claim succeeds == (by.role == Int(Role.pit_clerk))

    if by.role != Int(Role.pit_clerk) { fail error.forbidden("only a pit clerk writes tickets") }
    PitClerk { id: by.id.account_id }
  }
}

pub RoadClerk is verbs.Caller<Bearer> {
  checks = ["road_clerk"]
  fn admit(take by: SignedIn<Bearer>, _given: (), edit _tx: verbs.NoDatabase) -> RoadClerk {
    claim succeeds == (by.role == Int(Role.road_clerk))

    if by.role != Int(Role.road_clerk) { fail error.forbidden("only a road clerk writes receipts") }
    RoadClerk { id: by.id.account_id }
  }
}

// Idempotency keys and the log go by this, so they carry over to the account's next token.
fn account_of(bearer: Bearer) -> Text { "{bearer.account_id}" }

data TokenOwner is Row { id: Int, role: Role }

// The admin's token is a setting. Every other is stored, as its hash.
pub fn sign_in(request: http.SignInRequest, admin_token: keys.Key) -> auth.SignIn<Bearer> {
  proof = auth.verify_key("ADMIN_TOKEN", request.bearer(), admin_token) catch e {
    return auth.key_unavailable(e)
  }

  if proof is not none {
    admin = Bearer { account_id: admin_id }
    return auth.by_proof_lookup_with_id(proof, _ => :found(admin, Int(Role.engineer)), account_of)
  }

  auth.by_hash_with_id(request.bearer(), hash => {
    owner = Accounts.whole().find_by_token<TokenOwner>("token_hash", hash) else return :unknown
    :found(Bearer { account_id: owner.id, token_hash: hash }, Int(owner.role))
  }, account_of)
}

// ## Tables

pub type Editable<T> = sql.Writable<T, sql.Everyone>

pub type Accounts {}

Accounts is tables.OfMember {
  name = "account"
  member_column = "id"
}

pub fn accounts(engineer: Engineer) -> Editable<Accounts> { Accounts.whole().for_staff(engineer) }

// Every other row belongs to the road job, so the caller's role alone decides who reaches it.

pub type Pits {}
Pits is tables.Shared { name = "pit" }
pub fn pits(_: Engineer) -> Editable<Pits> { Pits.rows() }
pub fn visible_pits(_: SignedIn<Bearer>) -> sql.Rows<Pits> { Pits.rows().read_only() }

pub type Stretches {}
Stretches is tables.Shared { name = "stretch" }
pub fn stretches(_: Engineer) -> Editable<Stretches> { Stretches.rows() }

pub fn visible_stretches(_: SignedIn<Bearer>) -> sql.Rows<Stretches> {
  Stretches.rows().read_only()
}

pub type Closures {}
Closures is tables.Shared { name = "pit_closure" }
pub fn closures(_: Engineer) -> Editable<Closures> { Closures.rows() }

pub type Authorizations {}
Authorizations is tables.Shared { name = "pit_authorization" }
pub fn authorizations(_: Engineer) -> Editable<Authorizations> { Authorizations.rows() }

pub type Truckers {}
Truckers is tables.Shared { name = "trucker" }
pub fn truckers(_: Engineer) -> Editable<Truckers> { Truckers.rows() }

pub type Trucks {}
Trucks is tables.Shared { name = "truck" }
pub fn trucks(_: Engineer) -> Editable<Trucks> { Trucks.rows() }

pub type Sales {}
Sales is tables.Shared { name = "truck_sale" }
pub fn sales(_: Engineer) -> Editable<Sales> { Sales.rows() }

pub type Rates {}
Rates is tables.Shared { name = "rate" }
pub fn rates(_: Engineer) -> Editable<Rates> { Rates.rows() }

pub type Tickets {}
Tickets is tables.Shared { name = "ticket" }
pub fn tickets(_: Engineer) -> Editable<Tickets> { Tickets.rows() }
pub fn ticket_book(_: PitClerk) -> Editable<Tickets> { Tickets.rows() }

pub type Receipts {}
Receipts is tables.Shared { name = "receipt" }
pub fn receipts(_: Engineer) -> Editable<Receipts> { Receipts.rows() }
pub fn receipt_book(_: RoadClerk) -> Editable<Receipts> { Receipts.rows() }

// The two books only check each other if neither clerk can copy from the other's.
pub fn visible_tickets(caller: SignedIn<Bearer>) -> sql.Rows<Tickets> {
  claim succeeds == (caller.role != Int(Role.road_clerk))

  if caller.role == Int(Role.road_clerk) { fail error.forbidden() }
  Tickets.rows().read_only()
}

pub fn visible_receipts(caller: SignedIn<Bearer>) -> sql.Rows<Receipts> {
  claim succeeds == (caller.role != Int(Role.pit_clerk))

  if caller.role == Int(Role.pit_clerk) { fail error.forbidden() }
  Receipts.rows().read_only()
}

pub type HandPairs {}
HandPairs is tables.Shared { name = "hand_pair" }
pub fn hand_pairs(_: Engineer) -> Editable<HandPairs> { HandPairs.rows() }

pub type Sheets {}
Sheets is tables.Shared { name = "sheet" }
pub fn sheets(_: Engineer) -> Editable<Sheets> { Sheets.rows() }

pub type PaidLoads {}
PaidLoads is tables.Shared { name = "paid_load" }
pub fn paid_loads(_: Engineer) -> Editable<PaidLoads> { PaidLoads.rows() }

pub type Adjustments {}
Adjustments is tables.Shared { name = "adjustment" }
pub fn adjustments(_: Engineer) -> Editable<Adjustments> { Adjustments.rows() }

pub type Portions {}
Portions is tables.Shared { name = "settled_portion" }
pub fn portions(_: Engineer) -> Editable<Portions> { Portions.rows() }

pub type Cancellations {}
Cancellations is tables.Shared { name = "cancellation" }
pub fn cancellations(_: Engineer) -> Editable<Cancellations> { Cancellations.rows() }

pub type Amendments {}
Amendments is tables.Shared { name = "amendment" }
pub fn amendments(_: Engineer) -> Editable<Amendments> { Amendments.rows() }

pub type AdvanceKeys {}
AdvanceKeys is tables.Shared { name = "advance_key" }
pub fn advance_keys(_: Engineer) -> Editable<AdvanceKeys> { AdvanceKeys.rows() }
