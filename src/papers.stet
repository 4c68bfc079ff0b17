// The routes for pit tickets and roadside receipts. A paper is kept as it was written. To correct
// one, the engineer voids it and the clerk enters it again.
import error
import format { Flat }
import json { Json }
import sql { Row }
import time { Date }
import server/db { Page, Tx }
import server/http { Created, SignedIn }
import server/verbs { Verbs }
import ./access { Bearer, Engineer, PitClerk, RoadClerk }
import ./api { Added, Paging, Reason }
import ./rules/serials
import ./rules/travel { Receipt, Ticket }
import ./rules/units { Metres }

pub fn add_routes(edit router: http.Router<Bearer>) {
  router.read("GET /tickets", list_tickets)
  router.change("POST /tickets", add_ticket)
  router.change("POST /tickets/:id/void", void_ticket)

  router.read("GET /receipts", list_receipts)
  router.change("POST /receipts", add_receipt)
  router.change("POST /receipts/:id/void", void_receipt)
}

// ## Entering

type Handwriting = Text
  where not it.is_blank() and it.char_count() <= 40, "must have 1 to 40 characters"

type Serial = Handwriting
  where serials.is_plain(it), "must have a letter or a digit, and only printable ASCII"

// An earlier time is a slip in the year.
const earliest_day = Date { year: 2000, month: 1, day: 1 }

fn check_time(written: Moment) {
  if written > Clock.now() + travel.watch_error {
    fail error.bad_request("that time is in the future")
  }

  if written < earliest_day.start_of_day() {
    fail error.bad_request("that time is before the year 2000")
  }
}

data NewTicket is Json { serial: Serial, plate: Handwriting, pit_id: Int, left_at: Moment }

fn add_ticket(clerk: PitClerk, edit tx: Tx, new: NewTicket) -> Created<Added> {
  check_time(new.left_at)
  api.created(tx.execute_one<Added>("""
    insert into {access.ticket_book(clerk)}
      (serial, serial_key, plate, pit_id, left_at, entered_by)
    values ({new.serial}, {serials.key(new.serial)}, {new.plate}, {new.pit_id}, {new.left_at},
      {clerk.id})
    returning id
    """))
}

data NewReceipt is Json {
  serial: Serial,
  plate: Handwriting,
  chainage_m: Metres,
  tipped_at: Moment,
}

fn add_receipt(clerk: RoadClerk, edit tx: Tx, new: NewReceipt) -> Created<Added> {
  check_time(new.tipped_at)
  api.created(tx.execute_one<Added>("""
    insert into {access.receipt_book(clerk)}
      (serial, serial_key, plate, chainage_m, tipped_at, entered_by)
    values ({new.serial}, {serials.key(new.serial)}, {new.plate}, {new.chainage_m}, {new.tipped_at},
      {clerk.id})
    returning id
    """))
}

// ## Listing

data History is Json, Row {
  entered_by: Int,
  entered_at: Moment,
  voided_by: Int?,
  void_reason: Text?,
}

data TicketRecord is Json, Row { ticket: Flat<Ticket>, history: Flat<History> }
data ReceiptRecord is Json, Row { receipt: Flat<Receipt>, history: Flat<History> }

data Search is http.Query { serial: Handwriting? }

fn list_tickets(caller: SignedIn<Bearer>, search: Search, paging: Paging) -> Page<TicketRecord> {
  var rows = access.visible_tickets(caller)
  if search.serial is some(serial) { rows = rows.where("serial_key = {serials.key(serial)}") }

  db.page<TicketRecord>(rows, "id desc", paging.page())
}

fn list_receipts(caller: SignedIn<Bearer>, search: Search, paging: Paging) -> Page<ReceiptRecord> {
  var rows = access.visible_receipts(caller)
  if search.serial is some(serial) { rows = rows.where("serial_key = {serials.key(serial)}") }

  db.page<ReceiptRecord>(rows, "id desc", paging.page())
}

// ## Voiding

data Voiding is Json { reason: Reason }

fn void_ticket(engineer: Engineer, edit tx: Tx, id: Int, voiding: Voiding) {
  tx.must_change("""
    update {access.tickets(engineer)}
    set voided_by = {engineer.id.account_id}, void_reason = {voiding.reason}
    where id = {id} and voided_by is null
    """)
}

fn void_receipt(engineer: Engineer, edit tx: Tx, id: Int, voiding: Voiding) {
  tx.must_change("""
    update {access.receipts(engineer)}
    set voided_by = {engineer.id.account_id}, void_reason = {voiding.reason}
    where id = {id} and voided_by is null
    """)
}

// ## Repeats

// The first release took one paper under several spellings, and the rules would see each as a paper
// of its own. So this fails while an unpaid paper shares its serial, and names that paper first.
pub fn check_no_repeats(engineer: Engineer, edit tx: Tx) {
  paid_loads = access.paid_loads(engineer)
  tickets = tx.one<List<Int>>("""
    select array_agg(id order by sheet_id nulls first, id)
    from {access.tickets(engineer)} left join {paid_loads} on ticket_id = id
    where voided_by is null group by pit_id, serial_key
    having count(*) > 1 and count(*) > count(sheet_id) order by min(id) limit 1
    """)
  receipts = tx.one<List<Int>>("""
    select array_agg(id order by sheet_id nulls first, id)
    from {access.receipts(engineer)} left join {paid_loads} on receipt_id = id
    where voided_by is null group by serial_key
    having count(*) > 1 and count(*) > count(sheet_id) order by min(id) limit 1
    """)

  if tickets is some(ids) { fail repeated("ticket", ids[0], ids[1]) }
  if receipts is some(ids) { fail repeated("receipt", ids[0], ids[1]) }
}

fn repeated(paper: Literal, id: Int, other_id: Int) -> error.Error {
  error.conflict(
    "{paper} {id} has the same serial as {paper} {other_id}, so one has to be voided",
    code: "repeated_paper",
  )
}
