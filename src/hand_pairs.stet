// The routes by which the engineer pairs two papers that the rules wouldn't, as after a breakdown.
import error
import format { Flat }
import json { Json }
import sql { Row }
import server/db { Page, Tx }
import server/http { Created }
import server/verbs { Verbs }
import ./access { Bearer, Engineer }
import ./api { Added, Paging, Reason }
import ./books
import ./rules/paperwork { HandPair }
import ./rules/settlement { Books }
import ./rules/travel

pub fn add_routes(edit router: http.Router<Bearer>) {
  router.read("GET /hand-pairs", list_pairs)
  router.change("POST /hand-pairs", add_pair)
  router.change("DELETE /hand-pairs/:id", remove_pair)
}

data PairRecord is Json, Row { id: Int, pair: Flat<HandPair>, reason: Text, ruled_by: Int }

fn list_pairs(engineer: Engineer, paging: Paging) -> Page<PairRecord> {
  db.page<PairRecord>(access.hand_pairs(engineer), "id", paging.page())
}

data NewPair is Json { ticket_id: Int, receipt_id: Int, truck_id: Int, reason: Reason }

// The engineer may overrule plates and travel times, but not make a trip that can't have happened,
// or one that shuts out other loads.
fn check_possible(take current: Books, new: NewPair) {
  ticket = current.papers.tickets.first_where(paper => paper.id == new.ticket_id)
    else fail error.conflict("that ticket is void, paid or unknown", code: "not_open")
  receipt = current.papers.receipts.first_where(paper => paper.id == new.receipt_id)
    else fail error.conflict("that receipt is void, paid or unknown", code: "not_open")
  if not current.trucks.any(truck => truck.id == new.truck_id) {
    fail error.conflict("there is no such truck", code: "unknown_truck")
  }

  if current.papers.hand_pairs.any(
    pair => pair.ticket_id == new.ticket_id or pair.receipt_id == new.receipt_id
  ) {
    fail error.conflict("one of those papers is already paired by hand", code: "already_paired")
  }

  if receipt.tipped_at < ticket.left_at - travel.watch_error {
    fail error.conflict("that receipt was written before the truck left", code: "backwards")
  }

  current.papers.hand_pairs.push(HandPair {
    ticket_id: new.ticket_id,
    receipt_id: new.receipt_id,
    truck_id: new.truck_id,
  })

  settled = current.settle()
  own = settled.loads.first_where(judged => judged.load.ticket.id == new.ticket_id)
    else fail error.conflict("that truck was on another trip", code: "overlapping_trip")

  if not own.load.blocked.is_empty() {
    tickets = listed(own.load.blocked.map(trip => trip.ticket_id))
    receipts = listed(own.load.blocked.map(trip => trip.receipt_id))
    fail error.conflict(
      "that pair would block tickets {tickets} and receipts {receipts}",
      code: "blocks_other_loads",
    )
  }
}

// Each id once, in order.
fn listed(take ids: List<Int>) -> error.Sentence {
  ids.sort()
  ids.dedup()
  var words: error.Sentence = "{ids[0]}"
  for id in ids[1..] { words = "{words}, {id}" }
  words
}

fn add_pair(engineer: Engineer, edit tx: Tx, new: NewPair) -> Created<Added> {
  check_possible(books.fetch(engineer, edit tx), new)
  api.created(tx.execute_one<Added>("""
    insert into {access.hand_pairs(engineer)} (ticket_id, receipt_id, truck_id, reason, ruled_by)
    values ({new.ticket_id}, {new.receipt_id}, {new.truck_id}, {new.reason},
      {engineer.id.account_id})
    returning id
    """))
}

fn remove_pair(engineer: Engineer, edit tx: Tx, id: Int) {
  tx.must_change("delete from {access.hand_pairs(engineer)} where id = {id}")
}
