// Truckers' credits and debts as they stand now, and the route that lists them.
import format { Flat }
import json { Json }
import sql { Row }
import server/db { Page }
import server/http
import server/verbs { Verbs }
import ./access { Bearer, Engineer }
import ./api { Paging }
import ./rules/ledger { Balance }

pub fn add_routes(edit router: http.Router<Bearer>) {
  router.read("GET /adjustments", list_adjustments)
}

pub data Record is Json, Row { balance: Flat<Balance>, cancelled_by: Int?, cancel_reason: Text? }

// Every adjustment, with what is open of it. Pay runs, corrections, cancellations and the list of
// truckers all read this too, so that they agree.
pub fn records(engineer: Engineer) -> sql.Rows<Record> {
  """
    select *, case when cancelled_by is not null then 0 else amount_kes - (
      select coalesce(sum(settled_kes), 0) from {access.portions(engineer)}
      where adjustment_id = adjustment.id) end as open_kes
    from {access.adjustments(engineer)}
    left join {access.cancellations(engineer)} on advance_id = adjustment.id
    """
}

data Filter is http.Query { trucker_id: Int? }

fn list_adjustments(engineer: Engineer, filter: Filter, paging: Paging) -> Page<Record> {
  var rows = records(engineer)
  if filter.trucker_id is some(trucker_id) { rows = rows.where("trucker_id = {trucker_id}") }
  db.page<Record>(rows, "id", paging.page())
}
