// The routes for what a load and a kilometre earn. A rate is known by its first day.
import json { Json }
import time { Date }
import server/db { Page, Tx }
import server/http
import server/verbs { Verbs }
import ./access { Bearer, Engineer }
import ./api { Paging }
import ./rules/pay { Rate }
import ./rules/units { Price }

pub fn add_routes(edit router: http.Router<Bearer>) {
  router.read("GET /rates", list_rates)
  router.change("PUT /rates/:first_day", set_rate)
  router.change("DELETE /rates/:first_day", remove_rate)
}

fn list_rates(engineer: Engineer, paging: Paging) -> Page<Rate> {
  db.page<Rate>(access.rates(engineer), "first_day", paging.page())
}

data Prices is Json { per_load_kes: Price, per_km_kes: Price }

fn set_rate(engineer: Engineer, edit tx: Tx, first_day: Date, new: Prices) {
  tx.execute("""
    insert into {access.rates(engineer)} (first_day, per_load_kes, per_km_kes)
    values ({first_day}, {new.per_load_kes}, {new.per_km_kes})
    on conflict (first_day) do update
    set per_load_kes = excluded.per_load_kes, per_km_kes = excluded.per_km_kes
    """)
}

fn remove_rate(engineer: Engineer, edit tx: Tx, first_day: Date) {
  tx.must_change("delete from {access.rates(engineer)} where first_day = {first_day}")
}
