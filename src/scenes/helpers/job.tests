// The one job that the scenes are set on, in March 2026.
import ./requests { Clerks, add_clerks, pay_run, set_rate, totals_in }
import ./server { add }

pub fn set_up_road() {
  add("/pits", `{"name":"Kambi","chainage_m":0,"track_m":2000,"approved_from":"2026-03-02"}`)
  add("/stretches", `{"name":"Soko","from_m":5000,"to_m":20000,"ordered_m3":1800}`)
}

pub fn set_up_fleet() {
  add("/truckers", `{"name":"Otieno"}`)
  add("/truckers", `{"name":"Wanjiru"}`)
  add("/trucks", `{"plate":"KDA 123B","trucker_id":1,"capacity_m3":7}`)
  add("/trucks", `{"plate":"KCX 508J","trucker_id":2,"capacity_m3":12}`)
}

// A load from Kambi that is tipped at 6,000 m earns 1,180 shillings.
pub fn set_up_job() -> Clerks {
  set_up_road()
  set_up_fleet()
  set_rate("02", 500, 85)
  add_clerks()
}

// This chainage is 20 km from Kambi and 3 km from Mto. A load that is paid from Mto earns 755.
pub const near_mto = 18_000

pub fn add_mto() {
  add("/pits", `{"name":"Mto","chainage_m":20000,"track_m":1000,"approved_from":"2026-03-02"}`)
}

// It begins where Soko ends, and one load of the second truck fills its order.
pub fn add_shule() {
  add("/stretches", `{"name":"Shule","from_m":20000,"to_m":21000,"ordered_m3":10}`)
}

// Two loads for the first trucker and one for the second, which earn 755 shillings each.
pub fn set_up_three_loads() -> Clerks {
  clerks = set_up_job()
  add_mto()
  clerks.haul("1", "KDA 123B", "08T08:00", "08T08:40", near_mto)
  clerks.haul("2", "KCX 508J", "08T08:10", "08T08:50", near_mto)
  clerks.haul("3", "KDA 123B", "09T08:00", "09T08:40", near_mto)
  clerks
}

// Pays Otieno for a load at 08:00 on each of these days.
pub fn set_up_paid_loads(days: [Str]) -> Clerks {
  clerks = set_up_job()
  for day in days { clerks.haul_at("{day}T08") }
  expect totals_in(pay_run()) == "1: {1180 * days.size}.00"
  clerks
}
