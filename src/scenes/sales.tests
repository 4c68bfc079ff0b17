// Trucks that change hands, and who is then paid for their loads.
import tasks
import server/scenarios { Reply }
import ./helpers/drawn { MarchDay, TruckId }
import ./helpers/job { set_up_job }
import ./helpers/replies { Owner, column, conflict_of, ids_in, listed }
import ./helpers/requests { Clerks, owners_json, pay_run, preview_pay, sell, totals_in }
import ./helpers/server { add, engineer, with_server }

with scenarios

// Otieno sells from the 4th. The second load leaves just before that, and is tipped on it.
fn set_up_sold_truck() {
  clerks = set_up_job()
  expect sell(1, 2, "04").status() == 204
  clerks.haul_at("02T08")
  clerks.haul("midnight", "KDA 123B", "03T23:50", "04T00:10")
  clerks.haul_at("04T08")
}

test "a load is owed to whoever owned its truck on the day that it left the pit" {
  with_server(() => {
    set_up_sold_truck()
    expect column("/loads?trucker_id=1", "ticket.id") == "1,2"
    expect column("/loads", "truck.trucker_id") == "1,1,2"
    expect column("/trucks", "trucker_id") == "2,2"
    expect owners_json() == `[{"trucker_id":1},{"trucker_id":2,"owned_from":"2026-03-04"}]`
    expect totals_in(preview_pay("04")) == "1: 2360.00, 2: 1180.00"
    expect totals_in(pay_run("04")) == "1: 2360.00, 2: 1180.00"
  })
}

test "a change of owner needs its day, and can replace any from that day on" {
  with_server(() => {
    set_up_sold_truck()
    before = engineer().get("/trucks").body
    for (patch, status) in [
      (`{"trucker_id":1}`, 400),
      (`{"owned_from":"2026-03-03"}`, 400),
      (`{"trucker_id":1,"owned_from":null,"capacity_m3":9}`, 400),
      (`{"trucker_id":null}`, 400),
      (`{"trucker_id":1,"owned_from":"0000-01-01"}`, 400),
      (`{"trucker_id":1,"owned_from":"2026-03-03","later_owners":null}`, 400),
      (`{"capacity_m3":9,"later_owners":"replace"}`, 400),
      (`{"trucker_id":9,"owned_from":"2026-03-03","capacity_m3":9,"later_owners":"replace"}`, 409),
    ] {
      expect engineer().patch("/trucks/1", patch).status() == status
      expect engineer().get("/trucks").body == before
    }

    expect sell(9, 2, "03").status() == 404 and sell(1, 2, "03", "replace").status() == 204
    expect owners_json() == `[{"trucker_id":1},{"trucker_id":2,"owned_from":"2026-03-03"}]`
    expect totals_in(pay_run("04")) == "1: 1180.00, 2: 2360.00"
  })
}

// Kamau buys the first truck from the 20th.
fn set_up_later_owner() -> Clerks {
  clerks = set_up_job()
  add("/truckers", `{"name":"Kamau"}`)
  expect sell(1, 3, "20").status() == 204
  clerks
}

test "a sale that is dated before another is refused, unless the later one is to be kept" {
  with_server(() => {
    clerks = set_up_later_owner()
    before = engineer().get("/trucks").body
    forgotten = `{"trucker_id":2,"owned_from":"2026-03-10","capacity_m3":8}`
    refusal = engineer().patch("/trucks/1", forgotten)
    expect conflict_of(refusal) == "has_later_owners" and refusal.contains("2026-03-20")
    expect engineer().get("/trucks").body == before

    expect sell(1, 2, "10", "keep").status() == 204 and column("/trucks", "trucker_id") == "3,2"
    expect sell(1, 2, "09").contains("2026-03-10") and sell(2, 1, "09").status() == 204
    expect owners_json()
      == `[{"trucker_id":1},{"trucker_id":2,"owned_from":"2026-03-10"},`
        + `{"trucker_id":3,"owned_from":"2026-03-20"}]`
    for day in ["09", "10", "19", "20"] { clerks.haul_at("{day}T08") }
    expect totals_in(pay_run("20")) == "1: 1180.00, 2: 2360.00, 3: 1180.00"
  })
}

test "later owners are replaced if the engineer asks, and an owner from the same day always is" {
  with_server(() => {
    clerks = set_up_later_owner()
    expect sell(1, 2, "10", "replace").status() == 204
    expect owners_json() == `[{"trucker_id":1},{"trucker_id":2,"owned_from":"2026-03-10"}]`
    expect sell(1, 1, "10").status() == 204
    clerks.haul_at("21T08")
    expect totals_in(pay_run("21")) == "1: 1180.00"

    expect sell(1, 2, "10", "both").status() == 400
    expect engineer().patch("/trucks/1", `{"later_owners":"keep"}`).status() == 400
  })
}

test "a sale may be far ahead, and a new capacity or plate still applies to the seller's loads" {
  with_server(() => {
    set_up_job().haul_at("02T08")
    patch = `{"plate":"kda123b","capacity_m3":9,"trucker_id":2,"owned_from":"9999-12-31"}`
    expect engineer().patch("/trucks/1", patch).status() == 204
    expect column("/trucks", "trucker_id") == "2,2"
    expect column("/loads", "truck") == "\{id:1,plate:kda123b,trucker_id:1,capacity_m3:9.00}"
  })
}

test "when a truck is sold twice at once, one sale comes after the other" {
  second_day = each("03", "04")
  with_server(() => {
    _ = set_up_job()
    add("/truckers", `{"name":"Kamau"}`)
    statuses = tasks.map_index(2, i => sell(1, i + 2, ["03", second_day][i], "replace").status())
    expect statuses == [204, 204]

    // Wanjiru's sale is dated no later than Kamau's, so it replaces his if it comes second.
    wanjiru = `,{"trucker_id":2,"owned_from":"2026-03-03"}`
    kamau = ",\{\"trucker_id\":3,\"owned_from\":\"2026-03-{second_day}\"}"
    kamau_last = if second_day == "03" { kamau } else { wanjiru + kamau }
    expect [wanjiru, kamau_last].any(later => owners_json() == `[{"trucker_id":1}` + later + "]")
  })
}

type TruckerId = Int where 1 <= it <= 3
type Asked = nothing | keep | replace
data Deal { trucker_id: TruckerId, day: MarchDay, later_owners: Asked }

fn Deal.send(self, truck_id: Int = 1) -> Reply {
  asked: Str? = if @later_owners is :nothing { none } else { @later_owners.name }
  sell(truck_id, @trucker_id, "0{@day}", asked)
}

type Dealing = sell(TruckId, Deal) | haul(TruckId, MarchDay, Bool) | pay(MarchDay)
type Dealings = List<Dealing> where it.size <= 8

test "however sales, late loads and pay runs are mixed, each load is paid to that day's owner" (
  dealings: Dealings,
) {
  set_time_limit(2m)
  with_server(() => {
    clerks = set_up_job()
    add("/truckers", `{"name":"Kamau"}`)

    // Each truck's owner on each day, the days on which it was sold, and the truck and day of each
    // unpaid ticket.
    var owner_on = [[1; 7], [2; 7]], is_sold_on = [[false; 7]; 2], unpaid = Map<Int, (Int, Int)>()
    for dealing in dealings + [Dealing.pay(6)] {
      match dealing {
        :sell(truck_id, deal) => {
          reply = deal.send(truck_id)
          next_sale =
            [3, 4, 5, 6].first_where(day => day > deal.day and is_sold_on[truck_id - 1][day])
          if deal.later_owners is :nothing and next_sale is some(day) {
            expect conflict_of(reply) == "has_later_owners" and reply.contains("2026-03-0{day}")
            continue
          }

          expect reply.status() == 204
          until = if deal.later_owners is :keep { next_sale else 7 } else { 7 }
          for day in deal.day..until {
            owner_on[truck_id - 1][day] = deal.trucker_id
            is_sold_on[truck_id - 1][day] = day == deal.day
          }
        }
        :haul(truck_id, day, is_at_night) => {
          // One load is tipped on the next day, and the other leaves on the day before by UTC.
          (left, tipped) = if is_at_night {
            ("0{day}T23:50", "0{day + 1}T00:10")
          } else {
            ("0{day}T02:00", "0{day}T02:20")
          }

          (serial, plate) = ("{truck_id} {left}", ["KDA 123B", "KCX 508J"][truck_id - 1])
          ticket = clerks.ticket(serial, plate, left)
          if ticket.status() == 409 { continue }  // It's already entered.
          expect clerks.receipt(serial, plate, tipped).status() == 201
          unpaid[ticket.int_at("id")] = (truck_id, day)
        }
        :pay(through) => {
          run = pay_run("0{through}")
          if run.status() == 409 { continue }  // Nothing is due.
          for id in ids_in(run, "id") {
            sheet = engineer().get("/sheets/{id}")
            for ticket_id in ids_in(sheet, "ticket_id") {
              (truck_id, day) = unpaid.swap_remove(ticket_id) else panic("it was paid twice")
              expect sheet.int_at("trucker_id") == owner_on[truck_id - 1][day]
            }
          }
        }
      }
    }

    // Only a load of the last night can have been tipped too late for the last pay run.
    expect unpaid.all((_, load) => load.1 == 6)
  })
}

type Deals = List<[Deal; 2]> where it.size <= 5

fn Deal.is_among(self, owners: [Owner]) -> Bool {
  owners.any(owner => owner.trucker_id == @trucker_id and owner.owned_from == "2026-03-0{@day}")
}

fn Deal.may_remove(self, other: Deal) -> Bool {
  @day == other.day or (@later_owners is :replace and @day < other.day)
}

test "whatever sales are made at once, none is lost unless the engineer asked for that" (
  rounds: Deals,
) {
  set_time_limit(2m)
  with_server(() => {
    _ = set_up_job()
    add("/truckers", `{"name":"Kamau"}`)

    var standing: List<Deal> = [Deal { trucker_id: 3, day: 5, later_owners: :nothing }]
    expect standing[0].send().status() == 204
    for deals in rounds {
      statuses = tasks.map_index(2, i => deals[i].send().status())
      expect statuses.all(status => status is 204 | 409)
      made = [0, 1].filter(i => statuses[i] == 204).map(i => deals[i])
      owners = listed<Owner>("/trucks", "items.0.owners")
      standing += made
      for lost in standing.filter(deal => not deal.is_among(owners)) {
        expect made.any(deal => deal != lost and deal.may_remove(lost))
      }

      standing.retain(deal => deal.is_among(owners))
    }
  })
}
