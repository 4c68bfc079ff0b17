// Who may call each route, and what its replies may give away. The other scenes are in scenes/.
import json
import server/access_test { Customer }
import server/scenarios { anonymous }
import server/two_worlds
import ./scenes/helpers/job { set_up_job, set_up_three_loads }
import ./scenes/helpers/requests {
  Clerks, advance, authorize_kambi, pair_by_hand, pay_run, set_rate,
}
import ./scenes/helpers/server { add, add_account, with_server }

with scenarios

// ## Every route

// Gives each route something to show or to change.
fn with_job_under_way(scene: fn()) {
  with_server(() => {
    clerks = set_up_three_loads()
    expect pay_run("08").status() == 201
    add("/closures", `{"pit_id":2,"first_day":"2026-03-20"}`)
    authorize_kambi("10")
    for day in ["10", "11"] { clerks.haul(day, "smudged", "{day}T08:00", "{day}T08:40") }
    advance(1, 500, "02")
    expect pair_by_hand(4, 4).status() == 201
    set_rate("02", 600, 85)
    scene()
  })
}

fn set_up_crew(name: Str) -> Customer {
  (pit, road) = (add_account("{name}-pit", :pit_clerk), add_account("{name}-road", :road_clerk))
  (lead, sale) = (add_account(name, :engineer), `{"trucker_id":1,"owned_from":"2026-03-20"}`)
  expect lead.patch("/trucks/2", sale).status() == 204
  amendment = `{"receipt_id":1,"chainage_m":18000,"reason":"Mistyped"}`
  expect lead.post("/amendments", amendment).status() == 201
  ticket_id = Clerks { pit, road }.ticket(name, "smudged", "12T08:00").int_at("id")
  expect lead.post("/tickets/{ticket_id}/void", `{"reason":"Miscopied"}`).status() == 204
  from_m = 1000 * Int(name[0])  // Each crew's stretch is clear of the others.
  stretch = json.object().put("name", name).put("from_m", from_m).put("to_m", from_m + 500)
  expect lead.post("/stretches", stretch.put("ordered_m3", 10).finish()).status() == 201
  Customer {
    people: [lead, pit, road],
    refused: [
      (pit, "GET /* except /tickets /pits /stretches /healthz"),
      (pit, "POST PUT PATCH DELETE /* except /tickets"),
      (road, "GET /* except /receipts /pits /stretches /healthz"),
      (road, "POST PUT PATCH DELETE /* except /receipts"),
    ],
  }
}

// This finds each route by itself, including any that are added later.
test "a clerk can only keep their own book, and look up pits and stretches" {
  set_time_limit(5m)

  // One crew's correction leaves the other none to make, so scenes/corrections.tests tests who
  // may send it.
  access_test.run(with_job_under_way, set_up_crew, [:shared("/*"), :untested("POST /corrections")])
}

// ## Each book is hidden from the other clerk

test "no reply to a road clerk depends on a ticket" {
  set_time_limit(5m)
  two_worlds.run(with_server, worlds => {
    clerks = set_up_job()
    _ = worlds.secretly(
      owner: clerks.pit,
      outsiders: [clerks.road, anonymous()],
      () => clerks.ticket("7", "KDA 123B", "08T08:00"),
    )
    _ = clerks.receipt("7", "KDA 123B", "08T08:40")
  })
}

test "no reply to a pit clerk depends on a receipt" {
  set_time_limit(5m)
  two_worlds.run(with_server, worlds => {
    clerks = set_up_job()
    _ = worlds.secretly(
      owner: clerks.road,
      outsiders: [clerks.pit, anonymous()],
      () => clerks.receipt("7", "KDA 123B", "08T08:40"),
    )
    _ = clerks.ticket("7", "KDA 123B", "08T08:00")
  })
}
