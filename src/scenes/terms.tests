// Setting up a job: its pits, stretches, trucks and rates.
import server/scenarios
import ./helpers/job { set_up_fleet, set_up_road }
import ./helpers/requests { authorize_kambi, set_rate }
import ./helpers/server { add, add_account, engineer, with_server }

with scenarios

test "a pit is added, and approved later" {
  with_server(() => {
    pit = `{"name":"Kambi","chainage_m":0,"track_m":2000}`
    add("/pits", pit)
    expect engineer().post("/pits", pit).status() == 409
    expect engineer().patch("/pits/1", `{"track_m":-1}`).status() == 400
    expect engineer().patch("/pits/1", `{"approved_from":"0000-01-01"}`).status() == 400
    expect engineer().patch("/pits/2", `{"track_m":1}`).status() == 404
    expect engineer().patch("/pits/1", `{"approved_from":"2026-03-02"}`).status() == 204
    expect engineer().get("/pits").json_at("items")
      == `[{"id":1,"name":"Kambi","chainage_m":0,"track_m":2000,"approved_from":"2026-03-02"}]`
  })
}

test "stretches may touch but not overlap" {
  with_server(() => {
    add("/stretches", `{"name":"Shule","from_m":1000,"to_m":2000,"ordered_m3":900}`)
    add("/stretches", `{"name":"Soko","from_m":0,"to_m":1000,"ordered_m3":900.5}`)
    overlapping = `{"name":"Daraja","from_m":1999,"to_m":3000,"ordered_m3":900}`
    expect engineer().post("/stretches", overlapping).text_at("code") == "stretch_overlaps"
    expect engineer().patch("/stretches/2", `{"to_m":1001}`).status() == 409
    expect engineer().patch("/stretches/2", `{"to_m":0}`).status() == 400
    expect engineer().patch("/stretches/2", `{"ordered_m3":950}`).status() == 204
    expect engineer().get("/stretches").json_at("items.0")
      == `{"id":2,"name":"Soko","from_m":0,"to_m":1000,"ordered_m3":950.00}`
  })
}

test "a closure needs a real pit and days in order, and can be removed" {
  with_server(() => {
    set_up_road()
    add("/closures", `{"pit_id":1,"first_day":"2026-03-09"}`)
    backwards = `{"pit_id":1,"first_day":"2026-03-09","last_day":"2026-03-08"}`
    expect engineer().post("/closures", backwards).status() == 400
    expect engineer().post("/closures", `{"pit_id":9,"first_day":"2026-03-09"}`).status() == 409
    expect engineer().get("/closures").int_at("items.size") == 1
    expect engineer().delete("/closures/1").status() == 204
    expect engineer().get("/closures").int_at("items.size") == 0
  })
}

test "an authorization records who granted it and who withdrew it" {
  with_server(() => {
    set_up_road()
    authorize_kambi("10")
    expect add_account("wanjiru", :engineer).post("/authorizations/1/withdraw", "").status() == 204
    expect engineer().post("/authorizations/1/withdraw", "").status() == 404
    reply = engineer().get("/authorizations")
    expect reply.int_at("items.0.pit_id") == 1 and reply.text_at("items.0.reason") == "Flood"
    expect reply.int_at("items.0.granted_by") == 1 and reply.int_at("items.0.withdrawn_by") == 2
  })
}

test "a plate is registered once, however it is spelled" {
  with_server(() => {
    set_up_fleet()
    again = `{"plate":"kda-I238","trucker_id":2,"capacity_m3":7}`
    expect engineer().post("/trucks", again).text_at("code") == "plate_taken"
    expect engineer().patch("/trucks/2", `{"plate":"KDA123B"}`).status() == 409
    expect engineer().patch("/trucks/2", `{"plate":"- K -"}`).status() == 400
    expect engineer().patch("/trucks/2", `{"capacity_m3":0}`).status() == 400

    expect engineer().patch("/trucks/1", `{"plate":"KDA 777B"}`).status() == 204
    expect engineer().post("/trucks", again).status() == 201
    expect engineer().get("/trucks").int_at("items.size") == 3
  })
}

test "a day has one rate, which can be replaced or removed" {
  with_server(() => {
    set_rate("02", 400, 80)
    set_rate("02", 500, 85)
    set_rate("01", 1, 1)
    expect engineer().delete("/rates/2026-03-01").status() == 204
    expect engineer().get("/rates").json_at("items")
      == `[{"first_day":"2026-03-02","per_load_kes":500.00,"per_km_kes":85.00}]`
  })
}
