# Gravel Haul Tickets

An HTTP service on Postgres for a gravel road job. One clerk enters a ticket as each truck leaves
the pit, and another a receipt where it tips. The service pairs them by plate and travel time,
despite slips of the pen and wrong watches. The engineer gets each trucker's payment sheet, the
loads that never arrived, and the stretches that still need gravel.

Pairs and prices are worked out afresh for each request, so the books can be entered in any order.
They become final when a sheet is issued. NOTES.md has the rules, and the questions that are open.

## Running it

Build it with `stet build`. With an empty Postgres database (14 or later) in `DATABASE_URL`:

    export ADMIN_TOKEN=$(openssl rand -hex 16)   # signs in the first engineer
    tmp/main &

It listens on `HOST` and `PORT` (127.0.0.1:8080), and `HOSTS` lists any public names that it answers
to. Once it says that it's ready, this sets up a job, hauls one load and pays for it:

```sh
call() { curl -sS -w '\n' -H "Authorization: Bearer $1" -X "$2" "127.0.0.1:8080$3" ${4:+--json "$4"}; }
engineer() { call "$ADMIN_TOKEN" "$@"; }

engineer POST /pits '{"name":"Kambi","chainage_m":0,"track_m":2000,"approved_from":"2027-01-01"}'
engineer POST /stretches '{"name":"Soko","from_m":5000,"to_m":7000,"ordered_m3":1800}'
engineer POST /truckers '{"name":"Otieno Haulage"}'
engineer POST /trucks '{"plate":"KDA 123B","trucker_id":1,"capacity_m3":7}'
engineer PUT /rates/2027-01-01 '{"per_load_kes":500,"per_km_kes":85}'
engineer POST /accounts '{"name":"Akinyi","role":"pit_clerk"}'
engineer POST /accounts '{"name":"Barasa","role":"road_clerk"}'
pit=$(engineer POST /accounts/2/token | cut -d'"' -f4)
road=$(engineer POST /accounts/3/token | cut -d'"' -f4)

call "$pit" POST /tickets \
  '{"serial":"P41","plate":"KDA 123B","pit_id":1,"left_at":"2027-01-04T08:00:00+03:00"}'
call "$road" POST /receipts \
  '{"serial":"R17","plate":"kda 128b","chainage_m":6000,"tipped_at":"2027-01-04T08:20:00+03:00"}'

engineer POST /sheets '{"through":"2027-01-04"}'   # 500 + 8 km at 85 is 1180 shillings
engineer GET /sheets/1/csv
engineer GET /reports/gravel-needed
```

## Routes

A pit clerk may enter and list tickets, and a road clerk receipts. Both may list pits and stretches.
Everything else is for an `engineer`, who can't enter either paper. A chainage is a distance along
the road, and a pit's is where its track joins it. A field marked `?` is optional.

| Route | Takes, or gives |
|-|-|
| `GET, POST /tickets` | `serial`, `plate`, `pit_id`, `left_at`. List by `?serial` |
| `GET, POST /receipts` | `serial`, `plate`, `chainage_m`, `tipped_at`. List by `?serial` |
| `POST /tickets/:id/void`, `/receipts/:id/void` | `reason`. The clerk can then enter it again |
| `GET /loads` | Unpaid loads, by `?status` (`payable`, `held`), `trucker_id`, `from`, `through` |
| `GET, POST /hand-pairs`, `DELETE /hand-pairs/:id` | `ticket_id`, `receipt_id`, `truck_id`, `reason` |
| `GET /sheets/preview?through=DAY` | What each trucker would be paid |
| `POST /sheets` | `through`, `expected_total_kes?`. Issues every trucker's sheet |
| `GET /sheets`, `/sheets/:id`, `/sheets/:id/csv` | Issued sheets. List by `?trucker_id` |
| `GET /reports/never-arrived`, `/reports/unpaired-receipts` | Unpaired papers, by `?from`, `through` |
| `GET /reports/gravel-needed` | Stretches whose orders aren't filled |
| `GET, POST /pits`, `PATCH /pits/:id` | `name`, `chainage_m`, `track_m`, `approved_from?` |
| `GET, POST /closures`, `DELETE /closures/:id` | `pit_id`, `first_day`, `last_day?` |
| `GET, POST /authorizations`, `POST /authorizations/:id/withdraw` | `pit_id`, `stretch_id`, `first_day`, `last_day`, `reason` |
| `GET, POST /stretches`, `PATCH /stretches/:id` | `name`, `from_m`, `to_m`, `ordered_m3` |
| `GET, POST /truckers`, `PATCH /truckers/:id` | `name` |
| `GET, POST /trucks`, `PATCH /trucks/:id` | `plate`, `trucker_id`, `capacity_m3` |
| `GET /rates`, `PUT, DELETE /rates/:first_day` | `per_load_kes`, `per_km_kes` |
| `GET, POST /accounts`, `POST, DELETE /accounts/:id/token` | `name`, `role` |

A load is `held_for` one of `outside_stretches`, `pit_not_authorized`, `no_rate` or `order_filled`,
and becomes payable when the engineer puts that right. An unpaired paper's `reason` is
`unknown_truck`, `overlapping_trip` or `no_match`.

Lists of stored rows come in pages: pass a reply's `next` as `?after`. A write that is repeated with
the same `Idempotency-Key` header is done once, except for making a token.

## How sure it is

**Proved,** of the calculations in src/rules, for any records that they are given:
- A pay run uses no ticket or receipt twice and gives no truck overlapping trips, counting the trips
  that were paid before. Each of its lines is on exactly one trucker's sheet.
- A payable load's distance is from its own pit if that was authorized, and otherwise from the
  nearest approved pit open that day. It is never more than the distance from its own pit.
- A payable load was tipped on the stretch that it's charged to, whose order wasn't yet filled. Its
  amount is the day's price per load plus distance, to the nearest cent.

**Checked by the database on every write:** a paid load has one ticket and one receipt that no other
has, a truck's paid trips don't overlap, a sheet adds up and is never altered, a paid paper isn't
voided, and no order is overrun by a whole load of the largest size paid there.

**Only tested:** that the right papers are paired and none goes unreported; that every load which
should be paid is; that the distance rule is given a load's own pit, day and chainage; reading the
records, and copying a load's figures and owner onto a sheet; the reports, roles, races and retries.
test/season.py compares the built server with a brute-force model. With slow/long-season.sh's 50,000
unpaid loads, a report took about half a second, and paying them all at once took 15 seconds.
